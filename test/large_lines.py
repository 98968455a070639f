#!/usr/bin/env python3
"""Checks that the built program loses nothing from a very large line. What matters in each comes
last."""
import json
import os
import subprocess

LONG = "x" * 5_000_000


def trim(events):
    recording = "".join(json.dumps(event) + "\n" for event in events)
    run = subprocess.run(os.environ["PROGRAM"], input=recording, capture_output=True, text=True)
    return run.returncode, [json.loads(line) for line in run.stdout.splitlines()]


def start(cells):
    return {"type": "start", "level": 1, "cells": cells}


def move(cells, **fields):
    return {"type": "move", "move": 1, **fields, "cells": cells}


def end(played, kept):
    return {"type": "end", "played": played, "kept": kept}


# What a cell holds before a move and after it.
CONTENTS = {
    "one more piece": (["key"] * 300_000, ["key"] * 300_001),
    "many different pieces": ([*range(300_000), "a"], [*range(300_000), "b"]),
    "a long piece": (LONG + "a", LONG + "b"),
    "a long number": (10**1000, 10**1000 + 1),
}

for name, (before, after) in CONTENTS.items():
    replay = [start({"bag": before}), move({"bag": after}, line=2), end(1, 1)]
    assert trim([start({"bag": before}), move({"bag": after})]) == (0, replay), name

# A long field of any other kind.
first = {**start({LONG + "a": 1}), "level": LONG}
moved = move({LONG + "b": 1}, move=LONG)
assert trim([first, {"picture": LONG, **moved}]) == (0, [first, {**moved, "line": 2}, end(1, 1)])

# A whole board on each kind of line that has cells.
floor = {"%d,%d" % divmod(n, 400): "floor" for n in range(400 * 400)}
corner = {"399,399": "player"}
board = {**floor, **corner}
played = [start(floor), move(board)]
assert trim(played) == (0, [start(floor), move(corner, line=2), end(1, 1)])

for kind in ["undo", "restart"]:
    code, replay = trim([*played, {"type": kind, "cells": floor}])
    assert (code, replay[-1]) == (0, end(1, 0)), kind
    code, replay = trim([*played, {"type": kind, "cells": board}])
    assert (code, replay[-1]) == (1, {"type": "error", "line": 3}), kind
