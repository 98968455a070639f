#!/usr/bin/env python3
"""Checks that the built program loses nothing from a very large line. What matters in each comes
last."""
import json
import os
import subprocess

LONG = "x" * 5_000_000


def trim(events):
    recording = "".join(json.dumps(event) + "\n" for event in events)
    run = subprocess.run(os.environ["PROGRAM"], input=recording, capture_output=True, text=True)
    return run.returncode, [json.loads(line) for line in run.stdout.splitlines()]


def start(cells):
    return {"type": "start", "level": 1, "cells": cells}


def move(cells, **fields):
    return {"type": "move", "move": 1, **fields, "cells": cells}


def end(played, kept):
    return {"type": "end", "played": played, "kept": kept}


# What a cell holds before a move and after it.
CONTENTS = {
    "one more piece": (["key"] * 300_000, ["key"] * 300_001),
    "many different pieces": ([*range(300_000), "a"], [*range(300_000), "b"]),
    "a long piece": (LONG + "a", LONG + "b"),
    "a long number": (10**1000, 10**1000 + 1),
}

for name, (before, after) in CONTENTS.items():
    replay = [start({"bag": before}), move({"bag": after}, line=2), end(1, 1)]
    assert trim([start({"bag": before}), move({"bag": after})]) == (0, replay), name
