#!/usr/bin/env python3
"""Checks that the built program takes no more memory for a recording that's eight times as long, or
whose lines list more than what changed."""
import itertools
import os
import subprocess

START = '{"type":"start","level":1,"cells":{}}\n'
UNDO = '{"type":"undo"}\n'
RESTART = '{"type":"restart"}\n'
END = '{"type":"end"}\n'


def move(cell, contents):
    return '{"type":"move","move":1,"cells":{"%s":%s}}\n' % (cell, contents)


# The lines of each recording's nth turn. Every turn uses a cell of a new name, but the board stays
# small.
TURNS = {
    "round trips": lambda n: [move(n, 1), move(n, "null")],
    "undos": lambda n: [move(n, 1), UNDO],
    "restarts": lambda n: [move(n, 1), RESTART],
    "levels": lambda n: [move(n, 1), START],
    "retries": lambda n: [move(n, 1), END, RESTART],
    "no wandering": lambda n: [move(n + 1, 1), move(n, "null")],
    "a detour before each move": lambda n: [move(n, 1), move(n, "null"), move("at", n // 20)],
}


def cells(pattern):
    return "".join(pattern % cell for cell in range(1000))


# Ways to make a move's line long, without adding to what it changes. Each is some text of the lean
# line, and what takes its place.
PADDINGS = {
    "unchanged cells": ("}}", cells(',"%d":"floor"') + "}}"),
    "cells that stay empty": ("}}", cells(',"%d":null') + "}}"),
    "decorative cells": ("}}", cells(',"fx:%d":1') + "}}"),
    "cells of decorative pieces": ("}}", cells(',"%d":"dust"') + "}}"),
    "decorative pieces in a changed cell": ("]", ',"dust"' * 5000 + "]"),
    "a piece's number": ("crate", "crate#" + "1" * 50_000),
    "a skipped field": ("}}", '},"picture":"%s"}' % ("x" * 50_000)),
    "spaces in the input": ('"move":1', '"move":[1%s]' % (" " * 50_000)),
}


def peak_memory(turn, turn_count, *options):
    decoration = ["--ignore-cell", "fx:*", "--ignore-piece", "dust"]
    command = [os.environ["PROGRAM"], "--window", "500", *decoration, *options]
    child = subprocess.Popen(command, stdin=subprocess.PIPE, stdout=subprocess.DEVNULL, text=True)
    with child.stdin as recording:
        recording.write(START)
        recording.writelines(itertools.chain.from_iterable(map(turn, range(turn_count))))
    _, status, usage = os.wait4(child.pid, 0)
    assert status == 0
    return usage.ru_maxrss


def check_no_growth(name, turn, *options):
    short, long = (peak_memory(turn, count, *options) for count in (50_000, 400_000))
    assert long <= short * 1.25, "%s: memory grew from %d to %d" % (name, short, long)


for name, turn in TURNS.items():
    check_no_growth(name, turn)

# Every note is small, so they all wait for the level's end.
small_detour = lambda n: [move(n, 1), UNDO, move("at", n)]
check_no_growth("small notes", small_detour, "--min-note", "2")

won_again = lambda n: [move(n, 1), move("won", "true"), RESTART]
check_no_growth("retries after wins", won_again, "--best", "won")

lean_turn = lambda n: [move("at", '["crate",%d]' % n)]
lean = peak_memory(lean_turn, 2000)
padded = {
    name: peak_memory(lambda n: [line.replace(*padding) for line in lean_turn(n)], 2000)
    for name, padding in PADDINGS.items()
}
costly = {name: peak for name, peak in padded.items() if peak > lean * 1.25}
assert not costly, "memory grew from %d to %s" % (lean, costly)
