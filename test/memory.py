#!/usr/bin/env python3
"""Checks that the built program takes no more memory for a recording that's eight times as long, or
whose lines list more than what changed."""
import itertools
import os
import subprocess

START = '{"type":"start","level":1,"cells":{}}\n'
UNDO = '{"type":"undo"}\n'
RESTART = '{"type":"restart"}\n'


def move(cell, contents):
    return '{"type":"move","move":1,"cells":{"%s":%s}}\n' % (cell, contents)


# The lines of each recording's nth turn. Every turn uses a cell of a new name, but the board stays
# small.
TURNS = {
    "round trips": lambda n: [move(n, 1), move(n, "null")],
    "undos": lambda n: [move(n, 1), UNDO],
    "restarts": lambda n: [move(n, 1), RESTART],
    "levels": lambda n: [move(n, 1), START],
    "no wandering": lambda n: [move(n + 1, 1), move(n, "null")],
    "a detour before each move": lambda n: [move(n, 1), move(n, "null"), move("at", n // 20)],
}


def peak_memory(turn, turn_count):
    command = [os.environ["PROGRAM"], "--window", "500"]
    child = subprocess.Popen(command, stdin=subprocess.PIPE, stdout=subprocess.DEVNULL, text=True)
    with child.stdin as recording:
        recording.write(START)
        recording.writelines(itertools.chain.from_iterable(map(turn, range(turn_count))))
    _, status, usage = os.wait4(child.pid, 0)
    assert status == 0
    return usage.ru_maxrss


for name, turn in TURNS.items():
    short, long = peak_memory(turn, 50_000), peak_memory(turn, 400_000)
    assert long <= short * 1.25, "%s: memory grew from %d to %d" % (name, short, long)

WHOLE_BOARD = "".join(',"%d":"floor"' % cell for cell in range(1000))
lean = peak_memory(lambda n: [move("at", n)], 2000)
padded = peak_memory(lambda n: [move("at", str(n) + WHOLE_BOARD)], 2000)
assert padded <= lean * 1.25, "the whole board: memory grew from %d to %d" % (lean, padded)
