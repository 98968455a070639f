#!/usr/bin/env python3
"""Runs a long random game of Sokoban through the built program, and replays the kept moves by the
game's own rules, which the program doesn't know."""
import json
import os
import random
import subprocess

SIZE = 6
DIRECTIONS = {"up": (0, -1), "down": (0, 1), "left": (-1, 0), "right": (1, 0)}
SWITCH = (3, 3)
START = ((0, 0), ((1, 1), (2, 2), (4, 1)), False)  # The player, the crates and the switch.


def step(state, direction):
    """The board wraps around, so that no crate gets stuck in a corner."""
    player, crates, is_on = state
    dx, dy = DIRECTIONS[direction]
    to = ((player[0] + dx) % SIZE, (player[1] + dy) % SIZE)
    beyond = ((to[0] + dx) % SIZE, (to[1] + dy) % SIZE)
    if to in crates and beyond in crates:
        return state
    return to, tuple(beyond if crate == to else crate for crate in crates), is_on != (to == SWITCH)


def cells(state):
    player, crates, is_on = state
    board = {"%d,%d" % crate: "crate#%d" % number for number, crate in enumerate(crates)}
    return {**board, "%d,%d" % player: "player", "switch": is_on}


def position(state):
    return state[0], frozenset(state[1]), state[2]


def record(line_count):
    """Returns the recording, and the game's state after each of its lines."""
    rng = random.Random(1)
    events, states, earlier = [{"type": "start", "level": 1, "cells": cells(START)}], [START], []
    while len(events) < line_count:
        state, roll = states[-1], rng.random()
        if len(events) == line_count // 2:
            event, state, earlier = {"type": "restart"}, START, []
        elif roll < 0.1 and earlier:
            event, state = {"type": "undo"}, earlier.pop()
        else:
            direction = rng.choice(list(DIRECTIONS))
            earlier.append(state)
            before, state = cells(state), step(state, direction)
            after = cells(state)
            changes = {c: after.get(c) for c in {**before, **after} if before.get(c) != after.get(c)}
            event = {"type": "move", "move": direction, "cells": {**changes, "clock": len(events)}}
        events.append(event)
        states.append(state)
    return "".join(json.dumps(event) + "\n" for event in events), states


def trim(recording, *options):
    command = [os.environ["PROGRAM"], "--ignore-cell", "clock", *options]
    return subprocess.run(command, input=recording, capture_output=True, text=True)


def check(recording, states, window):
    """Returns the positions that the replay passes through."""
    run = trim(recording, "--trust-undos", "--window", str(window))
    assert run.returncode == 0, run.stderr
    state, visited, accounted = START, [position(START)], 0
    for entry in map(json.loads, run.stdout.splitlines()):
        if entry["type"] == "move":
            assert position(state) == position(states[entry["line"] - 2]), entry
            state = step(state, entry["move"])
            visited.append(position(state))
            accounted += 1
        elif entry["type"] == "restart":
            state = START
        elif entry["type"] == "note":
            accounted += entry["moves"]

    assert entry["type"] == "end" and entry["played"] == accounted == recording.count('"cells"') - 1
    assert position(state) == position(states[-1])
    return visited


def check_undone_bumps(recording, states):
    """They're the only undos here that are unclear, so they're all that needs cells."""
    lines = recording.splitlines()
    unclear = [n for n, line in enumerate(lines) if "undo" in line and states[n] == states[n - 1]]
    run = trim(recording)
    assert run.returncode == 1
    assert run.stdout.endswith('{"type":"error","line":%d}\n' % (unclear[0] + 1))

    for n in unclear:
        lines[n] = '{"type":"undo","cells":{}}'
    run = trim("\n".join(lines))
    assert run.returncode == 0 and run.stdout == trim(recording, "--trust-undos").stdout


recording, states = record(200_000)
check_undone_bumps(recording, states)
check(recording, states, window=50)
check(recording, states, window=10_000)
visited = check(recording, states, window=200_000)
assert len(set(visited)) == len(visited), "a round trip was left in"
