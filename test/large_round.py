#!/usr/bin/env python3
"""Runs --best on many plays, files and versions, and on a long hint. Checks that its memory doesn't
grow with the number of plays."""
import json
import os
import subprocess

START = '{"type":"start","level":1,"cells":{"at":%d}}\n'
MOVE = '{"type":"move","move":1,"cells":{"at":%d}}\n'
WIN = '{"type":"move","move":2,"cells":{"won":true}}\n'
BEST = ["--best", "won"]


def record(name, lines):
    with open(name, "w") as recording:
        recording.writelines(lines)
    return name


def run(*arguments):
    """Returns the lines of output, and the peak memory."""
    child = subprocess.Popen([os.environ["PROGRAM"], *arguments], stdout=subprocess.PIPE)
    output = [json.loads(line) for line in child.stdout]
    _, status, usage = os.wait4(child.pid, 0)
    assert status == 0
    return output, usage.ru_maxrss


def memory_for_pairs(count):
    """In each pair of plays, one tester gives up, and the other wins after a round trip."""
    pair = START % 0 + MOVE % 1 + START % 0 + MOVE % 1 + MOVE % 0 + WIN
    (summary, *_), peak = run(*BEST, record("pairs", (pair for _ in range(count))))
    totals = [summary[name] for name in ["plays", "solved", "played", "cut"]]
    assert totals == [2 * count, count, 4 * count, 2 * count], summary
    assert summary["stuck"] == [{"cell": "at", "moves": 2 * count}], summary
    return peak


few, many = memory_for_pairs(25_000), memory_for_pairs(200_000)
assert many <= few * 1.25, "memory grew from %d to %d" % (few, many)

files = [record("tester%d" % n, [START % 0]) for n in range(2000)]
files.append(record("long", [START % 0, *(MOVE % n for n in range(1, 100_000)), WIN]))
(summary, *hint), _ = run(*BEST, *files)
assert (summary["file"], summary["plays"]) == ("long", 2001), summary
assert hint == run("long")[0]

versions = record("versions", (START % n for n in range(100_000)))
summaries, _ = run(*BEST, versions, versions)
assert [(s["version"], s["line"], s["plays"]) for s in summaries] == [
    (n, n, 2) for n in range(1, 100_001)
]
