# Notes

## Rules that must always hold
1. My replay ends in the position that the playtest ended in.
2. Each move in my replay starts from the position that the player made it in. They're the player's own moves, with their line and input, in order.
3. A stretch is cut as a round trip only if every meaningful cell is back as it was, switches and carried items included.
4. No undone move is left in my replay, and no move that began a round trip that fits in the window. A round trip fits unless one of its moves was made while `--window` of its earlier moves were still uncut. Undone moves don't count. So one of up to `--window` moves always fits.
5. Every move that the player made is in the replay or counted in one note.
6. Without `--best`, however long the recording is, only a bounded number of moves is held back, and memory stays under a ceiling that its length doesn't raise. With it, memory may grow with the puzzles, their cells, every cell that their notes have credited, their hints and the replay in progress, but not with the number of plays.
7. A recording that can't be followed is refused, and never gives a replay that looks complete. That includes an `end` line whose cells disagree with the board. It also includes an undo that README.md calls unclear, unless I give `--trust-undos`, which changes nothing else.
8. A hint is one tester's own true replay, which starts in its puzzle's position and ends solved. No solved play of that puzzle ranks above it, and restarting from a solved position never loses that solution.
9. With `--best`, every play, and each of its moves, is counted in exactly one summary. A move that changed no meaningful cell adds nothing to its `stuck`.
10. With `--best`, nothing goes to standard output until every file has been read, apart from the `error` line of a refused run.
11. With `--min-note N`, no note of fewer than N moves interrupts my replay's kept moves. The option changes only notes, and no other line of output or the exit code.

## Other rules

### Reading
- A line that repeats a name, or has half of a surrogate pair, counts as damaged. A damaged line stops the run, even if it's the last.
- Numbers and levels are compared as they're written, so `1`, `1.0` and `"1"` all differ, and the order of the names in a level's object counts.
- Piece patterns only match strings, and a piece that matches both `--ignore-piece` and `--distinct` is decoration.

### Undos and restarts
- A game that lets a restart be undone should log the restart as an ordinary move.
- An undo with nothing to take back does nothing, and is counted in a note, unless it's refused as unclear.
- An undo whose `cells` lists only decoration still has `cells`, so it isn't unclear.
- An undo that's too deep is reported as that, even if the move that it would take back was a bump.
- A restart that stays in the replay comes before the note that covers it, and isn't counted in `after` or `kept`.
- A retry that's refused for its `cells` begins no play, so no `start` line is written for it.

### Moves and notes
- A logged move may list cells that it didn't change, and they take no memory while it waits. A kept move lists only the cells that it really changed.
- A note's `round_trips` leaves out a single move that changes nothing meaningful, though its `moves` counts it. It also leaves out the round trips inside moves that were undone or lost to a restart.
- Cells that tie for a note's `around` go in order of name.

### Runs that stop early
- What has been written stays. Small notes that are still waiting to be folded aren't written, just as held moves aren't.
- After a failed read without `--best`, only the exit code and the message may show that later levels are missing.
- If a refused run can't write its `error` line, it exits as for any failed write, and not with 1.
- With `--best`, the first failure in reading order ends the run. So a refused line exits with 1 even if a later file is missing.

### Picking hints
- A file that's given twice is counted twice. `-` may stand among the files, and a second `-` reads what's left of standard input, which is nothing unless it's a terminal.
- A play whose goal cell is `true` from the start is solved without a move, so each restart from there adds a solved play.
- If a replay is read again with `--best`, a late restart in it is a retry when the moves written before it leave CELL `true`, even if the tester had since moved on and lost the win.
- In a text summary, counts have commas, those of `stuck` included. Versions and line numbers don't.
