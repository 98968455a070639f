# Notes

## Open questions
SPEC.md gives no log format, so README.md defines one. These depend on the game, and need the owner's eye:

- **Can a restart be undone?** Taken as no: a restart empties the undo history. A game that allows it should log the restart as an ordinary move, which is then cut as a round trip. If it logs a restart and an undo without `cells`, the replay is wrong, with no warning.
- **Does an undo take back a move that changed nothing,** such as a bump into a wall? Taken as yes. A game whose undo skips those shouldn't log them. If it does, and its undos have no `cells`, the undone move stays in the replay, with no warning. Requiring `cells` on every undo would catch both this and the case above.
- **Are the digits after a `#` just a piece's number?** Taken as yes. So without `--distinct`, a move from `paint#000000` to `paint#008000` is cut, and an input such as `push crate#1` can name the wrong crate once a swap of two has been cut. The alternative is to keep all numbers unless an option names the pieces.
- **Should a level need an `end` line?** Taken as no, since a tester may just quit. So a recording that stops between two lines gives a replay that looks complete, and so does an unfinished replay that's trimmed again. Nothing checks that the level was won.
- **What if a player goes back further than the window reaches?** A move that has been written can't be unwritten. So such a restart stays in the replay, with a warning. Such an undo stops the run, because the position that it returns to has been forgotten.
- **Does a note's `around` have to be exact?** Taken as only up to 1,000 different cells in one note, since exact counts of ever new names can't fit in bounded memory. Past that it can miss the busiest cell: if ten moves each change `player` and 1,000 new cells, it names three of the new ones. A smaller `max_cells` in src/tally.stet lowers the ceiling on memory, and a larger one makes more notes exact.

## Rules that must always hold
1. My replay ends in the position that the playtest ended in.
2. Each move in my replay starts from the position that the player made it in. They're the player's own moves, with their line and input, in order.
3. A stretch is cut as a round trip only if every meaningful cell is back as it was, switches and carried items included.
4. No undone move is left in my replay, and no move that began a round trip that fits in the window. A round trip fits unless one of its moves was made while `--window` of its earlier moves were still uncut. Undone moves don't count. So one of up to `--window` moves always fits.
5. Every move that the player made is in the replay or counted in one note.
6. However long the recording is, only a bounded number of moves is held back, and memory stays under a ceiling that its length doesn't raise.
7. A recording that can't be followed is refused, and the level that was under way gets no `end` line. Levels that had ended keep theirs.

## Other rules
- An undo with nothing to take back does nothing, and is counted in a note.
- A single move that changes nothing meaningful is counted among a note's moves, but not as a round trip.
- A note doesn't count the round trips inside moves that were undone or lost to a restart.
- Cells that tie for a note's `around` go in order of name.
- A logged move may list cells that it didn't change, and they take no memory while it waits. A kept move lists only the cells that it really changed.
- A restart that stays in the replay comes before the note that covers it, and isn't counted in `after` or `kept`.
- Numbers are compared as they're written, so `1` and `1.0` differ. Piece patterns only match strings.
- A piece that matches both `--ignore-piece` and `--distinct` is decoration.
- Blank lines and `note` lines are skipped, so a replay can be read as a recording.
- A damaged line stops the run, even if it's the last. What has been written by then stays, and the moves still held aren't written.
- A line that repeats a name, or has half of a surrogate pair, counts as damaged.
