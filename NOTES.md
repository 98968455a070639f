# Notes

## Open questions
SPEC.md gives no log format, so README.md defines one. These depend on the game, and need the owner's eye:

- **Can a restart be undone?** Taken as no: a restart empties the undo history. A game that allows it should log the restart as an ordinary move, which is then cut as a round trip.
- **Does an undo take back a move that changed nothing,** such as a bump into a wall? Taken as yes. A game whose undo skips those shouldn't log them.
- **What if a player goes back further than the window reaches?** A move that has been written can't be unwritten. So such a restart stays in the replay, with a warning. Such an undo stops the run, because the position that it returns to has been forgotten.

## Rules that must always hold
1. My replay ends in the position that the playtest ended in.
2. Each move in my replay starts from the position that the player made it in.
3. A stretch is cut as a round trip only if every meaningful cell is back as it was, switches and carried items included.
4. No undone move is left in my replay, and no round trip that fits in the window.
5. Every move that the player made is in the replay or counted in one note.
6. However long the recording is, only a bounded number of moves is held back.
7. A recording that can't be followed is refused, and never gives a replay that looks complete.
