# Reviews

## 2027-01-08, at dee7491
**No bug was found.**

### What was tried
All of it ran on the built program.

- 12,000 generated runs against a new model that keeps whole positions, each with and without `--min-note`, and half with `--best`. They mixed small windows and undo depths, bumps, late restarts, decoration, distinct pieces, ties, and several levels and files. Every JSON field agreed, as did the warnings' lines, and the lines and moves of the `--text` notes.
- Odd and extreme values of N. Byte-order marks, CRLF, UTF-16, escapes, repeated names, huge numbers, cells of the wrong type, an input nested 100,000 deep, and odd file names.
- The example cut short at every byte. A file replaced while it's read, linked, given twice, or with the output appended to it. Output piped back in, a folder among the files, closed streams and a full disk.
- Two million moves, 500,000 undos in a row, a round trip of a million moves, loops of just the window's size and one more, 500,000 plays, 200,000 versions of a level and 200,000 late restarts. Each took under 3 seconds.

### For the owner to decide
Each of these was seen, and is as the documents allow, but could hurt a user.

1. **The closing note of `--min-note` can point at the wrong place.** Flip a lever there and back at three points in a level, and later undo one move of a door. With `--min-note 3`, the only note is of 7 moves, after the winning move, and `around` names just the door. It looks like one real detour there, though 6 of its moves were at the lever. Should a closing note be marked, or have no `around`? This is the open question in NOTES.md.
2. **Earlier output among the files of `--best` counts as a tester's play.** After `--best won a.jsonl > hints.jsonl`, `--best won a.jsonl hints.jsonl` reports 2 solved plays from one tester. The old hint wins, as it has fewer moves played, so the hint loses its notes. A glob could do this unnoticed. Should a `puzzle` line give a warning?
3. **A CELL that no play has gives no warning.** `--best a.jsonl b.jsonl`, with CELL forgotten, takes the first file as CELL, reports nothing solved in the second, and exits with 0. Logging `"won":"true"` as a string solves nothing either.
4. **A tester who wins and then restarts hasn't solved the level.** The solution can't be a hint, and its moves are credited to `stuck`.
5. **`--ignore-piece 'dust#*'` doesn't match `dust#1`,** and says nothing, though that pattern works for `--distinct`. And `--ignore-piece 'k*'` silently beats `--distinct key`, so a trade of `key#1` for `key#2` is cut.
6. **`stuck` inherits the estimate in `around`.** Make five moves that each change `player` and 1,001 new cells, and restart. All five are credited to a cell that changed once, and none to `player`.
7. **The ceiling on memory is high.** README.md's worst case did reach 1.4 GB with the default limits.

The gaps that the owner has already settled behave as described: `paint#000000` to `paint#008000` is cut without `--distinct`, `--trust-undos` can keep a move that the game undid, and a recording that stops between lines looks complete.
