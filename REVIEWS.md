# Reviews

## 2027-01-08, at dee7491
**No bug was found.**

### What was tried
All of it ran on the built program.

- 12,000 generated runs against a new model that keeps whole positions, each with and without `--min-note`, and half with `--best`. They mixed small windows and undo depths, bumps, late restarts, decoration, distinct pieces, ties, and several levels and files. Every JSON field agreed, as did the warnings' lines, and the lines and moves of the `--text` notes.
- Odd and extreme values of N. Byte-order marks, CRLF, UTF-16, escapes, repeated names, huge numbers, cells of the wrong type, an input nested 100,000 deep, and odd file names.
- The example cut short at every byte. A file replaced while it's read, linked, given twice, or with the output appended to it. Output piped back in, a folder among the files, closed streams and a full disk.
- Two million moves, 500,000 undos in a row, a round trip of a million moves, loops of just the window's size and one more, 500,000 plays, 200,000 versions of a level and 200,000 late restarts. Each took under 3 seconds.

### For the owner to decide
Each of these was seen, and is as the documents allow, but could hurt a user.

1. **The closing note of `--min-note` can point at the wrong place.** Flip a lever there and back at three points in a level, and later undo one move of a door. With `--min-note 3`, the only note is of 7 moves, after the winning move, and `around` names just the door. It looks like one real detour there, though 6 of its moves were at the lever. Should a closing note be marked, or have no `around`? This is the open question in NOTES.md.
2. **Earlier output among the files of `--best` counts as a tester's play.** After `--best won a.jsonl > hints.jsonl`, `--best won a.jsonl hints.jsonl` reports 2 solved plays from one tester. The old hint wins, as it has fewer moves played, so the hint loses its notes. A glob could do this unnoticed. Should a `puzzle` line give a warning?
3. **A CELL that no play has gives no warning.** `--best a.jsonl b.jsonl`, with CELL forgotten, takes the first file as CELL, reports nothing solved in the second, and exits with 0. Logging `"won":"true"` as a string solves nothing either.
4. **A tester who wins and then restarts hasn't solved the level.** The solution can't be a hint, and its moves are credited to `stuck`.
5. **`--ignore-piece 'dust#*'` doesn't match `dust#1`,** and says nothing, though that pattern works for `--distinct`. And `--ignore-piece 'k*'` silently beats `--distinct key`, so a trade of `key#1` for `key#2` is cut.
6. **`stuck` inherits the estimate in `around`.** Make five moves that each change `player` and 1,001 new cells, and restart. All five are credited to a cell that changed once, and none to `player`.
7. **The ceiling on memory is high.** README.md's worst case did reach 1.4 GB with the default limits.

The gaps that the owner has already settled behave as described: `paint#000000` to `paint#008000` is cut without `--distinct`, `--trust-undos` can keep a move that the game undid, and a recording that stops between lines looks complete.

## 2027-01-08, second review, at 4bdaddc
**No bug was found.**

### What was tried
All of it ran on the built program, and was chosen to look where the first review didn't.

- 5,000 playtests of a game with a switch, a gate and carried gems. Each event logged the whole board, shuffled and with decoration, and skipped lines were mixed in. Each replay was played by the game's own rules. No kept move began a round trip of up to `--window` moves, each cut line lay in just one note, whose counts of moves, undos and restarts matched its lines, and `--best` agreed.
- Patterns with commas, dashes, slashes, brackets, backslashes and accents, empty ones, and 50 stars against a name of 100,000 letters. One name escaped in two ways, strings that look like lists or `null`, a recording inside a move's input, CR-only lines and a tail of NULs.
- Named pipes, `<(…)`, `/dev/stdin`, `..` through a link, slow non-blocking pipes, a terminal, a reset socket, stop signals in mid-level, and a full, closed or merged standard error.
- 80,000 files with only 64 descriptors (0.6 s). Windows and boards of 72 sizes near where a table might grow (under 0.5 s each). Ten times as many varied plays, or moves of growing length, up to 709 MB of input, with no real growth in memory. The slowest runs were 900 patterns on 100,000 moves (15 s), and 10,000 restarts on 10,000 cells (6 s), a cost that the owner has accepted.

### For the owner to decide
Each of these was seen, and could hurt a user, but an owner could fairly want it.

1. **Bumps are credited to an unrelated cell.** Bump a locked door 40 times (`"cells":{}`), then pull a lever and undo that. The note is of 41 moves `around lever`, and `stuck` says `lever (41)`, though one move touched it. Without the lever, `stuck` is empty. Should moves that changed nothing be left out of `stuck`?
2. **README.md's `--ignore-piece 'facing-*'` breaks a game in which turning is a move.** After `turn` and a winning `forward`, the hint is just `forward`, which would walk the wrong way. README.md warns of the like for `--distinct`, but not here. If facing is kept as a cell, it can take over `stuck`: five laps of four squares give only `facing (16)`, and no square.
3. **The `cells` of an `end` line are dropped without a word.** With `{"type":"end","cells":{"won":true}}`, `--best won` reports the play as unsolved, and exits with 0. Every other kind of event has its `cells` applied or checked.
4. **Moves after the win stay in a hint, and count against it.** A tester who wins in one move and then takes two steps loses to one who wins in two.
5. **A replay doesn't remember `--distinct`.** Trim a trade of `key#1` for `key#2` with `--distinct key`, then read that replay with just `--text`. The trade is cut, so the text differs from what the game would load.

Three smaller things:

- NOTES.md says that a second `-` is empty. At a terminal it waits for another end of input, as `cat - -` does.
- A byte-order mark before a later line is accepted, as when files are joined, but is refused if that line is otherwise blank.
- A second `end`, or a `restart` after an `end`, is refused with "a level has to begin with a start line". So one retry from a victory screen can stop a whole round of `--best`.
