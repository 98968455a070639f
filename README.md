# trim-wandering

This command turns recordings of people playing your puzzle game into replays that you can show as hints. It cuts the moves that a player undid, and each *round trip*, which is a stretch of moves that returns to an earlier position. What's left is a shorter replay, with a note wherever the player wandered. Your game logs the cells that each move changed, so the command needs none of its rules.

To build it and trim one recording, run these from the project's top folder:

    stet build -o tmp/trim-wandering
    tmp/trim-wandering --ignore-cell steps --text examples/cellar.jsonl

```text
Level cellar
    ~ lines 2-8: cut 6 moves (1 round trip, 1 restart) around 1,1 0,1 0,2
  right
  up
  down
  right
    ~ lines 13-14: cut 1 move (1 undo) around 2,1 2,2
  right
Kept 5 of 12 moves.
```

The `up` and `down` stay because they flipped a switch. Without `--text`, the replay is JSON for the game to load. Without a file, it reads standard input.

The sections below describe [what your game has to log](#the-recording), how to [pick hints](#picking-hints) from a whole round of playtests, and [what's proved and what's only tested](#whats-proved-and-whats-only-tested).

## Options
*Decoration* is whatever you tell the command to leave out of a position. All the rest is *meaningful*.

| Option | What it does |
|-|-|
| `--best CELL` | Read any number of files, and print each puzzle's summary and best hint. See below. |
| `-w`, `--window N` | Cut round trips of up to N moves. The default is 10,000. |
| `--undo-depth N` | Let the latest N moves be undone. The default is the window's size. |
| `--trust-undos` | Follow an unclear undo, and don't refuse it. See below. |
| `--ignore-cell PATTERN` | Cells with such a name are decoration, such as `steps` or `'fx:*'`. |
| `--ignore-piece PATTERN` | Such pieces are decoration, such as `footprint` or `'spark-*'`. |
| `--distinct PATTERN` | Such pieces aren't interchangeable, as when `key#1` only opens `door#1`. |
| `--min-note N` | Fold notes of fewer than N moves into the next of N or more. See below. |
| `--text` | Print for a person to read. |

The options with patterns can be repeated. A pattern matches a whole name, and `*` and `?` are wildcards, which `\` escapes. `--ignore-piece` sees a piece without its number. `--distinct` tries it both ways, so `key`, `'key#*'` and `'key#1'` all protect `key#1`.

The command exits with 0 when it's done, 1 at a line that it can't follow, and 2 for a bad option or a failed read or write. If its output is a pipe that's closed early, it exits with 141.

## Mistakes to avoid
The command gives no warning of these.

- **Don't ignore something that a move depends on.** If turning is a move in your game, `--ignore-piece 'facing-*'` spoils the hint. Each turn then changes nothing meaningful and is cut, so the moves that stay go the wrong way.
- **Read a replay again with the same `--distinct`.** A replay doesn't record that option. Without it the pieces are interchangeable again, so a move that only trades `key#1` for `key#2` is cut.
- **Keep earlier output out of the files of `--best`.** Each replay or hint in it is counted as one more play, and can take the place of the play that it came from. So save the output where a pattern such as `*.jsonl` won't pick it up.

## The recording
A recording has one JSON object on each line. Other fields, such as a time, are skipped.

```json
{"type":"start","level":"cellar","cells":{"0,0":"player","1,0":"crate#1","2,0":"goal","gate":false}}
{"type":"move","move":"right","cells":{"0,0":null,"1,0":"player","2,0":["goal","crate#1"],"gate":true}}
{"type":"undo"}
{"type":"restart"}
{"type":"end"}
```

- `start` begins a level, and lists the cells that aren't empty. A `move` lists the new contents of those that it changed. `level` and `move` can be any JSON but null, and are passed on.
- A cell has any name. **Log all that matters as a cell:** switches, carried items, timers, and whether the level is won. A move that changes no meaningful cell, such as a bump into a wall, is cut.
- A cell holds `null`, a piece, or a list of pieces whose order counts. A piece is a string, a number, `true` or `false`.
- `crate#1` and `crate#2` are both just `crate`. Only digits after the `#` are dropped, so `lever#2:up` is compared whole. If the digits are state, as in `paint#000000`, use `--distinct paint`. A game whose inputs name pieces, as in `push crate#1`, needs `--distinct` for them, or a kept input could name the wrong one after a swap is cut.
- `undo` and `restart` may have `cells` too. They're checked against the board, which catches a game that means something else by them.
- An undo takes back the latest logged move, even a bump, and can't take back a restart. Games differ there, so an undo whose `cells` is missing or null is *unclear* if that move changed no meaningful cell, or if there's no move to take back and the level has had a restart. It's refused, unless you give `--trust-undos` to say that your game's undo works this way. One with `"cells":{}` is never unclear.
- `end` is optional, since the next `start` or the end of the input also ends a level. So a recording that stops between two lines is taken as complete.
- An `end` may have `cells` that repeat the board or are decoration. It's refused if they're damaged or would change a meaningful cell, so log a win on the move that makes it.
- Only a `start` or a `restart` may follow an `end`. Such a restart is a *retry*, and with `--best`, so is one that's made from a solved position. A retry begins the level again, with the same `level` and starting position, as a `start` on its line would. It's in no note, and never comes too late. Its `cells` are still checked, and an undo that reaches back to it is still unclear.

## The replay
A replay has the same format as a recording, without decoration or the numbers of interchangeable pieces. Each move has its `line` in the recording. A level finishes with an `end` line, so a replay without one is incomplete. All that was cut between two kept moves makes one note:

```json
{"type":"note","after":4,"lines":[13,14],"moves":1,"round_trips":0,"undos":1,"restarts":0,"around":["2,1","2,2"]}
```

`after` counts the kept moves before it, `lines` gives its first and last lines in the recording, and `around` names up to three cells that the cut `moves` changed most. That's exact if they changed at most 1,000 different cells. Past that it's an estimate, which can miss the busiest.

A run that exits with 1 finishes its output with `{"type":"error","line":4}`, or with `--text`, `Stopped at line 4.` That's the line that it refused. The moves that it still held aren't written. An `error` line in a recording is refused, so trimming such output again fails too. A failed read gets no `error` line.

## Folding small notes
With `--min-note N`, where N is a whole number of at least 1, a note is *small* if it would have had fewer than N `moves`. Undos and restarts don't count. A small note is folded into its level's next note that isn't small:

- Its `moves`, `round_trips`, `undos` and `restarts` are added to that note's.
- That note's `lines` begin at the first line of the earliest note that's folded into it, so they may span kept moves.
- That note keeps its place, its `after` and its `around`.

Small notes stay small even if together they reach N. Those that no larger note follows make one closing note, just before the level's `end` line, so every move is still counted. It may have fewer than N moves. Its `after` is all the kept moves, and its `around` is that of the last note in it.

    tmp/trim-wandering --ignore-cell steps --min-note 3 --text examples/cellar.jsonl

```text
Level cellar
    ~ lines 2-8: cut 6 moves (1 round trip, 1 restart) around 1,1 0,1 0,2
  right
  up
  down
  right
  right
    ~ lines 13-14: cut 1 move (1 undo) around 2,1 2,2
Kept 5 of 12 moves.
```

Only notes change. With `--best`, a hint's notes are folded as it's printed, so the choice of hint and the summary, `stuck` included, stay the same.

## Picking hints
With `--best CELL`, the command reads a round of playtests, and prints a summary and a hint for each puzzle. CELL is the cell that becomes `true` when a level is won.

    tmp/trim-wandering --best won --text examples/playtests/*.jsonl

```text
Puzzle hall, version 1 (examples/playtests/b.jsonl, line 1)
Solved 2 of 3 plays. Cut 8 of 14 moves, around at (5), lever (2).
Level hall
    ~ lines 2-5: cut 4 moves (2 round trips) around at
  right
  right
Kept 2 of 6 moves.
```

Each file is trimmed on its own, in the order given and with all the other options. Standard input is called `-`.

- A *play* is one level of one recording, from its `start` or a retry. It's *solved* if the cell named exactly CELL holds just `true` in its final position. So an undone win doesn't count, and moves after a win do.
- A restart while CELL holds just `true` is a retry. The play finishes there, solved, as if the game had logged `end` first.
- Plays are of the same *puzzle* if they have the same `level` and starting position. Decoration, the order of cells and the numbers of interchangeable pieces don't count.
- Puzzles go in order of first appearance. Those that share a `level` are its *versions*, numbered from 1.
- A puzzle's *hint* is the replay of its best solved play. One with no restart left in it beats any with one. Then the fewest kept moves wins, then the fewest played, then the first read.

Each puzzle gets a summary. Its hint follows, if it has one, just as trimming that file alone would print it if each retry came after an `end`. Without `--text`, the summary above is this line:

```json
{"type":"puzzle","level":"hall","version":1,"file":"examples/playtests/b.jsonl","line":1,"plays":3,"solved":2,"played":14,"cut":8,"stuck":[{"cell":"at","moves":5},{"cell":"lever","moves":2}]}
```

`file` and `line` locate the `start` or the retry that began the hint's play, or the first play if none was solved. `played` and `cut` total the moves of all the plays. For `stuck`, each of their notes credits the first cell of its `around` with those of its moves that changed some meaningful cell. So a bump, or a move that changed only decoration, adds nothing. Up to three cells are listed, most moves first, with ties in order of name. A `puzzle` line in a recording is skipped, so this output can be read again.

Nothing goes to standard output until every file has been read. If a line is refused, the only output is `{"type":"error","file":"b.jsonl","line":4}`, or `Stopped at line 4 of b.jsonl.` Messages and warnings about a line name its file too. In the output, each byte of a file's name that isn't UTF-8 is shown as U+FFFD. These exit with 2 and print no output: a file that can't be read, a CELL that `--ignore-cell` matches, and several files without `--best`.

If every file was read and no play was solved, or there was none, a warning on standard error asks you to check CELL, in case it was misspelled or forgotten. The output and the exit code stay the same.

Memory grows with the puzzles, the cells that their notes credit, their hints and the replay in progress, but not with the number of plays. A million plays of one puzzle took about 3 seconds and under 15 MB. A hint of two million moves took about 420 MB, and so did 300,000 small solved puzzles.

## The window
A move waits until it's too old to undo, then in the window, and then it's written. So without `--best`, memory has a ceiling that depends on the two limits, the board and the longest line, and not on the recording's length. Two million moves took about 3 seconds and 25 MB. Each move that waits also holds the counts for the note before it, of at most 1,000 cells. With the default limits, and a 1,000-cell move undone before each move that stood, memory reached 1.4 GB.

What's written can't be cut any more:

- A return to a position from before the window is kept, though the round trips inside it are cut. With `-w 3`, a walk through 0, 1, 2, 3, 2, 1, 0 leaves 0, 1, 0, because its first move was written to make room for its fourth.
- A restart that comes after some of its attempt has been written stays in the replay, with a warning, unless it's a retry.
- An undo that goes deeper than `--undo-depth` stops the run.

## What's proved, and what's only tested
It's proved that a finished replay is true to the playtest. It ends where the player did, each of its moves is the player's own and starts where it did for them, and every move that was cut is counted in a note. It's also proved that a hint is the best solved play of its puzzle.

The proofs are mostly about what happens between reading and printing. Much of parsing a line, all of printing one, and some of what joins the proved stages are [only tested](#only-tested).

### Proved
These hold for any recording and any limits, as long as the program doesn't crash or run out of memory. An *event* is a line of the recording once it's been read, with just its meaningful cells. An *entry* is a line of the replay before it's printed.

**A replay is true to the playtest.** This is what someone would see who followed the entries of a level's finished replay, late restarts included.

- It starts and ends in the positions that the player did.
- Its moves are the player's own, with their line and input, in order. None is repeated, and none was undone. Each starts and ends in the positions that it did for the player.
- Its moves, plus those that its notes count, add up to the moves that were played. The `end` line's two numbers are right.

**A round trip is cut only if every meaningful cell is back as it was.**

- The window never cuts any other stretch, and never holds an uncut round trip. A hash collision can't change either.
- A cell is judged to be decoration just when an `--ignore-cell` pattern matches its name. So is a piece, just when an `--ignore-piece` pattern matches it without its number.
- Dropping a piece's number removes nothing but a `#` and digits from its end. Unless it's decoration, a piece that a `--distinct` pattern matches keeps its number, and is never judged to be another piece.
- No meaningful cell that a move, an undo, a restart or an end lists is left out of its event.

**Moves wait as long as your limits allow, and no longer.**

- After each line, no more moves wait to be trimmed than `--window` and `--undo-depth` allow, and no note's counts hold more than 1,000 cells.
- A move leaves the window to be written only when the window is full and another move needs room, or when the level is over.
- A restart that isn't a retry stays in the replay just when a move of its attempt has been written.

**A recording is followed to its end, or the run fails.**

- Each line is passed whole to the parser, with all of the options' patterns. It's skipped only if it's blank, a note or a `puzzle` line. Trimming uses the `--window`, `--undo-depth` and `--trust-undos` that it's given.
- An event is refused in just four cases: it's outside a level and isn't a start or a retry, it's an undo deeper than `--undo-depth`, it's an unclear undo without `--trust-undos`, or it's an undo, a restart or an end whose `cells` lead to the wrong position.
- A line that can't be parsed or followed gives a nonzero exit code, and no more of the replay is written after it. If the exit code is 1, the last entry is an error with the refused line's number, and with `--best` its file.
- A run that succeeds has followed every event that it read and ended each file's last level. Without `--best`, it has sent each entry to be printed, or with `--min-note` to be folded. With `--best`, it has sent each puzzle to be printed, in order, with its whole hint.

**A hint is the best solved play of its puzzle.**

- It's one play's whole replay, which starts in its puzzle's position and ends solved. No solved play of that puzzle ranks above it, and no earlier one ties with it. A puzzle lacks a hint only if none of its plays was solved.
- A restart is a retry just when it follows an `end` or, with `--best`, is made from a solved position. It finishes any replay in progress, and starts one with the same level and starting position. From a solved position, the replay that it finishes ends solved, so the solution isn't lost.
- The warning about CELL is given once if every file was read and no play was solved, and otherwise never.

**The summaries count every play once.**

- Each file is trimmed once, in the order given, and no summary or hint is written until all of them have been. Every entry of their replays goes into one play, in order, and a play is counted as soon as it ends.
- Every play, and each of its moves, is counted in exactly one puzzle, which has its level and starting position. No two puzzles share both. They stay in order of first appearance, and a level's versions are numbered in that order.
- A summary's `plays`, `solved`, `played` and `cut` are the totals of its puzzle's plays.
- Each cell in `stuck` has just the moves that those plays' notes credit to it. A note credits its moves less its bumps, and a cut move is counted as a bump just when it changed no meaningful cell.

**Folding changes only notes, and loses no move.**

- With `--min-note N`, each entry of a replay or a hint goes through folding once, in order, and just what comes out is sent to be printed. Without the option, nothing is folded.
- Every entry that isn't a note comes out unchanged, in order and at once. A note that isn't small comes out in its place, and leaves no small ones waiting.
- A note of fewer than N moves only comes out just before an `end` line, so it never interrupts the kept moves.
- At each `end` line, the notes that came out count as many moves as those that went in.

### Only tested
- **Options and input.** Only tests cover parsing the options, opening the file that you named, and splitting it into lines.
- **The rest of parsing a line.** Only tests show that a good line is accepted, a piece's number is found, decoration is left out, a start keeps its cells, and a cell's contents are read correctly, with its meaningful pieces as they were judged.
- **What joins the stages.** Only tests show that your options reach each stage unchanged, that held moves and waiting small notes are kept from one line to the next, and that counted plays are kept from one file to the next.
- **The whole replay's round trips.** The proofs cover the window's contents at each step. Only tests show that a whole replay is left with no round trip that fits in the window (rule 4 of NOTES.md).
- **The details of notes and summaries.** Only tests cover which note a cut move is counted in, that each bump's count reaches its note, and a note's other fields, folded or not. The same goes for which cells `stuck` lists and in what order, and for a summary's `file` and `line`.
- **What `--min-note` leaves alone.** Only tests show that the exit code, the warnings, the summaries and the choice of hints stay the same.
- **Printing.** Only tests cover the JSON and the text, how a file's name is shown, and that a retry's `start` line has its cells in their first order.
- **Messages and exit codes.** Only tests cover the wording of messages, the warnings of late restarts, and that a refusal exits with 1 and not some other failure's code. The exit code for a failed write is tested only on a refused recording.
- **Memory in bytes.** test/memory.py compares short recordings with long ones, and lean lines with padded ones. test/large_round.py compares few plays with many.

That a play holds only one level is checked as each is made. Overflow and indexes are checked at run time where the compiler can't rule them out, and it isn't proved that a run ends.

The tests compare the replays of generated recordings, some with several levels or retries, with a model that keeps full positions. They compare the output of `--best` on generated rounds with a model that keeps every play, and that of `--min-note` with a model that folds the output of a run without it. They add bumps to generated rounds, and expect the same `stuck`. They play games whose undo skips bumps or takes back restarts, and expect a true replay or a refusal. They also replay a trimmed 200,000-line game of Sokoban by the game's own rules, and try lines with 160,000 cells, 300,000 pieces and names of 5 MB.

## Working on it
Check a change with `stet prove --thorough`, and then `stet test --thorough --scripts`. NOTES.md has the rules that every change has to keep.

- src/main.stet joins the command's parts, which are options.stet, reading.stet, output.stet and messages.stet.
- src/recording.stet turns a line into an event. filter.stet, level.stet and trimmer.stet turn events into entries, and with `--best`, round.stet sorts those into plays and puzzles.
- src/game.stet defines what a move, an undo and a restart mean, and viewer.stet what a true replay is. Only the claims use them.
- src/end_to_end/ tests the whole command on a simulated machine, with a file for each rule or model. Its helpers are in samples.tests, outcomes.tests and sessions.tests. The scripts in test/ run the built program.
