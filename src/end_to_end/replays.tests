// What a replay holds, as JSON and as text.
import server/scenarios { CommandResult, run_command }
import ../main { with_tool }
import ./outcomes { late_restart }
import ./samples {
  bump, kept, left, lines, restart, right, start, step, totals, undo, win, winning,
}

test "each level becomes a replay without its wandering" with scenarios {
  input =
    lines([start, step(1), restart, step(2), step(3), undo, "", step(4), step(2), start, step(5)])
  replay = lines([
    start,
    `{"type":"note","after":0,"lines":[2,3],"moves":1,"round_trips":0,"undos":0,"restarts":1,"around":["at"]}`,
    kept(step(2), line: 4),
    `{"type":"note","after":1,"lines":[5,9],"moves":3,"round_trips":1,"undos":1,"restarts":0,"around":["at"]}`,
    totals(played: 5, kept: 1),
    start,
    kept(step(5), line: 11),
    totals(played: 1, kept: 1),
  ])
  with_tool(() => {
    expect run_command("", input: input) == CommandResult { stdout: replay }
  })
}

test "a replay's start line lists only the cells that aren't empty" with scenarios {
  input = start.replace("0", `0,"a":"dust","b":null,"c":[]`)
  with_tool(() => {
    expect run_command("--ignore-piece dust", input: input).stdout
      == lines([start, totals(played: 0, kept: 0)])
  })
}

test "without --min-note, a bump keeps its own note" with scenarios {
  input = lines([start, right(1), bump, right(2), right(3), right(4), left(3), left(2), win])
  stdout = """
    Level hall
      right
        ~ line 3: cut 1 move
      right
        ~ lines 5-8: cut 4 moves (2 round trips) around at
      win
    Kept 3 of 8 moves.

    """
  with_tool(() => {
    expect run_command("--text", input: input) == CommandResult { stdout }
  })
}

test "a return to a position from before the window is kept" with scenarios {
  input = lines([start, right(1), right(2), right(3), left(2), left(1), left(0)])
  stdout = """
    Level hall
      right
        ~ lines 3-6: cut 4 moves (2 round trips) around at
      left
    Kept 2 of 6 moves.

    """
  with_tool(() => {
    expect run_command("--text -w 3", input: input) == CommandResult { stdout }
  })
}

test "a restart that comes too late stays in the replay, with a warning" with scenarios {
  input = lines([start, step(1), step(2), step(3), restart, step(4)])
  with_tool(() => {
    expect run_command("-w 1", input: input) == CommandResult {
      stdout: lines([
        start,
        kept(step(1), line: 2),
        `{"type":"restart","line":5}`,
        `{"type":"note","after":1,"lines":[3,5],"moves":2,"round_trips":0,"undos":0,"restarts":1,"around":["at"]}`,
        kept(step(4), line: 6),
        totals(played: 4, kept: 2),
      ]),
      stderr: late_restart(5),
    }
  })
}

test "text shows a late restart, and a note of one line" with scenarios {
  replay = """
    Level hall
        ~ line 2: cut 0 moves (1 undo)
      go
      (restart)
        ~ lines 4-6: cut 2 moves (1 restart) around at
    Kept 1 of 3 moves.

    """
  input = lines([start, undo, step(1), step(2), step(3), restart])
  with_tool(() => {
    expect run_command("--text -w 1", input: input).stdout == replay
  })
}

test "a puzzle line is skipped without --best too" with scenarios {
  input = lines([
    `{"type":"puzzle","level":"hall","version":1,"file":"b.jsonl","line":1,"plays":3,"solved":2,"played":14,"cut":8,"stuck":[{"cell":"at","moves":5},{"cell":"lever","moves":2}]}`,
    start,
    `{"type":"note","after":0,"lines":[2,5],"moves":4,"round_trips":2,"undos":0,"restarts":0,"around":["at"]}`,
    kept(right(1), line: 6),
    kept(winning(right(2)), line: 7),
    totals(played: 6, kept: 2),
  ])
  stdout = """
    Level hall
      right
      right
    Kept 2 of 2 moves.

    """
  with_tool(() => {
    expect run_command("--text", input: input) == CommandResult { stdout }
  })
}
