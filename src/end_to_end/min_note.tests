// How --min-note folds small notes.
import server/scenarios { CommandResult, run_command }
import ../main { with_tool }
import ./outcomes { late_restart, refused, undo_too_deep }
import ./samples {
  bump, kept, left, lever_down, lever_up, lines, record, restart, right, start, start_of, step,
  totals, undo, win, winning,
}

test "--min-note takes a whole number of at least 1, and is in the help" with scenarios {
  with_tool(() => {
    for size in ["0", "-1", "1.5", "many", ""] {
      run = run_command("in --min-note {size}")
      expect run.exit_code == 2 and run.stdout == "" and run.stderr.contains("min-note")
    }

    expect run_command("--help").stdout.contains("--min-note N")
  })
}

test "--min-note folds a bump into the next larger note" with scenarios {
  input = lines([start, right(1), bump, right(2), right(3), right(4), left(3), left(2), win])
  stdout = lines([
    start,
    kept(right(1), line: 2),
    kept(right(2), line: 4),
    `{"type":"note","after":2,"lines":[3,8],"moves":5,"round_trips":2,"undos":0,"restarts":0,"around":["at"]}`,
    kept(win, line: 9),
    totals(played: 8, kept: 3),
  ])
  with_tool(() => {
    expect run_command("--min-note 3", input: input) == CommandResult { stdout }
  })
}

test "a note takes the counts of several small ones, and keeps its own cells" with scenarios {
  input = lines([
    start,
    left(-1),
    right(0),
    right(1),
    right(2),
    undo,
    right(2),
    right(3),
    left(2),
    bump,
    right(3),
    lever_down,
    right(4),
    left(3),
    lever_up,
    win,
  ])
  stdout = """
    Level hall
      right
      right
      right
        ~ lines 2-15: cut 10 moves (4 round trips, 1 undo) around at lever
      win
    Kept 4 of 14 moves.

    """
  with_tool(() => {
    expect run_command("--min-note 4 --text", input: input) == CommandResult { stdout }
  })
}

test "a note of exactly --min-note moves isn't small, in any level" with scenarios {
  input = lines([
    start,
    bump,
    right(1),
    lever_down,
    lever_up,
    right(2),
    lever_down,
    undo,
    right(3),
    right(4),
    left(3),
    win,
    start_of("attic"),
    left(-1),
    restart,
    right(1),
    lever_down,
    lever_up,
  ])
  stdout = """
    Level hall
      right
        ~ lines 2-5: cut 3 moves (1 round trip) around lever
      right
      right
        ~ lines 7-11: cut 3 moves (1 round trip, 1 undo) around at
      win
    Kept 4 of 10 moves.
    Level attic
      right
        ~ lines 14-18: cut 3 moves (1 round trip, 1 restart) around lever
    Kept 1 of 4 moves.

    """
  with_tool(() => {
    expect run_command("--min-note 2 --text", input: input) == CommandResult { stdout }
  })
}

test "--min-note 1 folds a note that has only an undo" with scenarios {
  input = lines([start, undo, right(1), bump, win])
  stdout = lines([
    start,
    kept(right(1), line: 3),
    `{"type":"note","after":1,"lines":[2,4],"moves":1,"round_trips":0,"undos":1,"restarts":0,"around":[]}`,
    kept(win, line: 5),
    totals(played: 3, kept: 2),
  ])
  with_tool(() => {
    expect run_command("--min-note 1", input: input) == CommandResult { stdout }
  })
}

test "--min-note ends a level with the small notes that no larger one follows" with scenarios {
  input = lines([start, step(5), undo, step(1), step(6), undo, win, start, bump, step(1)])
  stdout = lines([
    start,
    kept(step(1), line: 4),
    kept(win, line: 7),
    `{"type":"note","after":2,"lines":[2,6],"moves":2,"round_trips":0,"undos":2,"restarts":0,"around":["at"]}`,
    totals(played: 4, kept: 2),
    start,
    kept(step(1), line: 10),
    `{"type":"note","after":1,"lines":[9,9],"moves":1,"round_trips":0,"undos":0,"restarts":0,"around":[]}`,
    totals(played: 2, kept: 1),
  ])
  with_tool(() => {
    for size in [2, 3, Int.max_value()] {
      expect run_command("--min-note {size}", input: input) == CommandResult { stdout }
    }
  })
}

test "a closing note has the cells of the last small note in it" with scenarios {
  input = lines([
    start,
    lever_down,
    lever_up,
    right(1),
    `{"type":"move","move":"open","cells":{"door":true}}`,
    undo,
    winning(right(2)),
  ])
  stdout = """
    Level hall
      right
      right
        ~ lines 2-6: cut 3 moves (1 round trip, 1 undo) around door
    Kept 2 of 5 moves.

    """
  with_tool(() => {
    expect run_command("--text --min-note 3", input: input) == CommandResult { stdout }
  })
}

test "a late restart stays where it is with --min-note" with scenarios {
  input = lines([
    start,
    right(1),
    right(2),
    right(3),
    right(4),
    restart,
    bump,
    right(1),
    lever_down,
    undo,
    right(2),
    lever_down,
    undo,
    lever_down,
    undo,
    lever_down,
    undo,
    win,
  ])
  stdout = """
    Level hall
      right
      (restart)
        ~ lines 3-7: cut 4 moves (1 restart) around at
      right
      right
        ~ lines 9-17: cut 4 moves (4 undos) around lever
      win
    Kept 4 of 12 moves.

    """
  stderr = late_restart(6)
  with_tool(() => {
    expect run_command("--min-note 3 --window 2 --undo-depth 1 --text", input: input)
      == CommandResult { stdout, stderr }
  })
}

test "a refused run with --min-note writes the same moves, and no note that was waiting"
    with scenarios {
  input = lines([start, bump, step(1), step(2), step(3), undo, undo])
  with_tool(() => {
    expect run_command("-w 1 --min-note 2", input: input)
      == refused(7, undo_too_deep, written: [start, kept(step(1), line: 3)])
  })
}

test "--min-note folds a hint's notes, and leaves its summary alone" with scenarios {
  stdout = """
    Puzzle hall, version 1 (a.jsonl, line 1)
    Solved 2 of 2 plays. Cut 10 of 17 moves, around lever (6), at (4).
    Level hall
      right
      right
        ~ lines 3-9: cut 6 moves (3 round trips) around at
      win
    Kept 3 of 9 moves.

    """
  with_tool(() => {
    record("a.jsonl", [
      start,
      right(1),
      lever_down,
      lever_up,
      right(2),
      right(3),
      right(4),
      left(3),
      left(2),
      win,
    ])
    record("b.jsonl", [
      start,
      lever_down,
      lever_up,
      lever_down,
      lever_up,
      right(1),
      right(2),
      right(3),
      win,
    ])
    expect run_command("--best won --min-note 3 --text a.jsonl b.jsonl") == CommandResult { stdout }
  })
}
