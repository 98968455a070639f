// How --best sorts plays into puzzles and picks their hints, and its warning if none was solved.
import server/scenarios { CommandResult, run_command }
import ../main { with_tool }
import ./outcomes { late_restart, none_solved }
import ./samples {
  bump, end, kept, left, lever_down, lever_up, lines, record, restart, right, start, start_of, step,
  totals, undo, win, winning,
}

test "--best prints a summary, and then the hint as its own file's replay has it" with scenarios {
  with_tool(() => {
    record("a", [start, step(1), step(2), win])
    record("b", ["", start, step(1), undo, win])
    summary = `{"type":"puzzle","level":"hall","version":1,"file":"./b","line":2,"plays":3,"solved":2,"played":5,"cut":1,"stuck":[{"cell":"at","moves":1}]}`
    expect run_command("--best won a - ./b", input: start)
      == CommandResult { stdout: "{summary}\n{run_command("b").stdout}" }
    expect run_command("--best won", input: "") == CommandResult { stderr: none_solved("won") }
  })
}

test "puzzles differ by their level and their meaningful starting cells" with scenarios {
  stdout = lines([
    `{"type":"puzzle","level":"vault","version":1,"file":"a.jsonl","line":1,"plays":2,"solved":1,"played":2,"cut":0,"stuck":[]}`,
    `{"type":"start","level":"vault","cells":{"a":"crate","b":"key#1"}}`,
    `{"type":"move","move":"push","line":2,"cells":{"a":null,"c":"crate"}}`,
    `{"type":"move","move":"open","line":3,"cells":{"won":true}}`,
    totals(played: 2, kept: 2),
    `{"type":"puzzle","level":1,"version":1,"file":"a.jsonl","line":4,"plays":2,"solved":0,"played":1,"cut":0,"stuck":[]}`,
    `{"type":"puzzle","level":"vault","version":2,"file":"b.jsonl","line":1,"plays":1,"solved":1,"played":1,"cut":0,"stuck":[]}`,
    `{"type":"start","level":"vault","cells":{"a":"crate","b":"key#2"}}`,
    `{"type":"move","move":"open","line":2,"cells":{"won":true}}`,
    totals(played: 1, kept: 1),
    `{"type":"puzzle","level":"1","version":1,"file":"b.jsonl","line":4,"plays":1,"solved":0,"played":0,"cut":0,"stuck":[]}`,
  ])
  with_tool(() => {
    record("a.jsonl", [
      `{"type":"start","level":"vault","cells":{"a":"crate#1","b":"key#1","steps":0}}`,
      `{"type":"move","move":"push","cells":{"a":null,"c":"crate#1"}}`,
      `{"type":"move","move":"open","cells":{"won":true}}`,
      `{"type":"start","level":1,"cells":{"at":0}}`,
      right(1),
    ])
    record("b.jsonl", [
      `{"type":"start","level":"vault","cells":{"a":"crate#1","b":"key#2"}}`,
      `{"type":"move","move":"open","cells":{"won":true}}`,
      `{"type":"start","level":"vault","cells":{"steps":9,"c":null,"b":"key#1","a":["dust","crate#7"]}}`,
      `{"type":"start","level":"1","cells":{"at":0}}`,
      `{"type":"start","level":1,"cells":{"at":0}}`,
    ])
    expect run_command(
      "--best won --ignore-cell steps --ignore-piece dust --distinct key a.jsonl b.jsonl"
    ) == CommandResult { stdout }
  })
}

test "a file that's given twice counts twice, and each restart of a solved start is a play"
    with scenarios {
  input = lines([`{"type":"start","level":"porch","cells":{"won":true}}`, restart, restart])
  stdout = """
    Puzzle hall, version 1 (a.jsonl, line 1)
    Solved 2 of 2 plays. Cut 2 of 4 moves, around at (2).
    Level hall
        ~ lines 2-3: cut 1 move (1 undo) around at
      right
    Kept 1 of 2 moves.
    Puzzle porch, version 1 (-, line 1)
    Solved 3 of 3 plays. Cut 0 of 0 moves.
    Level porch
    Kept 0 of 0 moves.

    """
  with_tool(() => {
    record("a.jsonl", [start, left(-1), undo, winning(right(1))])
    expect run_command("--best won --text a.jsonl - a.jsonl", input: input)
      == CommandResult { stdout }
  })
}

test "the cell of --best is a name, and not a pattern" with scenarios {
  input = lines([start, win.replace("won", "wed"), start, win.replace("won", "w*")])
  with_tool(() => {
    expect run_command("--best w* --ignore-cell won", input: input).stdout
      .contains(`"line":3,"plays":2,"solved":1`)
  })
}

test "only a final position whose goal holds just true is solved" with scenarios {
  input = lines([
    start,
    winning(right(1)),
    undo,
    start,
    `{"type":"move","move":"open","cells":{"door":1,"won":true}}`,
    restart,
    start,
    `{"type":"move","move":"ring","cells":{"bell":1}}`,
    undo,
    `{"type":"move","move":"say","cells":{"won":"true"}}`,
    start,
    lever_down,
    lever_up,
    `{"type":"move","move":"count","cells":{"won":1}}`,
    start_of("yard"),
    `{"type":"move","move":"left","cells":{"won":[true,"flag"]}}`,
    start_of("yard"),
    step(1, "up"),
    `{"type":"move","move":"up","cells":{"at":2,"won":[true]}}`,
  ])
  stdout = """
    Puzzle hall, version 1 (-, line 4)
    Solved 1 of 5 plays. Cut 4 of 7 moves, around lever (2), at (1), bell (1).
    Level hall
      open
    Kept 1 of 1 move.
    Puzzle yard, version 1 (-, line 17)
    Solved 1 of 2 plays. Cut 0 of 3 moves.
    Level yard
      up
      up
    Kept 2 of 2 moves.

    """
  with_tool(() => {
    expect run_command("--best won --text", input: input) == CommandResult { stdout }
  })
}

test "the hint is the shortest play that was solved, and the summary counts them all"
    with scenarios {
  stdout = lines([
    `{"type":"puzzle","level":"hall","version":1,"file":"b.jsonl","line":1,"plays":3,"solved":2,"played":14,"cut":8,"stuck":[{"cell":"at","moves":5},{"cell":"lever","moves":2}]}`,
    start,
    `{"type":"note","after":0,"lines":[2,5],"moves":4,"round_trips":2,"undos":0,"restarts":0,"around":["at"]}`,
    kept(right(1), line: 6),
    kept(winning(right(2)), line: 7),
    totals(played: 6, kept: 2),
  ])
  with_tool(() => {
    record("a.jsonl", [
      start,
      lever_down,
      lever_up,
      step(5, "down"),
      right(6),
      winning(step(2, "up")),
    ])
    record("b.jsonl", [
      start,
      step(5, "down"),
      right(6),
      left(5),
      step(0, "up"),
      right(1),
      winning(right(2)),
      end,
    ])
    record("c.jsonl", [start, step(5, "down"), undo, right(1), bump])
    expect run_command("--best won a.jsonl b.jsonl c.jsonl") == CommandResult { stdout }
  })
}

test "a tie goes to the fewest played moves, and then to the first read" with scenarios {
  stdout = """
    Puzzle hall, version 1 (day2/a.jsonl, line 3)
    Solved 3 of 3 plays. Cut 1 of 4 moves.
    Level hall
      jump
    Kept 1 of 1 move.
    Puzzle yard, version 1 (z.jsonl, line 4)
    Solved 2 of 2 plays. Cut 0 of 2 moves.
    Level yard
      left
    Kept 1 of 1 move.
    Puzzle loft, version 1 (day2/a.jsonl, line 7)
    Solved 1 of 1 play. Cut 0 of 1 move.
    Level loft
      up
    Kept 1 of 1 move.

    """
  with_tool(() => {
    record("z.jsonl", [start, bump, winning(right(1)), start_of("yard"), winning(left(3))])
    record("day2/a.jsonl", [
      start_of("yard"),
      winning(step(4, "down")),
      start,
      winning(step(2, "jump")),
      start,
      winning(step(3, "dash")),
      start_of("loft"),
      winning(step(1, "up")),
    ])
    expect run_command("--best won --text z.jsonl day2/a.jsonl") == CommandResult { stdout }
  })
}

test "a replay without a restart is better, and each late restart is warned of once"
    with scenarios {
  stdout = """
    Puzzle hall, version 1 (b.jsonl, line 1)
    Solved 2 of 2 plays. Cut 2 of 7 moves, around at (2).
    Level hall
      right
      right
      right
    Kept 3 of 3 moves.
    Puzzle yard, version 1 (a.jsonl, line 7)
    Solved 1 of 1 play. Cut 2 of 4 moves, around at (2).
    Level yard
      down
      (restart)
        ~ lines 9-11: cut 2 moves (1 restart) around at
      jump
    Kept 2 of 4 moves.

    """
  stderr = late_restart(5, "a.jsonl") + late_restart(11, "a.jsonl")
  with_tool(() => {
    record("a.jsonl", [
      start,
      step(5, "down"),
      step(6, "down"),
      step(7, "down"),
      restart,
      winning(step(3, "jump")),
      start_of("yard"),
      step(5, "down"),
      step(6, "down"),
      step(7, "down"),
      restart,
      winning(step(3, "jump")),
    ])
    record("b.jsonl", [start, right(1), right(2), winning(right(3))])
    expect run_command("--best won --text --window 1 a.jsonl b.jsonl")
      == CommandResult { stdout, stderr }
  })
}

test "a misspelled or forgotten CELL gets a warning that names it" with scenarios {
  log: List<Text> = [start, right(1), winning(right(2))]
  stdout = "Puzzle hall, version 1 (-, line 1)\nSolved 0 of 1 play. Cut 0 of 2 moves.\n"
  with_tool(() => {
    record("a.jsonl", log)
    for cell in ["wno", "a.jsonl", "has won"] {
      expect run_command("--best '{cell}' --text", input: lines(log))
        == CommandResult { stdout, stderr: none_solved(cell) }
    }
  })
}

test "a round is warned of once, just when it's all been read and no play was solved"
    with scenarios {
  yard = start_of("yard")
  files = ["empty", "unsolved", "undone", "solved", "retried", "refused", "missing"]
  given = [each(files), each(files)]
  with_tool(() => {
    record("empty", [])
    record("unsolved", [start, step(1), yard])
    record("undone", [start, win, undo])
    record("solved", [start, yard, yard, win, yard])
    record("retried", [start, win, restart])
    record("refused", [start, end, win])
    run = run_command("--best won {given.join(" ")}")
    if given.all(file => file is "empty" | "unsolved" | "undone") {
      expect run.exit_code == 0 and run.stderr == none_solved("won")
    } else {
      expect not run.stderr.contains("no play")
    }
  })
}
