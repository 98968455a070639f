// Restarts that begin a new play. logged_cells.tests and unclear_undos.tests have their refusals.
import server/scenarios { CommandResult, run_command }
import ../main { with_tool }
import ./samples {
  end, kept, lever_down, lever_up, lines, record, restart, right, start, start_of, step, totals,
  undo, winning, with_cells,
}

test "trying again after a win keeps the solution, with an end line or without" with scenarios {
  solution = lines([lever_down, lever_up, right(1), winning(right(2))])
  input = "{start}\n{solution}{restart}\n"
    + "{start_of("yard")}\n{solution}{end}\n{restart}\n"
    + lines([start_of("attic"), right(1), winning(right(2)), undo, restart])
  stdout = """
    Puzzle hall, version 1 (-, line 1)
    Solved 1 of 2 plays. Cut 2 of 4 moves, around lever (2).
    Level hall
        ~ lines 2-3: cut 2 moves (1 round trip) around lever
      right
      right
    Kept 2 of 4 moves.
    Puzzle yard, version 1 (-, line 7)
    Solved 1 of 2 plays. Cut 2 of 4 moves, around lever (2).
    Level yard
        ~ lines 8-9: cut 2 moves (1 round trip) around lever
      right
      right
    Kept 2 of 4 moves.
    Puzzle attic, version 1 (-, line 14)
    Solved 0 of 1 play. Cut 2 of 2 moves, around at (2).

    """
  with_tool(() => {
    expect run_command("--best won --text", input: input) == CommandResult { stdout }
  })
}

test "a retry is never a late restart, and its play starts on its line" with scenarios {
  stdout = lines([
    `{"type":"puzzle","level":"hall","version":1,"file":"a.jsonl","line":6,"plays":2,"solved":2,"played":5,"cut":0,"stuck":[]}`,
    start,
    kept(winning(step(4, "jump")), line: 7),
    totals(played: 1, kept: 1),
  ])
  with_tool(() => {
    record("a.jsonl", [
      start,
      right(1),
      right(2),
      right(3),
      winning(right(4)),
      with_cells(restart, `{"at":0,"won":null}`),
      winning(step(4, "jump")),
    ])
    expect run_command("--best won --window 1 a.jsonl") == CommandResult { stdout }
  })
}

test "without --best, only a restart after an end line is a retry" with scenarios {
  input = lines([start, right(1), winning(right(2)), end, "", restart])
    + lines([right(1), winning(right(2)), restart, winning(step(2, "jump"))])
  stdout = lines([
    start,
    kept(right(1), line: 2),
    kept(winning(right(2)), line: 3),
    totals(played: 2, kept: 2),
    start,
    `{"type":"note","after":0,"lines":[7,9],"moves":2,"round_trips":0,"undos":0,"restarts":1,"around":["at","won"]}`,
    kept(winning(step(2, "jump")), line: 10),
    totals(played: 3, kept: 1),
  ])
  with_tool(() => {
    expect run_command("", input: input) == CommandResult { stdout }
  })
}

test "a retry repeats its level's start line, with the cells in the same order" with scenarios {
  first = `{"type":"start","level":{"n":1.0},"cells":{"won":true,"z":"key#1","a":null,"at":0}}`
  attempt = lines([`{"type":"move","move":"take","cells":{"z":null,"a":1}}`])
  with_tool(() => {
    expect run_command("", input: "{first}\n{attempt}{end}\n{restart}")
      == run_command("", input: "{first}\n{attempt}{end}\n{first}")

    // This level is solved from the start, so each restart is a retry.
    expect run_command("--best won", input: "{first}\n{attempt}{restart}\n{restart}")
      == run_command("--best won", input: "{first}\n{attempt}{first}\n{first}")
  })
}
