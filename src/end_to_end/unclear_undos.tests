// Undos that could mean something else in another game, and --trust-undos.
import server/scenarios { CommandResult, run_command }
import ../main { with_tool }
import ./outcomes { refused, unclear_undo, undo_too_deep }
import ./samples { bump, lines, restart, right, start, step, undo, winning, with_cells }

test "an undo without cells is refused after a move that changed nothing meaningful"
    with scenarios {
  idle = each(bump, `{"type":"move","move":"wait","cells":{"at":1,"steps":2,"a":"dust"}}`)
  input = lines([start, step(1), idle, each(undo, with_cells(undo, "null"))])
  with_tool(() => {
    expect run_command("--ignore-cell steps --ignore-piece dust", input: input)
      == refused(4, unclear_undo, written: [start])
  })
}

test "an undo without cells is refused when it reaches back to a restart" with scenarios {
  with_tool(() => {
    run = run_command("--text", input: lines([start, step(1), restart, step(5), undo, undo]))
    expect run == refused(6, unclear_undo, written: ["Level hall"], is_text: true)
  })
}

test "an undo without cells is refused when it reaches back to a retry" with scenarios {
  input = lines([start, right(1), winning(right(2)), restart, undo])
  with_tool(() => {
    expect run_command("--best won --text", input: input)
      == refused(5, unclear_undo, file: "-", is_text: true)
  })
}

test "--trust-undos follows both kinds of unclear undo" with scenarios {
  input = lines([start, step(5), restart, undo, step(1), bump, undo])
  replay = """
    Level hall
        ~ lines 2-4: cut 1 move (1 undo, 1 restart) around at
      go
        ~ lines 6-7: cut 1 move (1 undo)
    Kept 1 of 3 moves.

    """
  with_tool(() => {
    expect run_command("--text --trust-undos", input: input) == CommandResult { stdout: replay }
  })
}

test "any other undo means the same with --trust-undos and without" with scenarios {
  flag = each("", "--trust-undos")
  idle_undo = with_cells(undo, `{}`)
  input = lines([start, restart, idle_undo, start, undo, step(1), bump, step(2), undo, idle_undo])
  replay = """
    Level hall
        ~ lines 2-3: cut 0 moves (1 undo, 1 restart)
    Kept 0 of 0 moves.
    Level hall
        ~ line 5: cut 0 moves (1 undo)
      go
        ~ lines 7-10: cut 2 moves (2 undos) around at
    Kept 1 of 3 moves.

    """
  deep = lines([start, restart, bump, step(1), undo, undo])
  with_tool(() => {
    expect run_command("--text {flag}", input: input) == CommandResult { stdout: replay }
    expect run_command("-w 1 {flag}", input: deep) == refused(6, undo_too_deep, written: [start])
  })
}
