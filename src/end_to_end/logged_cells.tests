// The cells of an undo, a restart or an end are checked against the board.
import server/scenarios { run_command }
import ../main { with_tool }
import ./outcomes { refused, wrong_end, wrong_restart, wrong_undo }
import ./samples { end, lines, restart, right, start, start_of, step, undo, winning, with_cells }

test "the cells of an undo or a restart have to agree with the board" with scenarios {
  with_tool(() => {
    for (event, problem) in [(undo, wrong_undo), (restart, wrong_restart)] {
      for cells in [`{"at":0}`, `{"at":0,"door":null}`] {
        expect run_command("", input: lines([start, step(1), with_cells(event, cells)]))
          == run_command("", input: lines([start, step(1), event]))
      }

      for cells in [`{}`, `{"at":2}`, `{"at":0,"door":"open"}`] {
        expect run_command("", input: lines([start, step(1), with_cells(event, cells)]))
          == refused(3, problem, written: [start])
      }
    }

    // This game lets a restart be undone.
    expect run_command("", input: lines([start, step(1), restart, with_cells(undo, `{"at":1}`)]))
      == refused(4, wrong_undo, written: [start])
  })
}

test "a retry's cells have to lead from the final position to the first" with scenarios {
  solution = lines([start, right(1), winning(right(2))])
  retry = with_cells(restart, `{"at":0}`)
  with_tool(() => {
    expect run_command("--text", input: solution + lines([end, retry])) == refused(
      5,
      wrong_restart,
      written: ["Level hall", "  right", "  right", "Kept 2 of 2 moves."],
      is_text: true,
    )

    expect run_command("--best won --text", input: solution + retry)
      == refused(4, wrong_restart, file: "-", is_text: true)
  })
}

test "an end line's cells may repeat the board or be decoration, but can't change it"
    with scenarios {
  input = lines([
    `{"type":"start","level":"hall","cells":{"at":0,"box":"crate#1"}}`,
    right(1),
    winning(right(2)),
    `{"type":"end","cells":{"at":2,"box":"crate#2","gap":null,"steps":2,"won":true}}`,
    start_of("yard"),
    right(1),
    `{"type":"end","cells":{"won":true}}`,
  ])
  with_tool(() => {
    expect run_command("--text --ignore-cell steps", input: input) == refused(
      7,
      wrong_end,
      written: ["Level hall", "  right", "  right", "Kept 2 of 2 moves.", "Level yard"],
      is_text: true,
    )

    expect run_command("--best won --text --ignore-cell steps", input: input)
      == refused(7, wrong_end, file: "-", is_text: true)
  })
}

test "an end line's cells may be null, and are refused as an undo's are if they're damaged"
    with scenarios {
  before = lines([start, step(1)])
  with_tool(() => {
    expect run_command("", input: before + with_cells(end, "null"))
      == run_command("", input: before)
    for cells in ["[]", "false", `"won"`, `{"at":{}}`, `{"at":[[1]]}`] {
      run = run_command("", input: before + with_cells(end, cells))
      expect run.exit_code == 1 and run == run_command("", input: before + with_cells(undo, cells))
    }
  })
}
