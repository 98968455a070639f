// Bumps add nothing to a summary's `stuck`.
import json
import random
import server/scenarios { CommandResult, run_command }
import ../main { with_tool }
import ./samples {
  bump, lever_down, lever_up, lines, restart, right, start, step, undo, win, winning, with_cells,
}
import ./sessions { Session, random_acts }

test "bumps into a door aren't blamed on a lever" with scenarios {
  input = lines([start]) + "{bump}\n".repeat(40) + lines([lever_down, undo, win])
  with_tool(() => {
    expect run_command("--best won --text", input: input).stdout.lines()[1]
      == "Solved 1 of 1 play. Cut 41 of 42 moves, around lever (1)."
  })
}

test "stuck leaves out bumps however they're cut, though their notes count them" with scenarios {
  input = lines([
    start,
    bump,
    `{"type":"move","move":"up","cells":{"steps":2}}`,
    step(0),
    lever_down,
    undo,
    right(1),
    step(5),
    bump,
    with_cells(undo, `{}`),
    lever_down,
    lever_up,
    step(6),
    bump,
    step(1),
    winning(right(2)),
    start,
    bump,
    `{"type":"move","move":"ring","cells":{"bell":1}}`,
    bump,
    restart,
  ])
  stdout = """
    Puzzle hall, version 1 (-, line 1)
    Solved 1 of 2 plays. Cut 14 of 16 moves, around at (5), bell (1), lever (1).
    Level hall
        ~ lines 2-6: cut 4 moves (1 undo) around lever
      right
        ~ lines 8-15: cut 7 moves (2 round trips, 1 undo) around at lever
      right
    Kept 2 of 13 moves.

    """
  with_tool(() => {
    expect run_command("--best won --text --ignore-cell steps", input: input)
      == CommandResult { stdout }
  })
}

test "adding bumps anywhere in a round leaves stuck as it was" with scenarios {
  var rng = random.new(each(0..20))
  log = Session {
    is_yard: false,
    is_moved: false,
    acts: random_acts(edit rng, fewer_than: 40),
  }.log()

  idle = [bump, `{"type":"move","move":"wait","cells":{"steps":1,"a":"dust","b":null}}`]
  var bumpy = List<Text>()
  for index, line in log {
    bumpy.push(line)
    for _ in 0..rng.below(3) {
      bumpy.push(idle[rng.below(idle.size)])

      // A later undo has to take back the same move as it did.
      if log[index + 1..].first_where(later => later == undo or later == restart) == undo {
        bumpy.push(undo)
      }
    }
  }

  options = "--best won --trust-undos --ignore-cell steps --ignore-piece dust"
  with_tool(() => {
    stuck = [log, bumpy].map(input => {
      summary = run_command(options, input: lines(input)).stdout
      json.parse(summary.lines()[0]).at("stuck").json()
    })

    expect stuck[0] == stuck[1]
  })
}
