// The examples in README.md.
import server/scenarios { CommandResult, run_command, write_file }
import ../main { with_tool }

const cellar: [u8] = embed "../../examples/cellar.jsonl"
const playtests = embed "../../examples/playtests/"

test "the README's example keeps the walk to the switch" with scenarios {
  replay = """
    Level cellar
        ~ lines 2-8: cut 6 moves (1 round trip, 1 restart) around 1,1 0,1 0,2
      right
      up
      down
      right
        ~ lines 13-14: cut 1 move (1 undo) around 2,1 2,2
      right
    Kept 5 of 12 moves.

    """
  with_tool(() => {
    expect run_command("--text --ignore-cell steps", input: cellar.utf8_lossy())
      == CommandResult { stdout: replay }
  })
}

test "the README's example of --min-note moves the small note to the end" with scenarios {
  stdout = """
    Level cellar
        ~ lines 2-8: cut 6 moves (1 round trip, 1 restart) around 1,1 0,1 0,2
      right
      up
      down
      right
      right
        ~ lines 13-14: cut 1 move (1 undo) around 2,1 2,2
    Kept 5 of 12 moves.

    """
  with_tool(() => {
    expect run_command("--text --ignore-cell steps --min-note 3", input: cellar.utf8_lossy())
      == CommandResult { stdout }
  })
}

test "the README's example of --best picks the second tester's play" with scenarios {
  stdout = """
    Puzzle hall, version 1 (examples/playtests/b.jsonl, line 1)
    Solved 2 of 3 plays. Cut 8 of 14 moves, around at (5), lever (2).
    Level hall
        ~ lines 2-5: cut 4 moves (2 round trips) around at
      right
      right
    Kept 2 of 6 moves.

    """
  with_tool(() => {
    var command = "--best won --text"
    for (name, contents) in playtests {
      write_file("examples/playtests/{name}", contents)
      command.add(" examples/playtests/{name}")
    }

    expect run_command(command) == CommandResult { stdout }
  })
}
