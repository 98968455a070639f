// Runs the real main on a simulated machine. The tests of files and options are here, and those of
// each other rule have a file in end_to_end/.
import server/scenarios { CommandResult, run_command, start_command }
import ./end_to_end/outcomes { missing, unusable }
import ./end_to_end/samples { left, lines, record, right, start, undo, win, winning }

const several_files = "several files need --best (see --help)"

// The machine starts with one recording, called "in", which has only a start line.
pub fn with_tool(scene: fn()) {
  scenarios.run(main, autostart: false, files: [("in", "{start}\n")], scene)
}

test "files and options" with scenarios {
  with_tool(() => {
    expect run_command("in") == run_command("-", input: start)
    expect run_command("", input: "") == CommandResult {}
    expect run_command("x") == missing("x")
    expect run_command("--window 0").exit_code == 2
    expect run_command("--help").stdout.contains("usage")
  })
}

test "a reader that goes away ends the tool with 141" with scenarios {
  with_tool(() => {
    process = start_command("in")
    process.close_output()
    expect process.wait_for_exit(1m) == 141
  })
}

test "a file that can't be read, an ignored goal, or several files without --best print nothing"
    with scenarios {
  input = lines([start, win])
  with_tool(() => {
    record("bad", [win])
    expect run_command("--best won in x bad") == missing("x")
    expect run_command("--best won --ignore-cell steps --ignore-cell w*", input: input)
      == unusable("--best names a cell that --ignore-cell matches (see --help)")
    expect run_command("in in") == unusable(several_files)
  })
}

test "a solution isn't printed if a later file is missing, or if --best was forgotten"
    with scenarios {
  with_tool(() => {
    for file in ["a.jsonl", "b.jsonl"] { record(file, [start, left(-1), undo, winning(right(1))]) }
    expect run_command("--best won a.jsonl missing.jsonl") == missing("missing.jsonl")
    expect run_command("a.jsonl b.jsonl") == unusable(several_files)
  })
}
