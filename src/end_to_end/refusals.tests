// What's printed when a line is damaged, or is outside a level.
import server/scenarios { run_command }
import ../main { with_tool }
import ./outcomes { no_level, refused, stopped_at, undo_too_deep }
import ./samples { end, kept, lines, record, restart, right, start, step, totals, undo, win }

test "a recording that can't be followed is refused, and its replay has no end line"
    with scenarios {
  deep = lines([start, step(1), step(2), undo, undo])
  with_tool(() => {
    expect run_command("", input: step(1)) == refused(1, no_level)
    expect run_command("", input: lines([start, `{"type":"move","move":"go"}`]))
      == refused(2, `"cells": is needed`, written: [start])
    expect run_command("", input: start.replace("0", "\{}"))
      == refused(1, `"cells.at": must be a piece: a string, a number, true or false`)
    expect run_command("-w 1", input: deep) == refused(5, undo_too_deep, written: [start])
    expect run_command("-w 1 --undo-depth 2", input: deep).exit_code == 0
  })
}

test "an undo past --undo-depth is refused, however large the window is" with scenarios {
  input = lines([start, right(1), right(2), undo, undo])
  with_tool(() => {
    expect run_command("--undo-depth 1", input: input)
      == refused(5, undo_too_deep, written: [start])
  })
}

test "a last line that's cut short leaves what was written, and the held moves unwritten"
    with scenarios {
  input = lines([start, step(1), step(2), step(3)]) + `{"type":"mo`
  with_tool(() => {
    run = run_command("-w 1", input: input)
    expect run.exit_code == 1
      and run.stdout == lines([start, kept(step(1), line: 2), stopped_at(5)])
    expect run.stderr.starts_with("trim-wandering: line 5: ")
  })
}

test "a damaged line just after an end line leaves output that says so" with scenarios {
  with_tool(() => {
    run = run_command("", input: lines([start, step(1), end, `{"type":"sta`, step(3)]))
    expect run.exit_code == 1
    expect run.stdout
      == lines([start, kept(step(1), line: 2), totals(played: 1, kept: 1), stopped_at(4)])
  })
}

test "wherever a line is refused, the output ends by giving its number" with scenarios {
  set_time_limit(120s)
  good: List<Text> = [start, step(1), step(2), step(3), restart, end, "", start, start]
  before = good[..each(0..=good.size)]
  bad = each(`{"type":"sta`, `{"type":"error","line":1}`, `{"type":"undo","cells":{"at":9}}`)
  input = lines(before) + lines([bad, start, step(1), end])
  line = before.size + 1
  with_tool(() => {
    text = run_command("-w 1 --text", input: input)
    expect text.exit_code == 1 and text.stdout.lines().last() == stopped_at(line, is_text: true)

    run = run_command("-w 1", input: input)
    expect run.exit_code == 1 and run.stdout.lines().last() == stopped_at(line)
    expect run_command("", input: run.stdout).exit_code == 1
  })
}

test "with --best, a refused line leaves only an error line, which names its file" with scenarios {
  with_tool(() => {
    // The last level of one file doesn't carry over to the next.
    record("a.jsonl", [start, win, end, start, step(1)])
    record("b.jsonl", ["", win])
    expect run_command("--best won a.jsonl b.jsonl in missing")
      == refused(2, no_level, file: "b.jsonl")

    expect run_command("--best won --text a.jsonl b.jsonl")
      == refused(2, no_level, file: "b.jsonl", is_text: true)
    expect run_command("--best won --text", input: "\n{win}")
      == refused(2, no_level, file: "-", is_text: true)

    expect run_command("b.jsonl") == refused(2, no_level)
  })
}

test "an end line closes its level" with scenarios {
  with_tool(() => {
    expect run_command("", input: lines([start, end, undo]))
      == refused(3, no_level, written: [start, totals(played: 0, kept: 0)])
  })
}

test "only a start or a restart may follow an end line, and no file begins with a retry"
    with scenarios {
  with_tool(() => {
    for event in [win, undo, end] {
      expect run_command("", input: lines([start, end, event]))
        == refused(3, no_level, written: [start, totals(played: 0, kept: 0)])
    }

    record("a", [start, win, end])
    expect run_command("--best won --text a -", input: restart)
      == refused(1, no_level, file: "-", is_text: true)
  })
}
