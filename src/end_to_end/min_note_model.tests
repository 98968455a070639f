// A slow model of --min-note, which folds the output of a run without that option.
import json
import random
import server/scenarios { CommandResult, run_command }
import ../main { with_tool }
import ./samples { lines }
import ./sessions { Session, random_acts }

// One note for all of these, which has the last one's cells.
fn combined_note(texts: [Text], after: Int) -> Text {
  notes = texts.map(text => json.parse(text))
  last = notes[notes.size - 1]
  bounds = notes.flat_map(part => part.at("lines").items().map(line => line.int()))
  var note = json.object()
    .text("type", "note")
    .int("after", after)
    .ints("lines", [bounds[0], bounds[bounds.size - 1]])
  for count in ["moves", "round_trips", "undos", "restarts"] {
    note = note.int(count, notes.sum(part => part.at(count).int()))
  }

  note.raw("around", last.at("around").json()).finish()
}

// What --min-note should make of a run's output, with or without --best.
fn expected_folding(output: Str, min_note: Int) -> Text {
  var expected = List<Text>(), notes = List<Text>()
  for line in output.lines() {
    entry = json.parse(line)
    kind = entry.at("type").text()
    if kind == "note" { notes.push(line) }
    if kind == "note" and entry.at("moves").int() >= min_note {
      expected.push(combined_note(replace(edit notes, []), entry.at("after").int()))
    } else if kind == "end" and not notes.is_empty() {
      expected.push(combined_note(replace(edit notes, []), entry.at("kept").int()))
    }

    if kind != "note" { expected.push(line) }
  }

  lines(expected)
}

test "--min-note changes a run's output as the model does, and nothing else" with scenarios {
  var rng = random.new(each(0..20))
  input = List
    .filled_by(4, _ => {
      acts = random_acts(edit rng, fewer_than: 40)
      is_yard = rng.below(2) == 0
      lines(Session { is_yard, is_moved: false, acts }.log())
    })
    .join("")

  options = "--trust-undos --undo-depth 1 --window {each(1, 9)} {each("", "--best won")}"
  with_tool(() => {
    plain = run_command(options, input: input)
    expect plain.exit_code == 0
    for size in [1, 2, 4, 99] {
      expect run_command("{options} --min-note {size}", input: input)
        == CommandResult { stdout: expected_folding(plain.stdout, size), stderr: plain.stderr }
    }
  })
}
