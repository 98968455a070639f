// What a replay is made of, and how it's written.
import json
import printf
import system
import ./board { Changes }
import ./counts { Counts, Lines }

pub type Entry =
  | start(level: Text, cells: Changes)
  | move(line: Int, input: Text, cells: Changes)
  | note(Note)
  | restart(line: Int)
  | end(played: Int, kept: Int)
  | error(file: Text?, line: Int)  // The recording was refused at this line.

// A detour, as the user sees it.
pub data Note {
  after: Int,  // How many of the replay's moves come before it.
  lines: Lines,
  counts: Counts,
  around: List<Text>,
}

// One line of JSON, in the format of a recording.
pub fn Entry.json(self) -> Text {
  record = match self {
    :start(level, cells) => typed("start").raw("level", level).raw("cells", cells_json(cells))
    :move(line, input, cells) => {
      typed("move").raw("move", input).int("line", line).raw("cells", cells_json(cells))
    }
    :note(note) => typed("note")
      .int("after", note.after)
      .ints("lines", [note.lines.first, note.lines.last])
      .int("moves", note.counts.moves)
      .int("round_trips", note.counts.round_trips)
      .int("undos", note.counts.undos)
      .int("restarts", note.counts.restarts)
      .texts("around", note.around)
    :restart(line) => typed("restart").int("line", line)
    :end(played, kept) => typed("end").int("played", played).int("kept", kept)
    :error(none, line) => typed("error").int("line", line)
    :error(some(file), line) => typed("error").text("file", shown_name(file)).int("line", line)
  }

  record.finish()
}

pub fn typed(kind: Str) -> json.Writer { json.object().text("type", kind) }

// The command line gives a file's name with a private-use character for each byte that isn't UTF-8.
// This shows each such byte as U+FFFD, as --text does, where utf8_lossy would merge some.
pub fn shown_name(file: Str) -> Text {
  bytes = system.raw_name_bytes(file)
  var name = "", at = 0
  while at < bytes.size {
    (char, size) = bytes.decode_char(at) else ('\u{fffd}', 1)
    name.push_char(char)
    at += size
  }

  name
}

fn cells_json(cells: Changes) -> Text {
  members = cells.map((cell, contents) => "{json.quote(cell)}:{contents}")
  "\{{members.join(",")}}"
}

// One line for a person to read. It leaves out the cells.
pub fn Entry.text(self) -> Text {
  // Names come from a tester's file, so they mustn't be able to control the terminal.
  printf.replace_control_chars(match self {
    :start(level, _) => "Level {label(level)}"
    :move(_, input, _) => "  {label(input)}"
    :note(note) => "    ~ {note.text()}"
    :restart(_) => "  (restart)"
    :end(played, kept) => "Kept {kept.with_commas()} of {played.with_noun("move")}."
    :error(none, line) => "Stopped at line {line}."
    :error(some(file), line) => "Stopped at line {line} of {file}."
  })
}

pub fn label(given: Str) -> Text { json.unquote(given) else given }

fn Note.text(self) -> Text {
  Lines { first, last } = @lines
  var text = if first == last { "line {first}" } else { "lines {first}-{last}" }
  text.add(": cut {@counts.moves.with_noun("move")}")

  causes = [
    (@counts.round_trips, "round trip"),
    (@counts.undos, "undo"),
    (@counts.restarts, "restart"),
  ].filter_map(((count, noun)) => if count > 0 { count.with_noun(noun) } else { none })
  if not causes.is_empty() { text.add(" ({causes.join(", ")})") }
  if not @around.is_empty() { text.add(" around {@around.join(" ")}") }
  text
}

test "text shows any name safely" {
  expect Entry.start(`"a\u001b[2J\nb"`, Map()).text() == "Level a\u{fffd}[2J\u{fffd}b"
  expect Entry.move(2, `{"tap":3}`, Map()).text() == `  {"tap":3}`
}
