// What a replay is made of, and how it's written.
import json
import ./board { Changes }

pub type Entry =
  | start(level: Text, cells: Changes)
  | move(line: Int, input: Text, cells: Changes)
  | note(Note)
  | restart(line: Int)
  | end(played: Int, kept: Int)

// A detour, as the user sees it.
pub data Note {
  after: Int,       // How many of the replay's moves come before it.
  lines: [Int; 2],  // Its first and last lines in the recording.
  moves: Int,
  round_trips: Int,
  undos: Int,
  restarts: Int,
  around: List<Text>,
}

// One line of JSON, in the format of a recording.
pub fn Entry.json(self) -> Text {
  record = match self {
    :start(level, cells) => typed("start").raw("level", level).raw("cells", cells_json(cells))
    :move(line, input, cells) => {
      typed("move").raw("move", input).int("line", line).raw("cells", cells_json(cells))
    }
    :note(note) => typed("note")
      .int("after", note.after)
      .ints("lines", note.lines)
      .int("moves", note.moves)
      .int("round_trips", note.round_trips)
      .int("undos", note.undos)
      .int("restarts", note.restarts)
      .texts("around", note.around)
    :restart(line) => typed("restart").int("line", line)
    :end(played, kept) => typed("end").int("played", played).int("kept", kept)
  }

  record.finish()
}

fn typed(kind: Str) -> json.Writer { json.object().text("type", kind) }

fn cells_json(cells: Changes) -> Text {
  members = cells.map((cell, contents) => "{json.quote(cell)}:{contents}")
  "\{{members.join(",")}}"
}
