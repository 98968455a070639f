// Reads one line of a recording. README.md describes the format.
import json { Node }
import ./board { Changes }

// A level's name and a move's input are the game's own JSON, and are passed on unread.
pub type Event =
  | start(level: Text, cells: Changes)
  | move(input: Text, cells: Changes)
  | undo
  | restart
  | end

// Returns none for a line that has no event.
pub fn read_event(line: [u8]) -> Event? {
  if line.trim().is_empty() { return none }

  record = json.parse(line)
  kind = record.at("type")
  match kind.text() {
    "start" => :start(read_label(record.at("level")), read_cells(record.at("cells")))
    "move" => :move(read_label(record.at("move")), read_cells(record.at("cells")))
    "undo" => :undo
    "restart" => :restart
    "end" => :end
    else => fail kind.error("must be start, move, undo, restart or end")
  }
}

fn read_label(label: Node) -> Text {
  if not label.has_value() { fail label.error("is needed") }
  label.json()
}

fn read_cells(cells: Node) -> Changes {
  var changes = Changes()
  for cell in cells.entries() { changes[cell.name] = read_contents(cell.value) }
  changes
}

// Spells the same contents in only one way, so that they can be compared as text.
fn read_contents(contents: Node) -> Text {
  var pieces = List<Text>()
  match contents.value() {
    :null => {}
    :list(items) => for item in items { pieces.push(read_piece(item)) }
    else => pieces.push(read_piece(contents))
  }

  match pieces {
    [] => board.empty
    [piece] => piece
    else => "[{pieces.join(",")}]"
  }
}

fn read_piece(piece: Node) -> Text {
  match piece.value() {
    :text(_) | :number(_) | :bool(_) => piece.json()
    else => fail piece.error("must be a piece: a string, a number, true or false")
  }
}
