// Reads one line of a recording, and keeps only what's meaningful in its cells. README.md describes
// the format.
import json { Node }
import ./board { Changes }
import ./meaning { Meaning }

// A level's name and a move's input are the game's own JSON, and are passed on unread.
pub type Event =
  | start(level: Text, cells: Changes)
  | move(input: Text, cells: Changes)
  | undo(cells: Changes?)
  | restart(cells: Changes?)
  | end(cells: Changes?)

// Whether `changes` names each meaningful cell that's logged in `cells`.
spec fn has_every_cell(changes: Changes, cells: json.Members, meaning: Meaning) -> Bool {
  has_first_cells(changes, cells, cells.remaining_offsets().size, meaning)
}

spec fn has_first_cells(
  changes: Changes,
  cells: json.Members,
  count: Int,
  meaning: Meaning,
) -> Bool {
  every i in 0..count {
    if meaning.has_cell(cells.nth(i).name) { changes.has(cells.nth(i).name) }
  }
}

// Returns none for a line that has no event.
pub fn read_event(line: [u8], meaning: Meaning) -> Event? {
  // A level's first cells go into the replay as they are, where none may be empty.
  claim if succeeds and result is some(:start(_, cells)) {
    every _, contents in cells { contents != board.empty }
  }

  // However long a line is, it's skipped only if it's blank, a note or a puzzle's summary, and no
  // change is left out.
  claim if succeeds and result is none {
    line.trim().is_empty() or json.parse(line).at("type").text() is "note" | "puzzle"
  }

  claim if succeeds
      and result
        is some(:move(_, cells) | :undo(some(cells)) | :restart(some(cells)) | :end(some(cells))) {
    has_every_cell(cells, json.parse(line).at("cells").entries(), meaning)
  }

  claim if succeeds and result is some(:undo(cells) | :restart(cells) | :end(cells)) {
    (cells is not none) == json.parse(line).at("cells").has_value()
  }

  if line.trim().is_empty() { return none }

  record = json.parse(line)

  // Every such half is read as U+FFFD, so two different pieces could pass for the same one.
  if json.has_lone_surrogate(line) { fail record.root().error("has half of a surrogate pair") }

  kind = record.at("type")
  match kind.text() {
    "start" =>
      :start(read_label(record.at("level")), read_filled_cells(record.at("cells"), meaning))
    "move" => :move(read_label(record.at("move")), read_cells(record.at("cells"), meaning))
    "undo" => :undo(read_optional_cells(record.at("cells"), meaning))
    "restart" => :restart(read_optional_cells(record.at("cells"), meaning))
    "end" => :end(read_optional_cells(record.at("cells"), meaning))
    "note" | "puzzle" => none  // So that the output can be read as a recording.
    else => fail kind.error("must be start, move, undo, restart, end, note or puzzle")
  }
}

fn read_label(label: Node) -> Text {
  if not label.has_value() { fail label.error("is needed") }
  label.json()
}

fn read_cells(cells: Node, meaning: Meaning) -> Changes {
  claim if succeeds and cells.is_parsed() { has_every_cell(result, cells.entries(), meaning) }

  logged = cells.entries()
  var changes = Changes()
  for index, cell in logged {
    invariant if cells.is_parsed() {
      _rest.is_parsed()
        and _rest.document_text() == logged.document_text()
        and index <= logged.remaining_offsets().size
        and _rest.remaining_offsets() == logged.remaining_offsets()[index..]
        and has_first_cells(changes, logged, index, meaning)
    }

    if meaning.has_cell(cell.name) { changes[cell.name] = read_contents(cell.value, meaning) }
  }

  changes
}

fn read_filled_cells(cells: Node, meaning: Meaning) -> Changes {
  read_cells(cells, meaning).filter((_, contents) => contents != board.empty)
}

fn read_optional_cells(cells: Node, meaning: Meaning) -> Changes? {
  if cells.has_value() { read_cells(cells, meaning) } else { none }
}

// Spells the same contents in only one way, so that they can be compared as text.
fn read_contents(contents: Node, meaning: Meaning) -> Text {
  var pieces = List<Text>()
  match contents.value() {
    :null => {}
    :list(items) => for item in items { add_piece(edit pieces, item, meaning) }
    else => add_piece(edit pieces, contents, meaning)
  }

  match pieces {
    [] => board.empty
    [piece] => piece
    else => "[{pieces.join(",")}]"
  }
}

fn add_piece(edit pieces: List<Text>, piece: Node, meaning: Meaning) {
  match piece.value() {
    :text(name) => if meaning.of_piece(name) is some(meant) { pieces.push(json.quote(meant)) }
    :number(_) | :bool(_) => pieces.push(piece.json())
    else => fail piece.error("must be a piece: a string, a number, true or false")
  }
}
