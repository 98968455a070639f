// The lines that the tests' recordings and replays are made of.
import server/scenarios { write_file }

pub const start = `{"type":"start","level":"hall","cells":{"at":0}}`
pub const undo = `{"type":"undo"}`
pub const restart = `{"type":"restart"}`
pub const end = `{"type":"end"}`

pub const bump = `{"type":"move","move":"bump","cells":{}}`
pub const lever_down = `{"type":"move","move":"pull","cells":{"lever":"down"}}`
pub const lever_up = `{"type":"move","move":"pull","cells":{"lever":null}}`
pub const win = `{"type":"move","move":"win","cells":{"won":true}}`

pub fn start_of(level: Str) -> Text { start.replace("hall", level) }

pub fn step(to: Int, input: Str = "go") -> Text {
  `{"type":"move","move":"INPUT","cells":{"at":TO}}`.replace("INPUT", input).replace("TO", "{to}")
}

pub fn left(to: Int) -> Text { step(to, "left") }

pub fn right(to: Int) -> Text { step(to, "right") }

// The same step, but it also wins the level.
pub fn winning(move: Str) -> Text { move.replace("}}", `,"won":true}}`) }

// Gives cells to an undo, a restart or an end.
pub fn with_cells(event: Str, cells: Str) -> Text { event.replace("}", ",\"cells\":{cells}}") }

// A move as a replay has it.
pub fn kept(move: Str, line: Int) -> Text { move.replace(`"cells"`, "\"line\":{line},\"cells\"") }

// A replay's end line.
pub fn totals(played: Int, kept: Int) -> Text {
  "\{\"type\":\"end\",\"played\":{played},\"kept\":{kept}}"
}

pub fn lines(texts: [Text]) -> Text { texts.map(text => "{text}\n").join("") }

// Saves a recording on the simulated machine.
pub fn record(file: Str, log: [Text]) { write_file(file, lines(log)) }
