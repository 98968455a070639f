// What's reported of one puzzle's plays, and how it's written.
import json
import printf
import ./play { Origin }
import ./replay { label, shown_name, typed }

// A cell that players wandered around, and how many of the cut moves are credited to it.
pub data Stuck { cell: Text, moves: Int }

Stuck is json.Json

pub data Summary {
  level: Text,
  version: Int,
  origin: Origin,  // That of the hint, or else of the first play.
  plays: Int,
  solved: Int,
  played: Int,
  cut: Int,
  stuck: List<Stuck>,
}

pub fn Summary.json(self) -> Text {
  typed("puzzle")
    .raw("level", @level)
    .int("version", @version)
    .text("file", shown_name(@origin.file))
    .int("line", @origin.line)
    .int("plays", @plays)
    .int("solved", @solved)
    .int("played", @played)
    .int("cut", @cut)
    .put("stuck", @stuck)
    .finish()
}

// Two lines for a person to read.
pub fn Summary.text(self) -> Text {
  title = "Puzzle {label(@level)}, version {@version} ({@origin.file}, line {@origin.line})"
  solved = "Solved {@solved.with_commas()} of {@plays.with_noun("play")}"
  cut = "Cut {@cut.with_commas()} of {@played.with_noun("move")}"
  cells = @stuck.map(stuck => "{stuck.cell} ({stuck.moves.with_commas()})")
  around = if cells.is_empty() { "" } else { ", around {cells.join(", ")}" }
  [title, "{solved}. {cut}{around}."].map(line => printf.replace_control_chars(line)).join("\n")
}
