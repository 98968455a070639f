// What the tests expect of a run that warns or fails. The wording is repeated here, and isn't
// imported from the program, so that a change to it is noticed.
import server/scenarios { CommandResult }
import ./samples { lines }

pub const no_level = "a level has to begin with a start line"
pub const undo_too_deep = "this undo goes back too far to follow, so use a larger --undo-depth"

pub const unclear_undo =
  "it's unclear what this undo takes back, so log the undo's cells or use --trust-undos"

pub const wrong_undo = "this undo's cells don't put back the position before the latest move"
pub const wrong_restart = "this restart's cells don't put back the level's first position"
pub const wrong_end = "this end's cells would change the position, so log the change on a move"

// A run that stops at this line, once `written` has been printed. Only --best names a file.
pub fn refused(
  line: Int,
  reason: Str,
  written: [Text] = [],
  file: Str? = none,
  is_text: Bool = false,
) -> CommandResult {
  CommandResult {
    exit_code: 1,
    stdout: "{lines(written)}{stopped_at(line, file, is_text)}\n",
    stderr: message_at(file, line, reason),
  }
}

// The last line of a refused run's output.
pub fn stopped_at(line: Int, file: Str? = none, is_text: Bool = false) -> Text {
  match (file, is_text) {
    (none, false) => "\{\"type\":\"error\",\"line\":{line}}"
    (some(name), false) => "\{\"type\":\"error\",\"file\":\"{name}\",\"line\":{line}}"
    (none, true) => "Stopped at line {line}."
    (some(name), true) => "Stopped at line {line} of {name}."
  }
}

// A run with a bad option, or a file that can't be read.
pub fn unusable(reason: Str) -> CommandResult {
  CommandResult { exit_code: 2, stderr: message(reason) }
}

pub fn missing(file: Str) -> CommandResult { unusable("\"{file}\": no such file or folder") }

pub fn late_restart(line: Int, file: Str? = none) -> Text {
  message_at(file, line, "this restart came too late to cut, so use a larger --window")
}

pub fn none_solved(cell: Str) -> Text {
  message("no play was solved, so check that {cell} is the cell that becomes true")
}

fn message_at(file: Str?, line: Int, text: Str) -> Text {
  place = if file is some(name) { "{name}: line {line}" } else { "line {line}" }
  message("{place}: {text}")
}

fn message(text: Str) -> Text { "trim-wandering: {text}\n" }
