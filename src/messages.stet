// What the command says on standard error.
import system

pub const program_name: Literal = "trim-wandering"

pub fn log(message: LogLine) { Log.line("{system.unquoted_line(program_name)}: {message}") }

pub fn log_at(file: Text?, line: Int, message: LogLine) {
  prefix = if file is some(name) { "{name}: " } else { "" }
  log("{system.unquoted_line(prefix)}line {line}: {message}")
}

pub fn warn_of_late_restart(file: Text?, line: Int) {
  log_at(file, line, "this restart came too late to cut, so use a larger --window")
}

pub fn warn_of_none_solved(goal: Text) {
  cell = system.unquoted_line(goal)
  log("no play was solved, so check that {cell} is the cell that becomes true")
}
