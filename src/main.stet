// The command: reads a recording line by line, and writes the replay as it goes.
import cli
import io
import ./filter { Filter, Problem }
import ./recording
import ./replay { Entry }
import ./trimmer { Limits, MoveLimit }

// Cuts undone moves and round trips out of a playtest recording, and prints the shorter replay.
data Options {
  file: cli.FileOrDash?,       // the recording, or else standard input
  window: MoveLimit = 10_000,  // cut round trips of up to N moves
  undo_depth: MoveLimit?,      // let the latest N moves be undone (default: the window)
}

Options is cli.Cli {
  file as "FILE", window as "-w --window N", undo_depth as "--undo-depth N"
}

data BadLine { line: Int, reason: LogLine }

fn trim(options: Options, print: fn([u8]) fails io.Error) {
  limits = Limits { window: options.window, undo_depth: options.undo_depth else options.window }
  var filter = Filter(limits), line = 0
  io.reader_or_stdin(options.file?.path()).each_line(bytes => {
    line += 1
    event = recording.read_event(bytes) catch e { fail BadLine { line, reason: e.text() } }
    filter.follow(line, event else return, entry => write(entry, print)) catch Problem(problem) {
      fail BadLine { line, reason: problem.message }
    }
  })

  filter.end_level(entry => write(entry, print))
}

fn write(entry: Entry, print: fn([u8]) fails io.Error) {
  if entry is :restart(line) {
    Log.line(
      "trim-wandering: line {line}: this restart came too late to cut, so use a larger --window"
    )
  }

  print("{entry.json()}\n")
}

fn main() -> u8 {
  options = cli.read<Options>("trim-wandering") catch e { return cli.report(e) }
  io.with_stdout(print => trim(options, print)) catch e {
    return match e {
      BadLine(bad) => io.report(1, "trim-wandering: line {bad.line}: {bad.reason}")
      io.Error(reason) => io.report(2, "trim-wandering: {reason}")
    }
  }

  0
}
