// The command: reads a recording line by line, and writes the replay as it goes.
import cli
import io
import system
import ./filter { Filter }
import ./meaning { Meaning }
import ./recording
import ./replay { Entry }
import ./trimmer { Limits, MoveLimit }

// Cuts undone moves and round trips out of a playtest recording, and prints the shorter replay.
data Options {
  file: cli.FileOrDash?,       // the recording, or else standard input
  window: MoveLimit = 10_000,  // cut round trips of up to N moves
  undo_depth: MoveLimit?,      // let the latest N moves be undone (default: the window)
  ignore_cell: List<Text>,     // cells with names like this are decoration
  ignore_piece: List<Text>,    // pieces like this are decoration
  distinct: List<Text>,        // pieces like this aren't interchangeable, and keep their numbers
  text: Bool,                  // print moves and notes for a person to read, and not JSON
}

Options is cli.Cli {
  file as "FILE",
  window as "-w --window N",
  undo_depth as "--undo-depth N",
  ignore_cell as "--ignore-cell PATTERN",
  ignore_piece as "--ignore-piece PATTERN",
  distinct as "--distinct PATTERN"
}

fn Options.limits(self) -> Limits {
  Limits { window: @window, undo_depth: @undo_depth else @window }
}

fn Options.meaning(self) -> Meaning {
  Meaning { ignored_cells: @ignore_cell, ignored_pieces: @ignore_piece, distinct_pieces: @distinct }
}

data BadLine { line: Int, reason: LogLine }

fn trim(options: Options, print: fn([u8]) fails io.Error) {
  meant = options.meaning()
  var filter = Filter(options.limits()), line = 0
  io.reader_or_stdin(options.file?.path()).each_line(bytes => {
    line += 1
    event = recording.read_event(bytes, meant) catch e {
      fail BadLine { line, reason: system.unquoted_line(e.public_message()) }
    }

    entries = filter.follow(line, event else return) catch problem {
      fail BadLine { line, reason: problem.message }
    }

    write_all(entries, options, print)
  })

  write_all(filter.end_level(), options, print)
}

fn write_all(entries: [Entry], options: Options, print: fn([u8]) fails io.Error) {
  for entry in entries { write(entry, options, print) }
}

fn write(entry: Entry, options: Options, print: fn([u8]) fails io.Error) {
  if entry is :restart(line) {
    Log.line(
      "trim-wandering: line {line}: this restart came too late to cut, so use a larger --window"
    )
  }

  print("{if options.text { entry.text() } else { entry.json() }}\n")
}

fn main() -> u8 {
  options = cli.read<Options>("trim-wandering") catch e { return cli.report(e) }
  io.with_stdout(print => trim(options, print)) catch e {
    return match e {
      BadLine(bad) => io.report(1, "trim-wandering: line {bad.line}: {bad.reason}")
      io.Error(reason) => io.report(2, "trim-wandering: {reason}")
    }
  }

  0
}
