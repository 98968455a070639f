// The command: reads a recording line by line, and writes the replay as it goes.
import cli
import io
import system
import ./filter { Filter }
import ./meaning { Meaning }
import ./recording
import ./replay { Entry }
import ./trimmer { Limits, MoveLimit }

// Cuts undone moves and round trips out of a playtest recording, and prints the shorter replay.
data Options {
  file: cli.FileOrDash?,       // the recording, or else standard input
  window: MoveLimit = 10_000,  // cut round trips of up to N moves
  undo_depth: MoveLimit?,      // let the latest N moves be undone (default: the window)
  trust_undos: Bool,           // follow an undo without cells even if it's unclear
  ignore_cell: List<Text>,     // cells with names like this are decoration
  ignore_piece: List<Text>,    // pieces like this are decoration
  distinct: List<Text>,        // pieces like this aren't interchangeable, and keep their numbers
  text: Bool,                  // print moves and notes for a person to read, and not JSON
}

Options is cli.Cli {
  file as "FILE",
  window as "-w --window N",
  undo_depth as "--undo-depth N",
  ignore_cell as "--ignore-cell PATTERN",
  ignore_piece as "--ignore-piece PATTERN",
  distinct as "--distinct PATTERN"
}

fn Options.limits(self) -> Limits {
  Limits { window: @window, undo_depth: @undo_depth else @window, trusts_undos: @trust_undos }
}

fn Options.meaning(self) -> Meaning {
  Meaning { ignored_cells: @ignore_cell, ignored_pieces: @ignore_piece, distinct_pieces: @distinct }
}

data BadLine { line: Int, reason: LogLine }

spec fn is_all_followed() -> Bool {
  recording.read_event never failed and Filter.follow never failed
}

// Trims one recording. As entries come due, `receive` gets them and the latest line's number.
fn trim(file: cli.FileOrDash?, options: Options, receive: fn([Entry], Int) fails io.Error) {
  // One filter sees the whole recording, with the limits that were asked for. A second filter, or
  // an extra finish, could drop the moves that were being held.
  claim Filter.new.calls.size <= 1 and Filter.finish.calls.size <= 1
  claim before Filter.new(limits) {
    limits.window == options.window
      and limits.undo_depth == (options.undo_depth else options.window)
      and limits.trusts_undos == options.trust_undos
  }

  // Each line is read with all the patterns that were given.
  claim before recording.read_event(_, meant) {
    meant.ignored_cells == options.ignore_cell
      and meant.ignored_pieces == options.ignore_piece
      and meant.distinct_pieces == options.distinct
  }

  // Each event that's read is followed, and all that the filter returns is handed over, once.
  claim if succeeds {
    after recording.read_event(_, _) returned some(event) { Filter.follow(event: event) returned _ }
  }

  claim before Filter.follow(_, line_number, event) {
    line_number == recording.read_event.calls.size
      and last recording.read_event returned some(latest)
      and identical(latest, event)
  }

  claim if succeeds {
    after Filter.follow(_, _, _) returned entries { hand_over(entries) returned _ }
  }

  claim if succeeds { hand_over.calls.size == Filter.follow.calls.size + 1 }
  claim if succeeds {
    last Filter.finish returned entries and last hand_over(entries) returned _
  }

  claim before hand_over(_, line_number, _) { line_number == recording.read_event.calls.size }

  // A line that can't be followed fails the run, and no more of the replay is handed over.
  claim if succeeds { is_all_followed() }
  claim before hand_over(_, _, _) { is_all_followed() }
  claim if fails BadLine(bad) {
    not is_all_followed() and bad.line == recording.read_event.calls.size
  }

  meant = options.meaning()
  var filter = Filter(options.limits()), line = 0
  io.reader_or_stdin(file?.path()).each_line(bytes => {
    // Each line is parsed whole.
    claim recording.read_event(bytes) called

    line += 1
    event = recording.read_event(bytes, meant) catch e {
      fail BadLine { line, reason: system.unquoted_line(e.public_message()) }
    }

    entries = filter.follow(line, event else return) catch problem {
      fail BadLine { line, reason: problem.message }
    }

    hand_over(entries, line, receive)
  })

  hand_over(filter.finish(), line, receive)
}

fn hand_over(entries: [Entry], line: Int, receive: fn([Entry], Int) fails io.Error) {
  if entries.has(:restart(line)) {
    Log.line(
      "trim-wandering: line {line}: this restart came too late to cut, so use a larger --window"
    )
  }

  receive(entries, line)
}

// Writes one recording's replay as it goes.
fn write_replay(file: cli.FileOrDash?, options: Options, print: fn([u8]) fails io.Error) {
  claim trim.calls.size <= 1
  claim before trim(_, given, _) { identical(given, options) }
  claim if succeeds { trim returned _ }

  // All that the filter returns is written, once, and nothing after a line that can't be followed.
  claim if succeeds {
    after Filter.follow(_, _, _) returned entries { write_all(entries) returned _ }
  }

  claim if succeeds { write_all.calls.size == Filter.follow.calls.size + 1 }
  claim if succeeds {
    last Filter.finish returned entries and last write_all(entries) returned _
  }

  claim never uses write except [write_all]
  claim before write(_, _, _) { is_all_followed() }

  trim(file, options, (entries, _) => write_all(entries, options, print))
}

fn write_all(entries: [Entry], options: Options, print: fn([u8]) fails io.Error) {
  claim before write(entry, _, _) { identical(entries.get(write.calls.size), some(entry)) }
  claim if succeeds { write.calls.size == entries.size and write never failed }

  for entry in entries { write(entry, options, print) }
}

fn write(entry: Entry, options: Options, print: fn([u8]) fails io.Error) {
  print("{if options.text { entry.text() } else { entry.json() }}\n")
}

// Says why the run stopped, and marks its output as incomplete. Returns the exit code.
fn refuse(bad: BadLine, options: Options) -> u8 {
  Log.line("trim-wandering: line {bad.line}: {bad.reason}")
  io.with_stdout(print => write(:error(bad.line), options, print)) catch reason {
    return io.report(2, "trim-wandering: {reason}")
  }

  1
}

fn main() -> u8 {
  claim if result == 0 { trim never failed }

  // The output of a refused recording ends by saying so, and a failed write can't pass for that.
  claim if result == 1 {
    last write(entry) returned _
      and entry is :error(line)
      and line == recording.read_event.calls.size
  }

  options = cli.read<Options>("trim-wandering") catch e { return cli.report(e) }
  io.with_stdout(print => write_replay(options.file, options, print)) catch e {
    return match e {
      BadLine(bad) => refuse(bad, options)
      io.Error(reason) => io.report(2, "trim-wandering: {reason}")
    }
  }

  0
}
