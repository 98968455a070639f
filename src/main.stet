// The command: reads recordings line by line, and writes one's replay as it goes, or else each
// puzzle's best hint at the end.
import cli
import io
import ./filter { Filter }
import ./folding { Folding, folding_for }
import ./messages { log, log_at, program_name, warn_of_none_solved }
import ./options { Options }
import ./output { Format, fold_and_print, print_entry, report_puzzles }
import ./reading { BadLine, is_all_followed, read_round, trim }
import ./recording
import ./source { Source }

// Writes one recording's replay as it goes.
fn stream_replay(source: Source, options: Options, write: fn([u8]) fails io.Error) {
  claim trim.calls.size <= 1
  claim before trim(_, given, _) { identical(given, options) }
  claim if succeeds { trim returned _ }

  // All that the filter returns is written, once, and nothing after a line that can't be followed.
  claim if succeeds {
    after Filter.follow(_, _, _) returned entries { fold_and_print(entries) returned _ }
  }

  claim if succeeds { fold_and_print.calls.size == Filter.follow.calls.size + 1 }
  claim if succeeds {
    last Filter.finish returned entries and last fold_and_print(entries) returned _
  }

  claim never uses print_entry except [output.print_entries]
  claim never uses output.print_entries except [fold_and_print]
  claim before print_entry(_, _, _) { is_all_followed() }

  // One folding sees the whole replay. A second could drop the notes that were waiting.
  claim Folding.new.calls.size <= 1
  claim before fold_and_print(_, used, _, _) { used?.min_moves == options.min_note }

  format = options.format()
  var folding = folding_for(options.min_note)
  trim(source, options, (entries, _) => {
    invariant folding?.min_moves == options.min_note

    fold_and_print(entries, edit folding, format, write)
  })
}

fn run(options: Options, write: fn([u8]) fails io.Error) {
  claim before stream_replay(source, given, _) {
    options.best is none and identical(source, options.source_at(0)) and identical(given, options)
  }

  // With --best, every file is read before anything is written.
  claim before report_puzzles(puzzles, min_note, _, _) {
    last read_round(goal, given) returned round
      and goal == options.best
      and identical(given, options)
      and identical(puzzles, round.puzzles.list)
      and min_note == options.min_note
  }

  claim if succeeds { report_puzzles returned _ or stream_replay returned _ }

  // Without --best, a refused line is the last that was read.
  claim if fails BadLine(bad) {
    bad.file is not none or bad.line == recording.read_event.calls.size
  }

  // A round gets one warning if it's been read and has no solved play, and otherwise none.
  claim before warn_of_none_solved(goal) { goal == options.best }
  claim if last read_round returned round and not round.puzzles.is_any_solved() {
    warn_of_none_solved.calls.size == 1
  } else {
    warn_of_none_solved never called
  }

  if options.best is some(goal) {
    round = read_round(goal, options)
    if not round.puzzles.is_any_solved() { warn_of_none_solved(goal) }
    report_puzzles(round.puzzles.list, options.min_note, options.format(), write)
  } else {
    stream_replay(options.sources()[0], options, write)
  }
}

// Says why the run stopped, and marks its output as incomplete. Returns the exit code.
fn refuse(bad: BadLine, format: Format) -> u8 {
  log_at(bad.file, bad.line, bad.reason)
  io.with_stdout(write => print_entry(:error(bad.file, bad.line), format, write)) catch reason {
    return report_io_error(reason)
  }

  1
}

// Says which read or write failed. Returns the exit code.
fn report_io_error(error: io.Error) -> u8 {
  log("{error}")
  2
}

fn main() -> u8 {
  claim if result == 0 { trim never failed }

  // The output of a refused recording ends by saying so, and a failed write can't pass for that.
  claim if result == 1 {
    last print_entry(entry) returned _
      and entry is :error(file, line)
      and (file is not none or line == recording.read_event.calls.size)
      and any trim failed BadLine(bad) { file == bad.file and line == bad.line }
  }

  options = cli.read<Options>(program_name) catch e { return cli.report(e) }
  io.with_stdout(write => run(options, write)) catch e {
    return match e {
      BadLine(bad) => refuse(bad, options.format())
      io.Error(reason) => report_io_error(reason)
    }
  }

  0
}
