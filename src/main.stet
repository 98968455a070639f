// The command: reads recordings line by line, and writes one's replay as it goes, or else each
// puzzle's best hint at the end.
import cli
import io
import ./filter { Filter }
import ./folding { Folding }
import ./messages { log, log_at, program_name, warn_of_none_solved }
import ./options { Options }
import ./puzzle { Puzzle }
import ./reading { BadLine, is_all_followed, read_round, trim }
import ./recording
import ./replay { Entry }
import ./source { Source }

// Writes one recording's replay as it goes.
fn write_replay(source: Source, options: Options, print: fn([u8]) fails io.Error) {
  claim trim.calls.size <= 1
  claim before trim(_, given, _) { identical(given, options) }
  claim if succeeds { trim returned _ }

  // All that the filter returns is written, once, and nothing after a line that can't be followed.
  claim if succeeds {
    after Filter.follow(_, _, _) returned entries { write_folded(entries) returned _ }
  }

  claim if succeeds { write_folded.calls.size == Filter.follow.calls.size + 1 }
  claim if succeeds {
    last Filter.finish returned entries and last write_folded(entries) returned _
  }

  claim never uses write except [write_all]
  claim never uses write_all except [write_folded]
  claim before write(_, _, _) { is_all_followed() }

  // One folding sees the whole replay. A second could drop the notes that were waiting.
  claim Folding.new.calls.size <= 1
  claim before write_folded(_, used, _, _) { used?.min_moves == options.min_note }

  var notes = options.folding()
  trim(source, options, (entries, _) => {
    invariant notes?.min_moves == options.min_note

    write_folded(entries, edit notes, options, print)
  })
}

fn write_puzzles(puzzles: [Puzzle], options: Options, print: fn([u8]) fails io.Error) {
  claim before write_puzzle(puzzle, _, _) {
    identical(puzzles.get(write_puzzle.calls.size), some(puzzle))
  }

  claim if succeeds {
    write_puzzle.calls.size == puzzles.size and write_puzzle never failed
  }

  for puzzle in puzzles { write_puzzle(puzzle, options, print) }
}

fn write_puzzle(puzzle: Puzzle, options: Options, print: fn([u8]) fails io.Error) {
  claim before write_folded(entries, _, _, _) {
    puzzle.hint is some(hint) and identical(entries, hint.entries)
  }

  claim if succeeds and puzzle.hint is not none {
    write_folded.calls.size == 1 and write_folded returned _
  }

  claim never uses write_all except [write_folded]
  claim before write_folded(_, used, _, _) { used?.min_moves == options.min_note }

  summary = puzzle.summary()
  print("{if options.text { summary.text() } else { summary.json() }}\n")

  // A hint's notes are only folded now, so that they can't change its summary.
  var notes = options.folding()
  if puzzle.hint is some(hint) { write_folded(hint.entries, edit notes, options, print) }
}

// Writes the next entries of a replay, and folds its small notes if --min-note was given.
fn write_folded(
  entries: [Entry],
  edit notes: Folding?,
  options: Options,
  print: fn([u8]) fails io.Error,
) {
  claim notes?.min_moves == (old notes)?.min_moves
  claim before write_all(due, _, _) {
    if old notes is none {
      identical(due, entries)
    } else {
      last Folding.add returned latest and identical(due, latest)
    }
  }

  claim before Folding.add(_, entry) { identical(entries.get(Folding.add.calls.size), some(entry)) }
  claim if succeeds {
    after Folding.add(_, _) returned due { write_all(due) returned _ }
  }

  claim if succeeds {
    write_all never failed
      and if old notes is none {
        write_all.calls.size == 1
      } else {
        write_all.calls.size == entries.size and Folding.add.calls.size == entries.size
      }
  }

  edit active = notes else return write_all(entries, options, print)
  for entry in entries { write_all(active.add(entry), options, print) }
}

fn write_all(entries: [Entry], options: Options, print: fn([u8]) fails io.Error) {
  claim before write(entry, _, _) { identical(entries.get(write.calls.size), some(entry)) }
  claim if succeeds { write.calls.size == entries.size and write never failed }

  for entry in entries { write(entry, options, print) }
}

fn write(entry: Entry, options: Options, print: fn([u8]) fails io.Error) {
  print("{if options.text { entry.text() } else { entry.json() }}\n")
}

fn run(options: Options, print: fn([u8]) fails io.Error) {
  claim before write_replay(source, given, _) {
    options.best is none and identical(source, options.source_at(0)) and identical(given, options)
  }

  // With --best, every file is read before anything is written.
  claim before write_puzzles(puzzles, _, _) {
    last read_round(goal, given) returned round
      and goal == options.best
      and identical(given, options)
      and identical(puzzles, round.puzzles.list)
  }

  claim if succeeds { write_puzzles returned _ or write_replay returned _ }

  // A round gets one warning if it's been read and has no solved play, and otherwise none.
  claim before warn_of_none_solved(goal) { goal == options.best }
  claim if last read_round returned round and not round.puzzles.is_any_solved() {
    warn_of_none_solved.calls.size == 1
  } else {
    warn_of_none_solved never called
  }

  if options.best is some(goal) {
    round = read_round(goal, options)
    if not round.puzzles.is_any_solved() { warn_of_none_solved(goal) }
    write_puzzles(round.puzzles.list, options, print)
  } else {
    write_replay(options.sources()[0], options, print)
  }
}

// Says why the run stopped, and marks its output as incomplete. Returns the exit code.
fn refuse(bad: BadLine, options: Options) -> u8 {
  log_at(bad.file, bad.line, bad.reason)
  io.with_stdout(print => write(:error(bad.file, bad.line), options, print)) catch reason {
    return report_io_error(reason)
  }

  1
}

// Says which read or write failed. Returns the exit code.
fn report_io_error(error: io.Error) -> u8 {
  log("{error}")
  2
}

fn main() -> u8 {
  claim if result == 0 { trim never failed }

  // The output of a refused recording ends by saying so, and a failed write can't pass for that.
  claim if result == 1 {
    last write(entry) returned _
      and entry is :error(file, line)
      and (file is not none or line == recording.read_event.calls.size)
      and any trim failed BadLine(bad) { file == bad.file and line == bad.line }
  }

  options = cli.read<Options>(program_name) catch e { return cli.report(e) }
  io.with_stdout(print => run(options, print)) catch e {
    return match e {
      BadLine(bad) => refuse(bad, options)
      io.Error(reason) => report_io_error(reason)
    }
  }

  0
}
