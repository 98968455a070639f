// The command: reads recordings line by line, and writes one's replay as it goes, or else each
// puzzle's best hint at the end.
import cli
import io
import system
import ./filter { Filter }
import ./folding { Folding }
import ./messages { log, log_at, program_name, warn_of_late_restart, warn_of_none_solved }
import ./options { Options }
import ./puzzle { Puzzle }
import ./recording
import ./replay { Entry }
import ./round { Round }
import ./source { Source }

// Only --best names the file.
data BadLine { file: Text?, line: Int, reason: LogLine }

spec fn is_all_followed() -> Bool {
  recording.read_event never failed and Filter.follow never failed
}

// Trims one recording. As entries come due, `receive` gets them and the latest line's number.
fn trim(source: Source, options: Options, receive: fn([Entry], Int) fails io.Error) {
  // One filter sees the whole recording, with the options that were given. A second filter, or
  // an extra finish, could drop the moves that were being held.
  claim Filter.new.calls.size <= 1 and Filter.finish.calls.size <= 1
  claim before Filter.new(limits, goal) {
    goal == options.best
      and limits.window == options.window
      and limits.undo_depth == (options.undo_depth else options.window)
      and limits.trusts_undos == options.trust_undos
  }

  // Each line is read with all the patterns that were given.
  claim before recording.read_event(_, meant) {
    meant.ignored_cells == options.ignore_cell
      and meant.ignored_pieces == options.ignore_piece
      and meant.distinct_pieces == options.distinct
  }

  // Each event that's read is followed, and all that the filter returns is handed over, once.
  claim if succeeds {
    after recording.read_event(_, _) returned some(event) { Filter.follow(event: event) returned _ }
  }

  claim before Filter.follow(_, line_number, event) {
    line_number == recording.read_event.calls.size
      and last recording.read_event returned some(latest)
      and identical(latest, event)
  }

  claim if succeeds {
    after Filter.follow(_, _, _) returned entries { hand_over(entries) returned _ }
  }

  claim if succeeds { hand_over.calls.size == Filter.follow.calls.size + 1 }
  claim if succeeds {
    last Filter.finish returned entries and last hand_over(entries) returned _
  }

  claim before hand_over(_, line_number, _) { line_number == recording.read_event.calls.size }

  // A line that can't be followed fails the run, and no more of the replay is handed over.
  claim if succeeds { is_all_followed() }
  claim before hand_over(_, _, _) { is_all_followed() }
  claim if fails BadLine(bad) {
    not is_all_followed() and bad.line == recording.read_event.calls.size
  }

  claim if fails BadLine(bad) {
    if options.best is none { bad.file is none } else { bad.file == source.name() }
  }

  meant = options.meaning()
  name = if options.best is none { none } else { some(source.name()) }
  var filter = Filter(options.limits(), options.best), line = 0
  source.open().each_line(bytes => {
    // Each line is parsed whole.
    claim recording.read_event(bytes) called

    line += 1
    event = recording.read_event(bytes, meant) catch e {
      fail BadLine { file: name, line, reason: system.unquoted_line(e.public_message()) }
    }

    entries = filter.follow(line, event else return) catch problem {
      fail BadLine { file: name, line, reason: problem.message }
    }

    if entries.has(:restart(line)) { warn_of_late_restart(name, line) }
    hand_over(entries, line, receive)
  })

  hand_over(filter.finish(), line, receive)
}

// A claim can't name a function parameter, so `trim` calls `receive` through this.
fn hand_over(entries: [Entry], line: Int, receive: fn([Entry], Int) fails io.Error) {
  receive(entries, line)
}

// Writes one recording's replay as it goes.
fn write_replay(source: Source, options: Options, print: fn([u8]) fails io.Error) {
  claim trim.calls.size <= 1
  claim before trim(_, given, _) { identical(given, options) }
  claim if succeeds { trim returned _ }

  // All that the filter returns is written, once, and nothing after a line that can't be followed.
  claim if succeeds {
    after Filter.follow(_, _, _) returned entries { write_folded(entries) returned _ }
  }

  claim if succeeds { write_folded.calls.size == Filter.follow.calls.size + 1 }
  claim if succeeds {
    last Filter.finish returned entries and last write_folded(entries) returned _
  }

  claim never uses write except [write_all]
  claim never uses write_all except [write_folded]
  claim before write(_, _, _) { is_all_followed() }

  // One folding sees the whole replay. A second could drop the notes that were waiting.
  claim Folding.new.calls.size <= 1
  claim before write_folded(_, used, _, _) { used?.min_moves == options.min_note }

  var notes = options.folding()
  trim(source, options, (entries, _) => {
    invariant notes?.min_moves == options.min_note

    write_folded(entries, edit notes, options, print)
  })
}

fn read_round(goal: Text, options: Options) -> Round {
  // Each file is trimmed once, in the order given, with all the options.
  claim before trim(source, given, _) {
    identical(source, options.source_at(trim.calls.size)) and identical(given, options)
  }

  claim if succeeds {
    trim.calls.size == max(options.files.size, 1) and trim never failed
  }

  // One round gets all that the filters return, once.
  claim if succeeds { Round.new.calls.size == 1 and result.goal == goal }
  claim if succeeds {
    after Filter.follow(_, _, _) returned entries { Round.add_all(entries: entries) returned _ }
  }

  claim if succeeds {
    after Filter.finish(_) returned entries { Round.add_all(entries: entries) returned _ }
  }

  claim if succeeds {
    Round.add_all.calls.size == Filter.follow.calls.size + Filter.finish.calls.size
  }

  var round = Round(goal)
  for source in options.sources() {
    name = source.name()
    trim(source, options, (entries, line) => round.add_all(entries, name, line))
  }

  round
}

fn write_puzzles(puzzles: [Puzzle], options: Options, print: fn([u8]) fails io.Error) {
  claim before write_puzzle(puzzle, _, _) {
    identical(puzzles.get(write_puzzle.calls.size), some(puzzle))
  }

  claim if succeeds {
    write_puzzle.calls.size == puzzles.size and write_puzzle never failed
  }

  for puzzle in puzzles { write_puzzle(puzzle, options, print) }
}

fn write_puzzle(puzzle: Puzzle, options: Options, print: fn([u8]) fails io.Error) {
  claim before write_folded(entries, _, _, _) {
    puzzle.hint is some(hint) and identical(entries, hint.entries)
  }

  claim if succeeds and puzzle.hint is not none {
    write_folded.calls.size == 1 and write_folded returned _
  }

  claim never uses write_all except [write_folded]
  claim before write_folded(_, used, _, _) { used?.min_moves == options.min_note }

  summary = puzzle.summary()
  print("{if options.text { summary.text() } else { summary.json() }}\n")

  // A hint's notes are only folded now, so that they can't change its summary.
  var notes = options.folding()
  if puzzle.hint is some(hint) { write_folded(hint.entries, edit notes, options, print) }
}

// Writes the next entries of a replay, and folds its small notes if --min-note was given.
fn write_folded(
  entries: [Entry],
  edit notes: Folding?,
  options: Options,
  print: fn([u8]) fails io.Error,
) {
  claim notes?.min_moves == (old notes)?.min_moves
  claim before write_all(due, _, _) {
    if old notes is none {
      identical(due, entries)
    } else {
      last Folding.add returned latest and identical(due, latest)
    }
  }

  claim before Folding.add(_, entry) { identical(entries.get(Folding.add.calls.size), some(entry)) }
  claim if succeeds {
    after Folding.add(_, _) returned due { write_all(due) returned _ }
  }

  claim if succeeds {
    write_all never failed
      and if old notes is none {
        write_all.calls.size == 1
      } else {
        write_all.calls.size == entries.size and Folding.add.calls.size == entries.size
      }
  }

  edit active = notes else return write_all(entries, options, print)
  for entry in entries { write_all(active.add(entry), options, print) }
}

fn write_all(entries: [Entry], options: Options, print: fn([u8]) fails io.Error) {
  claim before write(entry, _, _) { identical(entries.get(write.calls.size), some(entry)) }
  claim if succeeds { write.calls.size == entries.size and write never failed }

  for entry in entries { write(entry, options, print) }
}

fn write(entry: Entry, options: Options, print: fn([u8]) fails io.Error) {
  print("{if options.text { entry.text() } else { entry.json() }}\n")
}

fn run(options: Options, print: fn([u8]) fails io.Error) {
  claim before write_replay(source, given, _) {
    options.best is none and identical(source, options.source_at(0)) and identical(given, options)
  }

  // With --best, every file is read before anything is written.
  claim before write_puzzles(puzzles, _, _) {
    last read_round(goal, given) returned round
      and goal == options.best
      and identical(given, options)
      and identical(puzzles, round.puzzles.list)
  }

  claim if succeeds { write_puzzles returned _ or write_replay returned _ }

  // A round gets one warning if it's been read and has no solved play, and otherwise none.
  claim before warn_of_none_solved(goal) { goal == options.best }
  claim if last read_round returned round and not round.puzzles.is_any_solved() {
    warn_of_none_solved.calls.size == 1
  } else {
    warn_of_none_solved never called
  }

  if options.best is some(goal) {
    round = read_round(goal, options)
    if not round.puzzles.is_any_solved() { warn_of_none_solved(goal) }
    write_puzzles(round.puzzles.list, options, print)
  } else {
    write_replay(options.sources()[0], options, print)
  }
}

// Says why the run stopped, and marks its output as incomplete. Returns the exit code.
fn refuse(bad: BadLine, options: Options) -> u8 {
  log_at(bad.file, bad.line, bad.reason)
  io.with_stdout(print => write(:error(bad.file, bad.line), options, print)) catch reason {
    return report_io_error(reason)
  }

  1
}

// Says which read or write failed. Returns the exit code.
fn report_io_error(error: io.Error) -> u8 {
  log("{error}")
  2
}

fn main() -> u8 {
  claim if result == 0 { trim never failed }

  // The output of a refused recording ends by saying so, and a failed write can't pass for that.
  claim if result == 1 {
    last write(entry) returned _
      and entry is :error(file, line)
      and (file is not none or line == recording.read_event.calls.size)
      and any trim failed BadLine(bad) { file == bad.file and line == bad.line }
  }

  options = cli.read<Options>(program_name) catch e { return cli.report(e) }
  io.with_stdout(print => run(options, print)) catch e {
    return match e {
      BadLine(bad) => refuse(bad, options)
      io.Error(reason) => report_io_error(reason)
    }
  }

  0
}
