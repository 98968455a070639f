// Reads recordings line by line, and passes their events through the filter.
import io
import system
import ./filter { Filter }
import ./messages { warn_of_late_restart }
import ./options { Options }
import ./recording
import ./replay { Entry }
import ./round { Round }
import ./source { Source }

// A line that's refused. Only --best names the file.
pub data BadLine { file: Text?, line: Int, reason: LogLine }

// Whether no line so far has been refused.
pub spec fn is_all_followed() -> Bool {
  recording.read_event never failed and Filter.follow never failed
}

// Trims one recording. As entries come due, `receive` gets them and the latest line's number.
pub fn trim(source: Source, options: Options, receive: fn([Entry], Int) fails io.Error) {
  // One filter sees the whole recording, with the options that were given. A second filter, or
  // an extra finish, could drop the moves that were being held.
  claim Filter.new.calls.size <= 1 and Filter.finish.calls.size <= 1
  claim before Filter.new(limits, goal) {
    goal == options.best
      and limits.window == options.window
      and limits.undo_depth == (options.undo_depth else options.window)
      and limits.trusts_undos == options.trust_undos
  }

  // Each line is read with all the patterns that were given.
  claim before recording.read_event(_, meant) {
    meant.ignored_cells == options.ignore_cell
      and meant.ignored_pieces == options.ignore_piece
      and meant.distinct_pieces == options.distinct
  }

  // Each event that's read is followed, and all that the filter returns is handed over, once.
  claim if succeeds {
    after recording.read_event(_, _) returned some(event) { Filter.follow(event: event) returned _ }
  }

  claim before Filter.follow(_, line_number, event) {
    line_number == recording.read_event.calls.size
      and last recording.read_event returned some(latest)
      and identical(latest, event)
  }

  claim if succeeds {
    after Filter.follow(_, _, _) returned entries { hand_over(entries) returned _ }
  }

  claim if succeeds { hand_over.calls.size == Filter.follow.calls.size + 1 }
  claim if succeeds {
    last Filter.finish returned entries and last hand_over(entries) returned _
  }

  claim before hand_over(_, line_number, _) { line_number == recording.read_event.calls.size }

  // A line that can't be followed fails the run, and no more of the replay is handed over.
  claim if succeeds { is_all_followed() }
  claim before hand_over(_, _, _) { is_all_followed() }
  claim if fails BadLine(bad) {
    not is_all_followed() and bad.line == recording.read_event.calls.size
  }

  claim if fails BadLine(bad) {
    if options.best is none { bad.file is none } else { bad.file == source.name() }
  }

  meant = options.meaning()
  name = if options.best is none { none } else { some(source.name()) }
  var filter = Filter(options.limits(), options.best), line = 0
  source.open().each_line(bytes => {
    // Each line is parsed whole.
    claim recording.read_event(bytes) called

    line += 1
    event = recording.read_event(bytes, meant) catch e {
      fail BadLine { file: name, line, reason: system.unquoted_line(e.public_message()) }
    }

    entries = filter.follow(line, event else return) catch problem {
      fail BadLine { file: name, line, reason: problem.message }
    }

    if entries.has(:restart(line)) { warn_of_late_restart(name, line) }
    hand_over(entries, line, receive)
  })

  hand_over(filter.finish(), line, receive)
}

// A claim can't name a function parameter, so `trim` calls `receive` through this.
fn hand_over(entries: [Entry], line: Int, receive: fn([Entry], Int) fails io.Error) {
  receive(entries, line)
}

// Trims every recording, and counts each of their levels as a play.
pub fn read_round(goal: Text, options: Options) -> Round {
  // Each file is trimmed once, in the order given, with all the options.
  claim before trim(source, given, _) {
    identical(source, options.source_at(trim.calls.size)) and identical(given, options)
  }

  claim if succeeds {
    trim.calls.size == max(options.files.size, 1) and trim never failed
  }

  // One round gets all that the filters return, once.
  claim if succeeds { Round.new.calls.size == 1 and result.goal == goal }
  claim if succeeds {
    after Filter.follow(_, _, _) returned entries { Round.add_all(entries: entries) returned _ }
  }

  claim if succeeds {
    after Filter.finish(_) returned entries { Round.add_all(entries: entries) returned _ }
  }

  claim if succeeds {
    Round.add_all.calls.size == Filter.follow.calls.size + Filter.finish.calls.size
  }

  var round = Round(goal)
  for source in options.sources() {
    name = source.name()
    trim(source, options, (entries, line) => round.add_all(entries, name, line))
  }

  round
}
