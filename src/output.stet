// Prints replays and puzzles. Each function passes its lines to `write`.
import io
import ./folding { Folding, folding_for }
import ./puzzle { Puzzle }
import ./replay { Entry }
import ./trimmer { MoveLimit }

pub type Format = json | text

// Prints the output of --best.
pub fn report_puzzles(
  puzzles: [Puzzle],
  min_note: MoveLimit?,
  format: Format,
  write: fn([u8]) fails io.Error,
) {
  claim before report_puzzle(puzzle, given, _, _) {
    identical(puzzles.get(report_puzzle.calls.size), some(puzzle)) and given == min_note
  }

  claim if succeeds {
    report_puzzle.calls.size == puzzles.size and report_puzzle never failed
  }

  for puzzle in puzzles { report_puzzle(puzzle, min_note, format, write) }
}

// Prints a puzzle's summary, and then its hint if it has one.
fn report_puzzle(
  puzzle: Puzzle,
  min_note: MoveLimit?,
  format: Format,
  write: fn([u8]) fails io.Error,
) {
  claim before fold_and_print(entries, _, _, _) {
    puzzle.hint is some(hint) and identical(entries, hint.entries)
  }

  claim if succeeds and puzzle.hint is not none {
    fold_and_print.calls.size == 1 and fold_and_print returned _
  }

  claim never uses print_entries except [fold_and_print]
  claim before fold_and_print(_, used, _, _) { used?.min_moves == min_note }

  summary = puzzle.summary()
  match format {
    :json => write("{summary.json()}\n")
    :text => write("{summary.text()}\n")
  }

  // A hint's notes are only folded now, so that they can't change its summary.
  var folding = folding_for(min_note)
  if puzzle.hint is some(hint) { fold_and_print(hint.entries, edit folding, format, write) }
}

// Prints the next entries of a replay, and folds its small notes if --min-note was given.
pub fn fold_and_print(
  entries: [Entry],
  edit folding: Folding?,
  format: Format,
  write: fn([u8]) fails io.Error,
) {
  claim folding?.min_moves == (old folding)?.min_moves
  claim before print_entries(due, _, _) {
    if old folding is none {
      identical(due, entries)
    } else {
      last Folding.add returned latest and identical(due, latest)
    }
  }

  claim before Folding.add(_, entry) { identical(entries.get(Folding.add.calls.size), some(entry)) }
  claim if succeeds {
    after Folding.add(_, _) returned due { print_entries(due) returned _ }
  }

  claim if succeeds {
    print_entries never failed
      and if old folding is none {
        print_entries.calls.size == 1
      } else {
        print_entries.calls.size == entries.size and Folding.add.calls.size == entries.size
      }
  }

  edit active = folding else return print_entries(entries, format, write)
  for entry in entries { print_entries(active.add(entry), format, write) }
}

fn print_entries(entries: [Entry], format: Format, write: fn([u8]) fails io.Error) {
  claim before print_entry(entry, _, _) {
    identical(entries.get(print_entry.calls.size), some(entry))
  }

  claim if succeeds {
    print_entry.calls.size == entries.size and print_entry never failed
  }

  for entry in entries { print_entry(entry, format, write) }
}

pub fn print_entry(entry: Entry, format: Format, write: fn([u8]) fails io.Error) {
  match format {
    :json => write("{entry.json()}\n")
    :text => write("{entry.text()}\n")
  }
}
