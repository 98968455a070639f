import ./counts { Counts, Lines }

fn fold_all(entries: [Entry], min_moves: MoveLimit) -> List<Entry> {
  var folding = Folding(min_moves), written = List<Entry>()
  for entry in entries { written.append(folding.add(entry)) }
  written
}

fn move() -> Entry { :move(1, "1", Map()) }

// Notes with a different `after` differ in their lines and cells too.
fn note_at(after: Int, moves: Int) -> Note {
  Note {
    after,
    lines: Lines { first: 10 * after, last: 10 * after + 5 },
    counts: Counts { moves, round_trips: 1, undos: 20, restarts: 300 },
    around: ["cell {after}"],
  }
}

test "small notes stay small together, and fold into a note of exactly the minimum" {
  [a, b, c] = [note_at(1, moves: 2), note_at(2, moves: 2), note_at(3, moves: 3)]
  total = Note {
    ..c,
    lines: Lines { first: 10, last: 35 },
    counts: Counts { moves: 7, round_trips: 3, undos: 60, restarts: 900 },
  }

  expect fold_all([:restart(15), :note(a), move(), :note(b), move(), :note(c), move()], 3)
    == [:restart(15), move(), move(), :note(total), move()]
}

test "small notes that no larger one follows close their own level" {
  [a, b, c] = [note_at(0, moves: 9), note_at(1, moves: 0), note_at(2, moves: each(0, 2))]
  rest = Note {
    ..c,
    after: 3,
    lines: Lines { first: 10, last: 25 },
    counts: Counts { moves: c.counts.moves, round_trips: 2, undos: 40, restarts: 600 },
  }

  later: List<Entry> = [:end(12 + c.counts.moves, 3), :start("2", Map()), :note(a), :end(9, 0)]
  expect fold_all([:note(a), move(), :note(b), move(), :note(c), move()] + later, 3)
    == [:note(a), move(), move(), move(), :note(rest)] + later
}

test "a lone small note after the last kept move stays as it is" {
  entries: List<Entry> = [move(), :note(note_at(1, moves: 1)), :end(2, 1)]
  expect fold_all(entries, 3) == entries
}
