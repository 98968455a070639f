// Folds each small note of a replay into the next note that isn't small, as the replay is written.
import ./replay { Entry, Note }
import ./trimmer { MoveLimit }
import ./viewer { noted_moves }

pub type Folding {
  pub readonly min_moves: MoveLimit,   // A note with fewer moves is small.
  pub readonly waiting: Note? = none,  // The small notes since the last one that was returned.

  // All the entries that have gone in, and all that have come out.
  pub readonly added: ProofOnly<List<Entry>> = proof_only([]),
  returned: ProofOnly<List<Entry>> = proof_only([]),
}
  claim identical(without_notes(@returned), without_notes(@added))

  // A small note only comes out as its level ends, so it never interrupts the kept moves.
  claim every i, entry in @returned {
    if entry is :note(note) and note.counts.moves < @min_moves {
      @returned.get(i + 1) is :end(_, _)
    }
  }

  // No cut move is lost, counted twice or carried into the next level.
  claim noted_moves(@returned) + (@waiting?.counts.moves else 0) == noted_moves(@added)
  claim if @added.last() is :end(_, _) { @waiting is none }
  claim every method { @min_moves == old @min_moves }

spec fn without_notes(entries: [Entry]) -> [Entry] {
  entries.filter(entry => entry is not :note(_))
}

pub fn Folding.new(min_moves: MoveLimit) -> Folding { Folding { min_moves } }

// A new folding for one replay, or none without --min-note.
pub fn folding_for(min_note: MoveLimit?) -> Folding? {
  claim result?.min_moves == min_note
  claim if result is some(fresh) { fresh.added.is_empty() and fresh.waiting is none }

  Folding(try min_note)
}

// Takes the replay's next entry, and returns those to write in its place.
pub fn Folding.add(edit self, take entry: Entry) -> List<Entry> {
  claim identical(@added, old @added + [old entry])
  claim identical(@returned, old @returned + result)
  claim match old entry {
    :note(note) => if note.counts.moves < @min_moves {
      result.is_empty() and @waiting == folded(old @waiting, note)
    } else {
      result == [Entry.note(folded(old @waiting, note))] and @waiting is none
    }
    :end(_, kept) if old @waiting is some(rest) => {
      result == [Entry.note(Note { ..rest, after: kept }), old entry]
    }
    else => identical(result, [old entry]) and @waiting == old @waiting
  }

  @added = proof_only(@added + [entry])
  var due = List<Entry>()
  match entry {
    :note(note) => {
      total = folded(@waiting.take(), note)
      if note.counts.moves < @min_moves { @waiting = total } else { due.push(:note(total)) }
    }
    :end(_, kept) => {
      // No larger note is coming, but these moves still have to be counted in their own level.
      if @waiting.take() is some(rest) { due.push(:note(Note { ..rest, after: kept })) }
      due.push(entry)
    }
    :start(_, _) | :move(_, _, _) | :restart(_) | :error(_, _) => due.push(entry)
  }

  @returned = proof_only(@returned + due)
  due
}

// The note, with any earlier one folded into it.
fn folded(earlier: Note?, note: Note) -> Note {
  small = earlier else return note
  Note { ..note, lines: small.lines.span(note.lines), counts: small.counts.plus(note.counts) }
}
