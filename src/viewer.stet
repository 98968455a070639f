// What it means for a replay to be true to a game, as someone who watches its entries would judge.
// Only claims use this.
import ./game { Game, Made, Position, Selection, new_game }
import ./replay { Entry }

// Whether the entries are one level's whole replay, and keep rules 1, 2 and 5 of NOTES.md.
pub spec fn is_replay_of(entries: [Entry], game: Game) -> Bool {
  opaque
  shown = watch(entries)
  entries.last() is :end(played, kept)
    and is_unfinished(entries[..entries.size - 1])
    and looks_same(shown.start, game.start)
    and looks_same(shown.now, game.now)
    and are_among(shown.moves, game.moves)
    and played == game.move_count
    and kept == shown.moves.size
    and kept + noted_moves(entries) == played
}

// Whether the entries are a finished replay that ends solved.
pub spec fn is_solution(entries: [Entry], goal: Text) -> Bool {
  entries.last() is :end(_, _) and watch(entries).is_solved(goal)
}

// The game that these entries play out.
pub spec fn watch(entries: [Entry]) -> Game {
  last = entries.last() else return Game {}
  earlier = watch(entries[..entries.size - 1])
  match last {
    :start(_, cells) => new_game(cells)
    :move(line, input, cells) => earlier.after_move(line, input, cells)
    :restart(_) => earlier.after_restart()
    :note(_) | :end(_, _) | :error(_, _) => earlier
  }
}

pub spec fn noted_moves(entries: [Entry]) -> Int {
  entries.sum(entry => if entry is :note(note) { note.counts.moves } else { 0 })
}

// Whether the entries begin one level, and don't end it.
pub spec fn is_unfinished(entries: [Entry]) -> Bool {
  entries.first() is :start(_, _)
    and every i in 1..entries.size { entries[i] is not (:start(_, _) | :end(_, _) | :error(_, _)) }
}

// Whether the moves shown are some of those that were made, in the same order.
pub spec fn are_among(shown: [Made], made: [Made]) -> Bool {
  any kept: Selection {
    kept.is_ordered_below(made.size) and are_at(shown, made, kept.indexes)
  }
}

pub spec fn are_at(shown: [Made], made: [Made], indexes: [Int]) -> Bool {
  shown.size == indexes.size and every i in 0..shown.size {
    0 <= indexes[i] < made.size and repeats(shown[i], made[indexes[i]])
  }
}

pub spec fn repeats(shown: Made, made: Made) -> Bool {
  shown.line == made.line
    and shown.input == made.input
    and looks_same(shown.from, made.from)
    and looks_same(shown.to, made.to)
}

pub spec fn looks_same(a: Position, b: Position) -> Bool {
  every cell: Text { a.at(cell) == b.at(cell) }
}
