// What moves, undos and restarts mean, for the claims to use. A Game forgets nothing, and shares no
// code with the program. None of this is built into it.
import ./board { Board, Changes, empty }

pub spec type Position = blank | changed(Position, Changes)

pub spec fn Position.at(self, cell: Str) -> Str {
  match self {
    :blank => empty
    :changed(earlier, changes) => changes.get(cell) else earlier.at(cell)
  }
}

pub spec fn Position.is_on(self, board: Board) -> Bool {
  every cell: Text { @at(cell) == board.at(cell) }
}

pub spec data Made { line: Int, input: Text, from: Position, to: Position }

// One level, as far as it's been played.
pub spec data Game {
  start: Position = :blank,
  now: Position = :blank,
  moves: List<Made> = [],  // Those that haven't been undone, from every attempt.
  move_count: Int = 0,     // This includes the undone ones.
  attempt_size: Int = 0,   // How many of `moves` came since the start or the latest restart.
  greatest_size: Int = 0,  // The most that there have been in this attempt.
  has_restarted: Bool = false,
} where 0 <= attempt_size <= moves.size

pub spec fn new_game(cells: Changes) -> Game {
  start = Position.changed(:blank, cells)
  Game { start, now: start }
}

pub spec fn Game.after_move(self, line: Int, input: Text, changes: Changes) -> Game {
  to = Position.changed(@now, changes)
  Game {
    ..self,
    now: to,
    moves: @moves + [Made { line, input, from: @now, to }],
    move_count: @move_count + 1,
    attempt_size: @attempt_size + 1,
    greatest_size: max(@greatest_size, @attempt_size + 1),
  }
}

pub spec fn Game.after_undo(self) -> Game {
  if @attempt_size == 0 { return self }

  last = @moves.size - 1
  Game { ..self, now: @moves[last].from, moves: @moves[..last], attempt_size: @attempt_size - 1 }
}

pub spec fn Game.after_restart(self) -> Game {
  Game { ..self, now: @start, attempt_size: 0, greatest_size: 0, has_restarted: true }
}

// Whether the goal's cell holds just `true`.
pub spec fn Game.is_solved(self, goal: Str) -> Bool { @now.at(goal) == "true" }

// Whether an undo would mean something else in a game whose undo skips bumps, or takes back a
// restart.
pub spec fn Game.is_undo_unclear(self) -> Bool {
  if @attempt_size == 0 { return @has_restarted }

  latest = @moves[@moves.size - 1]
  every cell: Text { latest.from.at(cell) == latest.to.at(cell) }
}

// Some of a game's moves, by their indexes.
pub spec data Selection { indexes: List<Int> = [] }

// Whether it takes from the first `count` moves, in order, and takes none twice.
pub spec fn Selection.is_ordered_below(self, count: Int) -> Bool {
  (every index in @indexes { 0 <= index < count })
    and every i in 1..@indexes.size { @indexes[i - 1] < @indexes[i] }
}
