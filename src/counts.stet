// What a detour and its note both record: how much was cut, and where in the recording.
pub type MoveCount = Int where it >= 0

pub data Counts {
  moves: MoveCount = 0,
  bumps: Int = 0,  // How many of the moves changed no cell. It isn't printed.
  round_trips: Int = 0,
  undos: Int = 0,
  restarts: Int = 0,
}

pub fn Counts.plus(self, other: Counts) -> Counts {
  Counts {
    moves: @moves + other.moves,
    bumps: @bumps + other.bumps,
    round_trips: @round_trips + other.round_trips,
    undos: @undos + other.undos,
    restarts: @restarts + other.restarts,
  }
}

pub data Lines { first: Int, last: Int }

// The lines of both, and any between them.
pub fn Lines.span(self, other: Lines) -> Lines {
  Lines { first: min(@first, other.first), last: max(@last, other.last) }
}
