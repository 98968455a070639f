// A summary of everything that was cut between two moves that stand. Neighboring detours merge, so
// a player who circles one spot for an hour leaves one note, which doesn't grow with the hour.
import ./board { Changes }
import ./counts { Counts, Lines }
import ./tally { Tally }

const busiest_cell_count = 3

pub type Detour {
  pub readonly lines: Lines? = none,  // The part of the recording that it covers.
  pub readonly counts: Counts = Counts {},
  times_changed: Tally = Tally(),  // For each cell, how many of the moves changed it.
}
  // A detour without lines gets no note, so it mustn't hold a move.
  claim if @lines is none { @counts.moves == 0 }

pub fn Detour.new() -> Detour { Detour {} }

pub fn Detour.of_round_trip() -> Detour { Detour { counts: Counts { round_trips: 1 } } }

pub fn Detour.of_move(line: Int, changes: Changes) -> Detour {
  bumps = if changes.is_empty() { 1 } else { 0 }
  Detour { lines: only(line), counts: Counts { moves: 1, bumps }, times_changed: Tally.of(changes) }
}

pub fn Detour.of_undo(line: Int) -> Detour {
  Detour { lines: only(line), counts: Counts { undos: 1 } }
}

pub fn Detour.of_restart(line: Int) -> Detour {
  Detour { lines: only(line), counts: Counts { restarts: 1 } }
}

fn only(line: Int) -> Lines { Lines { first: line, last: line } }

pub fn Detour.merge(edit self, take other: Detour) {
  claim @counts.moves == old @counts.moves + old other.counts.moves
  claim @counts.bumps == old @counts.bumps + old other.counts.bumps

  if other.lines is some(more) { @lines = (@lines else more).span(more) }
  @counts = @counts.plus(other.counts)
  @times_changed.merge(take other.times_changed)
}

pub fn Detour.forget_round_trips(edit self) { @counts.round_trips = 0 }

// Where the player was wandering.
pub fn Detour.busiest_cells(self) -> List<Text> { @times_changed.busiest(busiest_cell_count) }

test "merged detours cover both, in either order" {
  var detour = Detour.of_undo(9)
  detour.merge(Detour.of_move(4, Map.of_pairs([("d", "1"), ("c", "1")])))
  detour.merge(Detour {})
  detour.merge(Detour.of_move(6, Map.of_pairs([("b", "1"), ("a", "1"), ("d", "2")])))
  expect detour.lines == Lines { first: 4, last: 9 }
    and detour.counts.moves == 2
    and detour.counts.undos == 1
  expect detour.busiest_cells() == ["d", "a", "b"]
}
