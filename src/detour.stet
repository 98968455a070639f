// A summary of everything that was cut between two moves that stand. Neighboring detours merge, so
// a player who circles one spot for an hour leaves one note, which doesn't grow with the hour.
import ./board { Changes }

const busiest_cell_count = 3

pub data Lines { first: Int, last: Int }

pub data Detour {
  lines: Lines? = none,  // The part of the recording that it covers, or none if nothing was cut.
  moves: Int = 0,
  round_trips: Int = 0,
  undos: Int = 0,
  restarts: Int = 0,
  times_changed: Map<Text, Int> = Map(),  // For each cell, how many of the moves changed it.
}

pub fn Detour.of_move(line: Int, changes: Changes) -> Detour {
  times_changed = Map.of_pairs(changes.map((cell, _) => (copy cell, 1)))
  Detour { lines: only(line), moves: 1, times_changed }
}

pub fn Detour.of_undo(line: Int) -> Detour { Detour { lines: only(line), undos: 1 } }

pub fn Detour.of_restart(line: Int) -> Detour { Detour { lines: only(line), restarts: 1 } }

fn only(line: Int) -> Lines { Lines { first: line, last: line } }

pub fn Detour.merge(edit self, take other: Detour) {
  if other.lines is some(more) {
    known = @lines else more
    @lines = Lines { first: min(known.first, more.first), last: max(known.last, more.last) }
  }

  @moves += other.moves
  @round_trips += other.round_trips
  @undos += other.undos
  @restarts += other.restarts

  // Going through the smaller map keeps a long detour cheap to pass from move to move.
  if other.times_changed.size > @times_changed.size {
    swap(edit @times_changed, edit other.times_changed)
  }

  for cell, times in other.times_changed { @times_changed.get_or_insert(cell, 0) += times }
}

// Where the player was wandering: the cells that changed most often, with ties in order of name.
pub fn Detour.busiest_cells(self) -> List<Text> {
  var cells = @times_changed.map((cell, times) => (-times, copy cell))
  cells.sort()
  cells.first_items(busiest_cell_count).map(((_, cell)) => copy cell)
}

test "merged detours cover both, in either order" {
  var detour = Detour.of_undo(9)
  detour.merge(Detour.of_move(4, Map.of_pairs([("d", "1"), ("c", "1")])))
  detour.merge(Detour {})
  detour.merge(Detour.of_move(6, Map.of_pairs([("b", "1"), ("a", "1"), ("d", "2")])))
  expect detour.lines == Lines { first: 4, last: 9 } and detour.moves == 2 and detour.undos == 1
  expect detour.busiest_cells() == ["d", "a", "b"]
}
