// Erases round trips. The window holds the latest moves of the replay, and when a new one returns
// to a position that one of them started from, the whole stretch is cut.
//
// A fingerprint says when it's worth looking for that position. Only comparing the cells decides
// a cut, so two positions with one fingerprint can never cause a wrong one.
import ./board { Board, Changes, is_same, same_fingerprint }
import ./detour { Detour }
import ./trail { Move, Trail, is_same_move }

pub type Window {
  pub readonly trail: Trail,

  // How many of the moves start from each fingerprint. With a mere set, cutting one of two
  // positions that share a fingerprint would hide the other.
  visited: Map<u64, Int> = Map(),
}
  // No round trip is left in the window.
  claim starts_differ(@trail.moves) and none_starts_from(@trail.moves, @trail.end)
  claim counts_visits(@visited, @trail)

pub spec fn starts_differ(moves: Deque<Move>) -> Bool {
  opaque
  every later in 0..moves.size {
    every i in 0..later { not is_same(moves[i].from, moves[later].from) }
  }
}

pub spec fn none_starts_from(moves: Deque<Move>, position: Board) -> Bool {
  every i in 0..moves.size { not is_same(moves[i].from, position) }
}

proof fn cut_leaves_no_round_trip(uncut: Deque<Move>, left: Deque<Move>, end: Board) {
  require starts_differ(uncut), left.size < uncut.size, is_same(end, uncut[left.size].from)
  require every i in 0..left.size { identical(left[i], uncut[i]) }
  claim starts_differ(left) and none_starts_from(left, end)
}

spec fn counts_visits(visited: Map<u64, Int>, trail: Trail) -> Bool {
  every key: u64 {
    visited.get(key) != 0
      and (visited.get(key) else 0)
        == trail.moves.items().count(move => move.from_fingerprint == key)
  }
}

pub fn Window.new(start: Board) -> Window {
  claim is_same(result.trail.start, start) and is_same(result.trail.end, start)
  claim result.trail.moves.size == 0 and result.trail.accounted() == 0

  Window { trail: Trail(start) }
}

// Adds a move, and cuts the round trip that it completes, if there is one.
pub fn Window.add(edit self, take move: Move) {
  proved require is_same(move.from, @trail.end)
  claim is_same(@trail.start, old @trail.start)
  claim @trail.moves.size <= old @trail.moves.size + 1
  claim @trail.accounted() == (old @trail).accounted() + (old move).accounted()

  // Whatever is cut, every cell is as the player had it after this move.
  claim is_same(@trail.end, old move.to)

  // Only the latest moves are cut, and only if the first of them began where this one ends.
  spec uncut = (old @trail.moves).items() + [old move]
  claim every i in 0..@trail.moves.size { is_same_move(@trail.moves[i], uncut[i]) }
  claim if uncut.get(@trail.moves.size) is some(first_cut) { is_same(first_cut.from, old move.to) }

  @visited.get_or_insert(move.from_fingerprint, 0) += 1
  @trail.push(move)
  prove starts_differ(@trail.moves)
  first = find_round_trip(@trail, @visited) else return

  // One move that changes nothing is cut too, but nobody would call it a round trip.
  if @trail.moves.size - first > 1 { @trail.note(Detour.of_round_trip()) }

  spec before = @trail.moves
  cut(edit @trail, edit @visited, first)
  proof cut_leaves_no_round_trip(before, @trail.moves, @trail.end)
}

// Takes back the move at `first`, and all that follow it.
fn cut(edit trail: Trail, edit visited: Map<u64, Int>, first: Size) {
  proved require first < trail.moves.size and counts_visits(visited, trail)
  claim is_same(trail.start, old trail.start) and is_same(trail.end, old trail.moves[first].from)
  claim trail.moves.size == first and counts_visits(visited, trail)
  claim every i in 0..first { identical(trail.moves[i], (old trail.moves)[i]) }
  claim trail.accounted() == (old trail).accounted()

  while trail.moves.size > first {
    invariant first <= trail.moves.size <= old trail.moves.size and counts_visits(visited, trail)
    invariant every i in 0..trail.moves.size { identical(trail.moves[i], (old trail.moves)[i]) }

    forget(edit visited, trail.moves[trail.moves.size - 1].from_fingerprint)
    trail.take_back()
  }
}

pub fn Window.release(edit self) -> Move {
  require @trail.moves.size > 0
  claim is_same(result.from, old @trail.start) and is_same(result.to, @trail.start)
  claim is_same(@trail.end, old @trail.end)
  claim @trail.moves.size == old @trail.moves.size - 1
  claim @trail.accounted() + result.accounted() == (old @trail).accounted()

  forget(edit @visited, @trail.moves[0].from_fingerprint)
  @trail.release()
}

pub fn Window.abandon(take self) -> Detour {
  claim result.counts.moves == (old @trail).accounted()

  @trail.abandon()
}

fn forget(edit visited: Map<u64, Int>, fingerprint: u64) {
  count = visited.swap_remove(fingerprint) else panic("each move in the window is counted")
  if count > 1 { visited[fingerprint] = count - 1 }
}

// Returns the index of the latest move that starts from the position that the trail ends in.
fn find_round_trip(trail: Trail, visited: Map<u64, Int>) -> Size? {
  proved require counts_visits(visited, trail)
  claim if result is some(first) {
    first < trail.moves.size and is_same(trail.moves[first].from, trail.end)
  }

  claim if result is none { none_starts_from(trail.moves, trail.end) }

  prove every move in trail.moves {
    if is_same(move.from, trail.end) { move.from_fingerprint == trail.end.fingerprint }
  } by {
    same_fingerprint(move.from, trail.end)
  }

  if not visited.has(trail.end.fingerprint) { return none }

  // The cells in which the position that's been walked back to differs from the end.
  var differing = Set<Text>()
  for index in reverse 0..trail.moves.size {
    invariant every cell: Text {
      differing.has(cell)
        == (index < trail.moves.size and trail.moves[index].from.at(cell) != trail.end.at(cell))
    }

    compare(edit differing, trail.moves[index].reverse_changes, trail.end)
    if differing.is_empty() { return index }
    spec witness = differing.keys()[0]
    prove trail.moves[index].from.at(witness) != trail.end.at(witness)
  }

  none
}

// Updates which cells differ from `goal`, as these changes are made.
fn compare(edit differing: Set<Text>, changes: Changes, goal: Board) {
  claim every cell: Text {
    differing.has(cell)
      == if changes.get(cell) is some(contents) {
        contents != goal.at(cell)
      } else {
        (old differing).has(cell)
      }
  }

  for cell, contents in changes {
    if contents == goal.at(cell) { differing.swap_remove(cell) } else { differing.add(cell) }
  }
}
