// Erases round trips. The window holds the latest moves of the replay, and when a new one returns
// to a position that one of them started from, the whole stretch is cut.
//
// A fingerprint says when it's worth looking for that position. Only comparing the cells decides
// a cut, so two positions with one fingerprint can never cause a wrong one.
import xxh
import ./board { Board, Changes, is_same }
import ./detour { Detour }
import ./trail { Move, Trail }

pub type Window {
  pub readonly trail: Trail,

  // These are all relative to the position that the window began in.
  start_fingerprint: u64 = 0,
  end_fingerprint: u64 = 0,
  visited: Set<u64> = Set(),  // One for each position that a move in the trail starts from.
}

pub fn Window.new(start: Board) -> Window {
  claim is_same(result.trail.start, start) and is_same(result.trail.end, start)
  claim result.trail.moves.size == 0

  Window { trail: Trail(start) }
}

// Adds a move, and cuts the round trip that it completes, if there is one.
pub fn Window.add(edit self, take move: Move) {
  proved require is_same(move.from, @trail.end)
  claim is_same(@trail.start, old @trail.start)
  claim @trail.moves.size <= old @trail.moves.size + 1

  // Whatever is cut, every cell is as the player had it after this move.
  claim is_same(@trail.end, old move.to)

  @visited.add(@end_fingerprint)
  @end_fingerprint ^= fingerprint_change(move)
  @trail.push(move)
  if not @visited.has(@end_fingerprint) { return }

  first = find_round_trip(@trail) else return

  // One move that changes nothing is cut too, but nobody would call it a round trip.
  if @trail.moves.size - first > 1 { @trail.note(Detour { round_trips: 1 }) }

  spec reached = @trail.end
  while @trail.moves.size > first {
    invariant is_same(
      if @trail.moves.size > first { @trail.moves[first].from } else { @trail.end },
      reached,
    )

    @take_back()
  }
}

pub fn Window.release(edit self) -> Move {
  require @trail.moves.size > 0
  claim is_same(result.from, old @trail.start) and is_same(result.to, @trail.start)
  claim is_same(@trail.end, old @trail.end)
  claim @trail.moves.size == old @trail.moves.size - 1

  @visited.swap_remove(@start_fingerprint)
  @start_fingerprint ^= fingerprint_change(@trail.moves[0])
  @trail.release()
}

pub fn Window.abandon(take self) -> Detour { @trail.abandon() }

fn Window.take_back(edit self) {
  @end_fingerprint ^= fingerprint_change(@trail.moves[@trail.moves.size - 1])
  @visited.swap_remove(@end_fingerprint)
  @trail.take_back()
}

// Returns the index of the latest move that starts from the position that the trail ends in.
fn find_round_trip(trail: Trail) -> Size? {
  claim if result is some(first) {
    first < trail.moves.size and is_same(trail.moves[first].from, trail.end)
  }

  // The cells in which the position that's been walked back to differs from the end.
  var differing = Set<Text>()
  for index in reverse 0..trail.moves.size {
    invariant every cell: Text {
      differing.has(cell)
        == (index < trail.moves.size and trail.moves[index].from.at(cell) != trail.end.at(cell))
    }

    compare(edit differing, trail.moves[index].reverse_changes, trail.end)
    if differing.is_empty() { return index }
  }

  none
}

// Updates which cells differ from `goal`, as these changes are made.
fn compare(edit differing: Set<Text>, changes: Changes, goal: Board) {
  claim every cell: Text {
    differing.has(cell)
      == if changes.get(cell) is some(contents) {
        contents != goal.at(cell)
      } else {
        (old differing).has(cell)
      }
  }

  for cell, contents in changes {
    if contents == goal.at(cell) { differing.swap_remove(cell) } else { differing.add(cell) }
  }
}

// A position's fingerprint is the exclusive or of a hash for each cell, so making a move and taking
// it back both flip the same bits.
fn fingerprint_change(move: Move) -> u64 { hash(move.changes) ^ hash(move.reverse_changes) }

fn hash(changes: Changes) -> u64 {
  var bits: u64 = 0
  for cell, contents in changes { bits ^= xxh.xxh64(contents, seed: xxh.xxh64(cell)) }
  bits
}
