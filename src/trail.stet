// An unbroken run of moves, each of which starts where the one before it ended. Only the position
// at its end is stored. The others exist for the proofs, and cost nothing when the program runs.
import ./board { Board, Changes, is_same, leads_to }
import ./detour { Detour }
import ./game { Made }

pub type Move {
  pub readonly line: Int,    // Where it is in the recording.
  pub readonly input: Text,  // What the player did, as JSON.
  pub readonly changes: Changes,
  pub readonly reverse_changes: Changes,
  pub readonly detour: Detour = Detour(),  // What was cut just before it.

  // The positions that the player was in just before and after making it.
  pub readonly from: ProofOnly<Board>,
  pub readonly to: ProofOnly<Board>,
  pub readonly from_fingerprint: u64,
}
  claim @from_fingerprint == @from.fingerprint
  claim leads_to(@from, @changes, @to)
  claim leads_to(@to, @reverse_changes, @from)
  claim @changes.is_empty() == is_same(@from, @to)
  claim every cell, contents in @reverse_changes { contents != @to.at(cell) }

// A move stays the same as more is cut before it.
pub spec fn is_same_move(a: Move, b: Move) -> Bool {
  a.line == b.line and a.input == b.input and identical(a.from, b.from) and identical(a.to, b.to)
}

pub spec fn Move.stands_for(self, made: Made) -> Bool {
  @line == made.line and @input == made.input and made.from.is_on(@from) and made.to.is_on(@to)
}

// The move itself, and those that were cut just before it.
pub spec fn Move.accounted(self) -> Int { 1 + @detour.counts.moves }

pub type Trail {
  pub readonly start: ProofOnly<Board>,
  pub readonly moves: Deque<Move>,
  pub readonly end: Board,
  pub readonly detour: Detour = Detour(),  // What has been cut since the last move.
}
  claim if @moves.size == 0 { is_same(@start, @end) }
  claim if @moves.size > 0 { is_same(@start, @moves[0].from) }
  claim every i in 1..@moves.size { is_same(@moves[i - 1].to, @moves[i].from) }
  claim if @moves.size > 0 { is_same(@moves[@moves.size - 1].to, @end) }

// How many moves are on the trail or in one of its detours.
pub spec fn Trail.accounted(self) -> Int {
  opaque
  @moves.items().sum(move => move.accounted()) + @detour.counts.moves
}

pub fn Trail.new(start: Board) -> Trail {
  claim is_same(result.start, start) and is_same(result.end, start) and result.moves.size == 0
  claim result.accounted() == 0

  Trail { start: proof_only(start), moves: Deque(), end: copy start }
}

// Makes a new move at the end. Every Move comes from here.
pub fn Trail.play(edit self, line: Int, take input: Text, take logged: Changes) {
  claim is_same(@start, old @start) and leads_to(old @end, old logged, @end)
  claim @moves.size == old @moves.size + 1
  claim is_same(@moves[@moves.size - 1].from, old @end)
  claim @moves[@moves.size - 1].line == line and @moves[@moves.size - 1].input == old input
  claim every i in 0..old @moves.size { identical(@moves[i], (old @moves)[i]) }
  claim @accounted() == (old self).accounted() + 1

  spec from = @end
  from_fingerprint = @end.fingerprint
  changes = @end.real_changes(logged)
  reverse_changes = @end.reverse_of(changes)
  @end.apply(changes)
  @moves.push_back(Move {
    line,
    input,
    changes,
    reverse_changes,
    detour: replace(edit @detour, Detour()),
    from: proof_only(from),
    to: proof_only(@end),
    from_fingerprint,
  })
}

// Adds a move that was first made on another trail.
pub fn Trail.push(edit self, take move: Move) {
  proved require is_same(move.from, @end)
  claim is_same(@start, old @start) and is_same(@end, old move.to)
  claim @moves.size == old @moves.size + 1 and is_same_move(@moves[@moves.size - 1], old move)
  claim identical(@moves.items(), (old @moves).items() + [@moves[@moves.size - 1]])
  claim @accounted() == (old self).accounted() + (old move).accounted()

  @end.apply(move.changes)
  move.detour.merge(replace(edit @detour, Detour()))
  @moves.push_back(move)
}

// Drops the newest move, and returns to the position that it was made in.
pub fn Trail.take_back(edit self) {
  require @moves.size > 0
  claim is_same(@start, old @start) and is_same(@end, old @moves[@moves.size - 1].from)
  claim @moves.size == old @moves.size - 1
  claim every i in 0..@moves.size { identical(@moves[i], (old @moves)[i]) }
  claim identical((old @moves).items(), @moves.items() + [old @moves[@moves.size - 1]])
  claim @accounted() == (old self).accounted()

  // It's counted as a bump just when it left every cell as it was.
  spec dropped = old @moves[@moves.size - 1]
  spec bump = if is_same(dropped.from, dropped.to) { 1 } else { 0 }
  claim @detour.counts.bumps == old @detour.counts.bumps + dropped.detour.counts.bumps + bump

  move = @moves.pop_back() else panic("the trail isn't empty")
  @end.apply(move.reverse_changes)
  @detour.merge(Detour.of_move(move.line, move.changes))
  @detour.merge(take move.detour)
}

pub fn Trail.note(edit self, take detour: Detour) {
  claim identical(self, Trail { ..old self, detour: @detour })
  claim @accounted() == (old self).accounted() + old detour.counts.moves

  @detour.merge(detour)
}

// Gives up all the moves that are left, and returns them as part of the trail's last detour.
pub fn Trail.abandon(take self) -> Detour {
  claim result.counts.moves == (old self).accounted()

  while @moves.size > 0 { @take_back() }
  @detour
}

// Removes the oldest move, which can then no longer be taken back.
pub fn Trail.release(edit self) -> Move {
  require @moves.size > 0
  claim is_same(result.from, old @start) and is_same(result.to, @start)
  claim is_same(@end, old @end)
  claim @moves.size == old @moves.size - 1 and identical(result, old @moves[0])
  claim every i in 0..@moves.size { identical(@moves[i], (old @moves)[i + 1]) }
  claim @accounted() + result.accounted() == (old self).accounted()

  move = @moves.pop_front() else panic("the trail isn't empty")
  @start = move.to
  move
}

test "moves leave from either end" {
  var trail = Trail(Board(Map()))
  for line in 1..=3 { trail.play(line, "", Map.of_pairs([("a", "{line}")])) }

  var next = Trail(Board(Map()))
  next.push(trail.release())
  expect next.end.at("a") == "1" and trail.end.at("a") == "3"

  trail.take_back()
  expect trail.end.at("a") == "2"
  trail.take_back()
  expect trail.end.at("a") == "1" and trail.moves.is_empty()
}
