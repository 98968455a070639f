// Trims one level's moves, in two stages. A move first waits in the history, where an undo can take
// it back, and then in the window, where a round trip can cut it.
//
// The order matters. If round trips were cut first, an undo could land inside one, in a position
// that no kept move leads to.
import ./board { Board, Changes, is_same, leads_to }
import ./detour { Detour }
import ./game { Game, Made, Selection, new_game }
import ./trail { Move, Trail }
import ./window { Window }

pub type MoveLimit = Int where it >= 1

pub data Limits {
  window: MoveLimit,           // The longest round trip that's cut.
  undo_depth: MoveLimit,       // How many of the latest moves can be undone.
  trusts_undos: Bool = false,  // Whether an unclear undo is followed.
}

pub type Trimmer {
  pub readonly limits: Limits,
  pub readonly start: Board,
  pub readonly history: Trail,
  pub readonly window: Window,
  has_restarted: Bool = false,  // If so, an undo with no move to take back is unclear.

  // Whether any move has left each stage since the start or the latest restart.
  pub readonly has_left_history: Bool = false,
  pub readonly has_left_window: Bool = false,

  // All that the player has done, and which of those moves have been given out or are in the
  // window.
  pub readonly game: ProofOnly<Game>,
  pub readonly uncut: ProofOnly<Selection> = proof_only(Selection {}),
}
  claim @game.start.is_on(@start) and @game.now.is_on(@history.end)
  claim @history.moves.size <= @game.attempt_size
  claim @has_left_history == (@history.moves.size < @game.attempt_size)
  claim @has_restarted == @game.has_restarted
  claim are_latest(@history.moves, @game.moves)
  claim @uncut.is_ordered_below(@game.moves.size - @history.moves.size)
  claim are_latest_selected(@window.trail.moves, @game.moves, @uncut.indexes)
  claim is_same(@window.trail.end, @history.start)
  claim @has_left_window or is_same(@window.trail.start, @start)
  claim @window.trail.moves.size <= @limits.window
  claim every method { is_same(@start, old @start) and @limits == old @limits }

spec fn are_latest(held: Deque<Move>, made: [Made]) -> Bool {
  held.size <= made.size
    and every i in 0..held.size { held[i].stands_for(made[made.size - held.size + i]) }
}

spec fn are_latest_selected(held: Deque<Move>, made: [Made], indexes: [Int]) -> Bool {
  held.size <= indexes.size and every i in 0..held.size {
    index = indexes[indexes.size - held.size + i]
    0 <= index < made.size and held[i].stands_for(made[index])
  }
}

// The indexes of the game's moves that have been given out.
pub spec fn Trimmer.given(self) -> [Int] {
  @uncut.indexes[..@uncut.indexes.size - @window.trail.moves.size]
}

// Where the player is now.
pub spec fn Trimmer.played(self) -> Board { @history.end }

// Where someone is who has followed the replay as far as it's been given out.
pub spec fn Trimmer.replayed(self) -> Board { @window.trail.start }

// Where the player would be after an undo.
pub spec fn Trimmer.after_undo(self) -> Board {
  if @history.moves.last() is some(move) { move.from } else { @played() }
}

// How many moves are held, or have been cut and are waiting for their note.
pub spec fn Trimmer.accounted(self) -> Int { @window.trail.accounted() + @history.accounted() }

pub spec fn Trimmer.holds_no_move(self) -> Bool {
  @history.moves.size == 0 and @window.trail.moves.size == 0
}

pub fn Trimmer.new(cells: Changes, limits: Limits) -> Trimmer {
  claim identical(result.game, new_game(cells)) and result.limits == limits
  claim is_same(result.played(), result.start) and is_same(result.replayed(), result.start)
  claim result.accounted() == 0 and result.given().size == 0 and not result.has_left_window

  start = Board(cells)
  Trimmer {
    limits,
    history: Trail(start),
    window: Window(start),
    start,
    game: proof_only(new_game(cells)),
  }
}

// Records a restart that cuts nothing, and is in no note.
pub fn Trimmer.mark_restarted(edit self) {
  @has_restarted = true
  @game = proof_only(Game { ..@game, has_restarted: true })
}

pub fn Trimmer.play(edit self, line: Int, take input: Text, take changes: Changes) {
  claim leads_to((old self).played(), old changes, @played())
  claim is_same(@replayed(), (old self).replayed())
  claim @history.moves.size == old @history.moves.size + 1
  claim is_same(@history.moves[@history.moves.size - 1].from, (old self).played())
  claim @accounted() == (old self).accounted() + 1
  claim identical(@game, (old @game).after_move(line, old input, old changes))
  claim @given() == (old self).given() and @has_left_window == old @has_left_window

  @game = proof_only(@game.after_move(line, input, changes))
  @history.play(line, input, changes)
}

// Takes back the latest move that still stands. At the start of a level, it does nothing.
pub fn Trimmer.undo(edit self, line: Int) {
  proved require not @is_undo_too_deep()
  claim is_same(@played(), (old self).after_undo())
  claim is_same(@replayed(), (old self).replayed())
  claim @accounted() == (old self).accounted()
  claim identical(@game, (old @game).after_undo())
  claim @history.moves.size == max(old @history.moves.size - 1, 0)
  claim @given() == (old self).given() and @has_left_window == old @has_left_window

  if @history.moves.size > 0 { @history.take_back() }
  @game = proof_only(@game.after_undo())
  @history.note(Detour.of_undo(line))
}

// Whether the move that an undo would take back has left the history.
pub fn Trimmer.is_undo_too_deep(self) -> Bool {
  claim result == (@history.moves.size == 0 and @game.attempt_size > 0)

  @history.moves.is_empty() and @has_left_history
}

// Whether games differ in what an undo would do now. One that's too deep to follow doesn't count.
pub fn Trimmer.is_undo_unclear(self) -> Bool {
  spec is_too_deep = @history.moves.size == 0 and @game.attempt_size > 0
  claim result == (@game.is_undo_unclear() and not is_too_deep)

  if @history.moves.last() is some(move) {
    move.reverse_changes.is_empty()
  } else {
    @has_restarted and not @has_left_history
  }
}

// Whether these changes would take the board to the position that an undo gives.
pub fn Trimmer.leads_to_previous(self, logged: Changes) -> Bool {
  claim result == leads_to(@played(), logged, @after_undo())

  changes = @history.end.real_changes(logged)
  if @history.moves.last() is some(move) {
    changes == move.reverse_changes
  } else {
    changes.is_empty()
  }
}

// Whether these changes would take the board to the level's first position.
pub fn Trimmer.leads_to_start(self, logged: Changes) -> Bool {
  claim result == leads_to(@played(), logged, @start)

  var position = copy @history.end
  position.apply(logged)
  position.matches(@start)
}

// Whether these changes would leave the board as it is.
pub fn Trimmer.leads_to_current(self, logged: Changes) -> Bool {
  claim result == leads_to(@played(), logged, @played())

  @history.end.real_changes(logged).is_empty()
}

// Whether the cell holds just `true` in the player's position.
pub fn Trimmer.is_true(self, cell: Str) -> Bool { @history.end.is_true(cell) }

// Drops every move that's held. Returns true if others have already been given out, in which case
// the replay has to restart too.
pub fn Trimmer.restart(edit self, line: Int) -> Bool {
  claim is_same(@played(), old @start) and is_same(@replayed(), old @start)
  claim result or is_same(@replayed(), (old self).replayed())
  claim result == old @has_left_window
  claim @accounted() == (old self).accounted()
  claim identical(@game, (old @game).after_restart())
  claim @given() == (old self).given() and not @has_left_window
  claim @history.moves.size == 0 and @window.trail.moves.size == 0

  must_replay_restart = @has_left_window
  fresh = Trimmer {
    limits: @limits,
    start: copy @start,
    history: Trail(@start),
    window: Window(@start),
    has_restarted: true,
    game: proof_only(@game.after_restart()),
    uncut: proof_only(Selection { indexes: @given() }),
  }

  var detour = replace(edit self, fresh).abandon()

  // Only the part of the attempt that reached the window was searched, so that count would mislead.
  detour.forget_round_trips()
  detour.merge(Detour.of_restart(line))
  @history.note(detour)
  must_replay_restart
}

// Gives out the replay's next move, or none if the rest have to wait. Once the level is over, none
// of them has to.
pub fn Trimmer.next_move(edit self, is_level_over: Bool) -> Move? {
  claim is_same(@played(), (old self).played())

  // A kept move starts from the position that the player made it in, and its changes are all that
  // the replay needs.
  claim if result is some(move) {
    is_same((old self).replayed(), move.from)
      and leads_to((old self).replayed(), move.changes, @replayed())
  }

  claim if result is none { is_same(@replayed(), (old self).replayed()) }

  // The finished replay ends where the player did.
  claim if result is none and is_level_over { is_same(@replayed(), @played()) and @holds_no_move() }
  claim if result is none { @history.moves.size <= @limits.undo_depth }

  // No move is lost or counted twice.
  spec given_out = if result is some(move) { move.accounted() } else { 0 }
  claim @accounted() + given_out == (old self).accounted()

  // It's one of the player's own moves that wasn't undone, and comes after all that were given out.
  claim identical(@game, old @game)
  claim if result is some(move) {
    @given().size == (old self).given().size + 1
      and (old self).given().is_prefix_of(@given())
      and move.stands_for(@game.moves[@given()[@given().size - 1]])
  } else {
    @given() == (old self).given()
  }

  claim @has_left_window == (old @has_left_window or result is not none)

  // No move leaves either stage before it has to.
  claim is_level_over or @history.moves.size >= min(old @history.moves.size, @limits.undo_depth)
  claim @history.moves.size <= old @history.moves.size
  claim if result is not none and not is_level_over { @history.moves.size > @limits.undo_depth }
  claim if result is not none and @history.moves.size > 0 {
    @window.trail.moves.size == @limits.window - 1
  }

  undoable = if is_level_over { 0 } else { @limits.undo_depth }
  while @history.moves.size > undoable {
    if @window.trail.moves.size == @limits.window { return @release() }
    @pass_on()
  }

  if is_level_over and @window.trail.moves.size > 0 { @release() } else { none }
}

// Returns what was cut after the replay's last move.
pub fn Trimmer.last_detour(self) -> Detour {
  proved require @holds_no_move()
  claim result.counts.moves == @accounted()

  var detour = copy @window.trail.detour
  detour.merge(@history.detour)
  detour
}

// Returns all that came after the last move that was given out, as one detour.
fn Trimmer.abandon(take self) -> Detour {
  claim result.counts.moves == (old self).accounted()

  Trimmer { history, window, .. } = take self
  var detour = window.abandon()
  detour.merge(history.abandon())
  detour
}

// Moves the oldest move in the history to the window.
fn Trimmer.pass_on(edit self) {
  proved require @history.moves.size > 0 and @window.trail.moves.size < @limits.window
  claim is_same(@played(), (old self).played()) and is_same(@replayed(), (old self).replayed())
  claim @history.moves.size == old @history.moves.size - 1
  claim @accounted() == (old self).accounted() and identical(@game, old @game)
  claim @given() == (old self).given() and @has_left_window == old @has_left_window

  spec given_count = @given().size
  spec indexes = @uncut.indexes + [@game.moves.size - @history.moves.size]
  @window.add(@history.release())
  @has_left_history = true
  @uncut = proof_only(Selection { indexes: indexes[..given_count + @window.trail.moves.size] })
}

fn Trimmer.release(edit self) -> Move {
  @has_left_window = true
  @window.release()
}
