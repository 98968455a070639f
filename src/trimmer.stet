// Trims one level's moves, in two stages. A move first waits in the history, where an undo can take
// it back, and then in the window, where a round trip can cut it.
//
// The order matters. If round trips were cut first, an undo could land inside one, in a position
// that no kept move leads to.
import ./board { Board, Changes, is_same, leads_to }
import ./detour { Detour }
import ./trail { Move, Trail }
import ./window { Window }

pub type MoveLimit = Int where it >= 1

pub data Limits {
  window: MoveLimit,      // The longest round trip that's cut.
  undo_depth: MoveLimit,  // How many of the latest moves can be undone.
}

pub data UndoTooDeep {}

pub type Trimmer {
  pub readonly limits: Limits,
  pub readonly start: Board,
  pub readonly history: Trail,
  pub readonly window: Window,

  // Whether any move has left each stage since the start or the latest restart.
  pub readonly has_left_history: Bool = false,
  pub readonly has_left_window: Bool = false,
}
  claim is_same(@window.trail.end, @history.start)
  claim @has_left_window or is_same(@window.trail.start, @start)
  claim @window.trail.moves.size <= @limits.window
  claim every method { is_same(@start, old @start) and @limits == old @limits }

// Where the player is now.
pub spec fn Trimmer.played(self) -> Board { @history.end }

// Where someone is who has followed the replay as far as it's been given out.
pub spec fn Trimmer.replayed(self) -> Board { @window.trail.start }

// Where the player would be after an undo.
pub spec fn Trimmer.after_undo(self) -> Board {
  if @history.moves.last() is some(move) { move.from } else { @played() }
}

// How many moves are held, or have been cut and are waiting for their note.
pub spec fn Trimmer.accounted(self) -> Int { @window.trail.accounted() + @history.accounted() }

pub fn Trimmer.new(take start: Board, limits: Limits) -> Trimmer {
  claim is_same(result.played(), old start) and is_same(result.replayed(), old start)
  claim is_same(result.start, old start) and result.limits == limits
  claim result.accounted() == 0

  Trimmer { limits, history: Trail(start), window: Window(start), start }
}

pub fn Trimmer.play(edit self, line: Int, take input: Text, take changes: Changes) {
  claim leads_to((old self).played(), old changes, @played())
  claim is_same(@replayed(), (old self).replayed())
  claim @history.moves.size == old @history.moves.size + 1
  claim is_same(@history.moves[@history.moves.size - 1].from, (old self).played())
  claim @accounted() == (old self).accounted() + 1

  @history.play(line, input, changes)
}

// Takes back the latest move that still stands. At the start of a level, it does nothing.
pub fn Trimmer.undo(edit self, line: Int) {
  claim fails == (old @history.moves.size == 0 and old @has_left_history)
  claim is_same(@played(), (old self).after_undo())
  claim is_same(@replayed(), (old self).replayed())
  claim @accounted() == (old self).accounted()

  if @history.moves.size > 0 {
    @history.take_back()
  } else if @has_left_history {
    fail UndoTooDeep {}
  }

  @history.note(Detour.of_undo(line))
}

// Whether `logged` is what an undo would do to the board now.
pub fn Trimmer.is_undo(self, logged: Changes) -> Bool {
  claim result == leads_to(@played(), logged, @after_undo())

  changes = @history.end.real_changes(logged)
  if @history.moves.last() is some(move) {
    changes == move.reverse_changes
  } else {
    changes.is_empty()
  }
}

// Whether `logged` is what a restart would do to the board now.
pub fn Trimmer.is_restart(self, logged: Changes) -> Bool {
  claim result == leads_to(@played(), logged, @start)

  var position = copy @history.end
  position.apply(logged)
  position.matches(@start)
}

// Drops every move that's held. Returns true if others have already been given out, in which case
// the replay has to restart too.
pub fn Trimmer.restart(edit self, line: Int) -> Bool {
  claim is_same(@played(), old @start) and is_same(@replayed(), old @start)
  claim result or is_same(@replayed(), (old self).replayed())
  claim result == old @has_left_window
  claim @accounted() == (old self).accounted()

  must_replay_restart = @has_left_window
  fresh = Trimmer(copy @start, @limits)
  var detour = replace(edit self, fresh).abandon()

  // Only the part of the attempt that reached the window was searched, so that count would mislead.
  detour.round_trips = 0
  detour.merge(Detour.of_restart(line))
  @history.note(detour)
  must_replay_restart
}

// Gives out the replay's next move, or none if the rest have to wait. Once the level is over, none
// of them has to.
pub fn Trimmer.next_move(edit self, is_level_over: Bool) -> Move? {
  claim is_same(@played(), (old self).played())

  // A kept move starts from the position that the player made it in, and its changes are all that
  // the replay needs.
  claim if result is some(move) {
    is_same((old self).replayed(), move.from)
      and leads_to((old self).replayed(), move.changes, @replayed())
  }

  claim if result is none { is_same(@replayed(), (old self).replayed()) }

  // The finished replay ends where the player did.
  claim if result is none and is_level_over { is_same(@replayed(), @played()) }
  claim if result is none { @history.moves.size <= @limits.undo_depth }

  // No move is lost or counted twice.
  spec given_out = if result is some(move) { move.accounted() } else { 0 }
  claim @accounted() + given_out == (old self).accounted()

  undoable = if is_level_over { 0 } else { @limits.undo_depth }
  while @history.moves.size > undoable {
    if @window.trail.moves.size == @limits.window { return @release() }
    @window.add(@history.release())
    @has_left_history = true
  }

  if is_level_over and @window.trail.moves.size > 0 { @release() } else { none }
}

// Returns all that came after the last move that was given out, as one detour.
pub fn Trimmer.abandon(take self) -> Detour {
  claim result.moves == (old self).accounted()

  Trimmer { history, window, .. } = take self
  var detour = window.abandon()
  detour.merge(history.abandon())
  detour
}

fn Trimmer.release(edit self) -> Move {
  @has_left_window = true
  @window.release()
}
