// Turns what the trimmer gives out into the entries of one level's replay.
import ./board { Changes }
import ./detour { Detour }
import ./game { Game, new_game }
import ./problem { Problem }
import ./replay { Entry, Note }
import ./trimmer { Limits, Trimmer }
import ./viewer { are_at, is_replay_of, is_unfinished, looks_same, noted_moves, watch }

pub type Level {
  pub readonly name: Text,
  pub readonly trimmer: Trimmer,
  played: Int = 0,
  kept: Int = 0,
  // Its replay so far, without a last note or an end.
  pub readonly entries: ProofOnly<List<Entry>>,
}
  claim is_unfinished(@entries)
  claim @entries.first() is :start(name, _) and name == @name
  claim watch(@entries).start.is_on(@trimmer.start)
  claim watch(@entries).now.is_on(@trimmer.replayed())
  claim are_at(watch(@entries).moves, @trimmer.game.moves, @trimmer.given())
  claim @trimmer.has_left_window == (watch(@entries).attempt_size > 0)
  claim @played == @trimmer.game.move_count and @kept == watch(@entries).moves.size
  claim @kept + noted_moves(@entries) + @trimmer.accounted() == @played
  claim every method {
    @name == old @name and @trimmer.limits == old @trimmer.limits
  }

pub spec fn Level.game(self) -> Game { @trimmer.game }

// Whether just those moves have left the history that have ever been too deep to undo.
pub spec fn Level.is_caught_up(self) -> Bool {
  held = @trimmer.history.moves.size
  depth = @trimmer.limits.undo_depth
  held <= depth and @game().attempt_size - held == max(@game().greatest_size - depth, 0)
}

// Whether an undo would take back a move that once had `undo_depth` others on top of it.
pub spec fn Level.is_undo_too_deep(self) -> Bool {
  0 < @game().attempt_size <= @game().greatest_size - @trimmer.limits.undo_depth
}

// Whether an undo has no cells, though it can't be followed without them.
pub spec fn Level.lacks_cells(self, cells: Changes?) -> Bool {
  cells is none and @game().is_undo_unclear() and not @trimmer.limits.trusts_undos
}

// Whether the cells of an undo, a restart or an end, if it has any, give the right position.
pub spec fn Level.agrees(self, cells: Changes?, next: Game) -> Bool {
  if cells is some(logged) { looks_same(:changed(@game().now, logged), next.now) } else { true }
}

// Returns the level and its first entry.
pub fn Level.start(take name: Text, take cells: Changes, limits: Limits) -> (Level, Entry) {
  claim identical(result.1, :start(old name, old cells)) and identical(result.0.entries, [result.1])
  claim identical(result.0.game(), new_game(old cells))
  claim result.0.is_caught_up() and result.0.trimmer.limits == limits

  trimmer = Trimmer(cells, limits)
  start = Entry.start(name, cells)
  (Level { name, trimmer, entries: proof_only([start]) }, start)
}

// Records that this play began with a restart.
pub fn Level.mark_restarted(edit self) {
  proved require @is_caught_up()
  claim identical(@game(), Game { ..(old self).game(), has_restarted: true })
  claim identical(@entries, old @entries) and @is_caught_up()

  @trimmer.mark_restarted()
}

pub fn Level.play(edit self, line: Int, take input: Text, take cells: Changes) -> List<Entry> {
  proved require @is_caught_up()
  claim identical(@game(), (old self).game().after_move(line, old input, old cells))
  claim identical(@entries, old @entries + result) and @is_caught_up()

  @played += 1
  @trimmer.play(line, input, cells)
  @due_entries(is_level_over: false)
}

pub fn Level.undo(edit self, line: Int, cells: Changes?) {
  proved require @is_caught_up()
  spec next = (old self).game().after_undo()
  claim if (old self).is_undo_too_deep() {
    fails :undo_too_deep
  } else if (old self).lacks_cells(cells) {
    fails :unclear_undo
  } else if not (old self).agrees(cells, next) {
    fails :wrong_undo
  } else {
    succeeds and identical(@game(), next)
  }

  claim identical(@entries, old @entries) and @is_caught_up()

  // This comes first, since past the undo depth there's no position to compare the cells with.
  if @trimmer.is_undo_too_deep() { fail Problem.undo_too_deep }
  if cells is none and @trimmer.is_undo_unclear() and not @trimmer.limits.trusts_undos {
    fail Problem.unclear_undo
  }

  @check_undo(cells)
  @trimmer.undo(line)
}

pub fn Level.restart(edit self, line: Int, cells: Changes?) -> List<Entry> {
  proved require @is_caught_up()
  spec next = (old self).game().after_restart()
  claim if (old self).agrees(cells, next) {
    succeeds and identical(@game(), next) and identical(@entries, old @entries + result)
  } else {
    fails :wrong_restart
  }

  claim @is_caught_up()

  // The replay restarts just when it has shown a move of this attempt.
  claim if succeeds {
    if watch(old @entries).attempt_size > 0 {
      result == [Entry.restart(line)]
    } else {
      result.is_empty()
    }
  }

  @check_restart(cells)
  entries: List<Entry> = if @trimmer.restart(line) { [:restart(line)] } else { [] }
  @entries = proof_only(@entries + entries)
  entries
}

// A game that logs an undo's cells shows what it means by one. If that differs, every position from
// here on would be wrong.
fn Level.check_undo(self, cells: Changes?) {
  proved require not @trimmer.is_undo_too_deep()
  claim if @agrees(cells, @game().after_undo()) { succeeds } else { fails :wrong_undo }

  if cells is some(logged) and not @trimmer.leads_to_previous(logged) { fail Problem.wrong_undo }
}

pub fn Level.check_restart(self, cells: Changes?) {
  claim if @agrees(cells, @game().after_restart()) { succeeds } else { fails :wrong_restart }

  if cells is some(logged) and not @trimmer.leads_to_start(logged) { fail Problem.wrong_restart }
}

// A change that no move made would be missing from the replay.
pub fn Level.check_end(self, cells: Changes?) {
  claim if @agrees(cells, @game()) { succeeds } else { fails :wrong_end }

  if cells is some(logged) and not @trimmer.leads_to_current(logged) { fail Problem.wrong_end }
}

pub fn Level.is_solved(self, goal: Text) -> Bool {
  claim result == @game().is_solved(goal)

  @trimmer.is_true(goal)
}

// Returns the rest of the replay. The level keeps its first and final positions, for a retry.
pub fn Level.finish(edit self) -> List<Entry> {
  claim is_replay_of(old @entries + result, (old self).game())
  claim identical(@game(), (old self).game())

  var entries = @due_entries(is_level_over: true)
  if note_of(@trimmer.last_detour(), after: @kept) is some(note) { entries.push(note) }
  entries.push(:end(@played, @kept))
  entries
}

fn Level.due_entries(edit self, is_level_over: Bool) -> List<Entry> {
  claim identical(@entries, old @entries + result) and identical(@game(), (old self).game())
  claim if is_level_over {
    looks_same(watch(@entries).now, @game().now) and @trimmer.holds_no_move()
  } else {
    @trimmer.history.moves.size == min(old @trimmer.history.moves.size, @trimmer.limits.undo_depth)
  }

  var entries = List<Entry>()
  while @add_next_move(edit entries, is_level_over) {}
  entries
}

// Adds the next move that's due, after any note that it has. Returns false if none is due.
fn Level.add_next_move(edit self, edit entries: List<Entry>, is_level_over: Bool) -> Bool {
  claim entries.size >= old entries.size and identical(entries[..old entries.size], old entries)
  claim identical(@entries, old @entries + entries[old entries.size..])
  claim identical(@game(), (old self).game())
  spec undoable = min(old @trimmer.history.moves.size, old @trimmer.limits.undo_depth)
  claim is_level_over or undoable <= @trimmer.history.moves.size <= old @trimmer.history.moves.size
  claim result
    or if is_level_over {
      looks_same(watch(@entries).now, @game().now) and @trimmer.holds_no_move()
    } else {
      @trimmer.history.moves.size == undoable
    }

  move = @trimmer.next_move(is_level_over) else return false
  if note_of(move.detour, after: @kept) is some(note) { add(note, edit entries, edit @entries) }
  add(:move(move.line, move.input, move.changes), edit entries, edit @entries)
  @kept += 1
  true
}

fn add(take entry: Entry, edit entries: List<Entry>, edit all: ProofOnly<List<Entry>>) {
  all = proof_only(all + [entry])
  entries.push(entry)
}

fn note_of(detour: Detour, after: Int) -> Entry? {
  claim if result is some(entry) {
    entry is :note(note) and note.counts == detour.counts
  } else {
    detour.counts.moves == 0
  }

  lines = try detour.lines
  :note(Note { after, lines, counts: detour.counts, around: detour.busiest_cells() })
}
