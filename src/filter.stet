// Turns the events of a recording into the entries of a replay, a level at a time.
import ./board { Changes }
import ./game { Game, new_game }
import ./level { Level }
import ./problem { Problem }
import ./recording { Event }
import ./replay { Entry }
import ./trimmer { Limits }
import ./viewer { is_replay_of, is_solution, looks_same }

// How far the recording's latest level has got.
pub type Stage =
  | no_level
  | playing(Level)
  | ended(Level)  // It's kept after its end line, since a retry may follow.

pub type Filter {
  pub readonly limits: Limits,
  pub readonly goal: Text?,  // The cell that says whether a level is solved.
  pub readonly stage: Stage = :no_level,
}
  claim if @stage is :playing(level) { level.is_caught_up() }
  claim if @stage is :playing(level) | :ended(level) { level.trimmer.limits == @limits }
  claim every method except [playing] { @limits == old @limits and @goal == old @goal }

pub spec fn Filter.can_follow(self, event: Event) -> Bool {
  match event {
    :start(_, _) => true
    :move(_, _) => @stage is :playing(_)
    :undo(cells) => @stage is :playing(level)
      and not level.is_undo_too_deep()
      and not level.lacks_cells(cells)
      and level.agrees(cells, level.game().after_undo())
    :restart(cells) => @stage is :playing(level) | :ended(level)
      and level.agrees(cells, level.game().after_restart())
    :end(cells) => @stage is :playing(level) and level.agrees(cells, level.game())
  }
}

// Whether the event is a restart that begins a new play.
pub spec fn Filter.is_retry(self, event: Event) -> Bool {
  event is :restart(_) and match @stage {
    :no_level => false
    :playing(level) => @goal is some(goal) and level.game().is_solved(goal)
    :ended(_) => true
  }
}

pub spec fn after_event(game: Game, line: Int, event: Event) -> Game {
  match event {
    :start(_, cells) => new_game(cells)
    :move(input, cells) => game.after_move(line, input, cells)
    :undo(_) => game.after_undo()
    :restart(_) => game.after_restart()
    :end(_) => game
  }
}

// Whether these entries complete a true replay of the current level, or are empty if there's none.
pub spec fn Filter.is_ended_by(self, entries: [Entry]) -> Bool {
  if @stage is :playing(level) {
    is_replay_of(level.entries + entries, level.game())
  } else {
    entries.size == 0
  }
}

// Whether the last entry begins a new level with this game, and those before it end the old one.
pub spec fn is_start(
  was: Filter,
  now: Filter,
  name: Text,
  cells: Changes,
  game: Game,
  entries: [Entry],
) -> Bool {
  entries.last() is some(start)
    and now.stage is :playing(level)
    and was.is_ended_by(entries[..entries.size - 1])
    and identical(start, :start(name, cells))
    and identical(level.entries, [start])
    and identical(level.game(), game)
}

pub fn Filter.new(limits: Limits, goal: Text? = none) -> Filter { Filter { limits, goal } }

// Follows one event, and returns the entries that no longer have to wait.
pub fn Filter.follow(edit self, line: Int, take event: Event) -> List<Entry> {
  claim succeeds == (old self).can_follow(old event)

  // Within a level, the game takes the event's step, and the level's replay grows by the result.
  claim if succeeds
      and old event is not (:start(_, _) | :end(_))
      and not (old self).is_retry(old event) {
    old @stage is :playing(was)
      and @stage is :playing(now)
      and identical(now.game(), after_event(was.game(), line, old event))
      and identical(now.entries, was.entries + result)
  }

  claim if succeeds and old event is :end(_) {
    (old self).is_ended_by(result)
      and old @stage is :playing(was)
      and @stage is :ended(now)
      and now.name == was.name
      and identical(now.game(), was.game())
  }

  claim if old event is :start(name, cells) {
    succeeds and is_start(old self, self, name, cells, new_game(cells), result)
  }

  // A retry is a start of the same level, from the same position.
  claim if succeeds and (old self).is_retry(old event) {
    old @stage is :playing(was) | :ended(was)
      and result.last() is :start(_, cells)
      and looks_same(:changed(:blank, cells), was.game().start)
      and is_start(old self, self, was.name, cells, new_game(cells).after_restart(), result)
  }

  // Restarting from a solved position never loses the solution.
  claim if succeeds and old event is :restart(_) and old @stage is :playing(was) {
    if @goal is some(goal) and was.game().is_solved(goal) {
      result.size > 0 and is_solution(was.entries + result[..result.size - 1], goal)
    }
  }

  match take event {
    :start(name, cells) => @start_level(name, cells)
    :move(input, cells) => @playing().play(line, input, cells)
    :undo(cells) => {
      @playing().undo(line, cells)
      []
    }
    :restart(cells) => match @stage {
      :no_level => fail Problem.no_level
      :playing(level) if not is_solved(level, @goal) => @playing().restart(line, cells)
      :playing(level) | :ended(level) => {
        level.check_restart(cells)
        @retry(level.name, level.trimmer.start.cells)
      }
    }
    :end(cells) => {
      @playing().check_end(cells)
      @end_level()
    }
  }
}

// Returns all that's still held, once the recording is over.
pub fn Filter.finish(take self) -> List<Entry> {
  claim (old self).is_ended_by(result)

  @end_level()
}

// The level that's being played. Without one, the event that needs it is refused.
fn Filter.playing(self) -> edit Level fails Problem {
  match edit @stage {
    :playing(level) => level
    :no_level | :ended(_) => fail Problem.no_level
  }
}

fn is_solved(level: Level, goal: Text?) -> Bool { goal is some(cell) and level.is_solved(cell) }

fn Filter.retry(edit self, take name: Text, take cells: Changes) -> List<Entry> {
  entries = @start_level(name, cells)

  // To the game this is still a restart, so an undo that reaches back to it is unclear.
  @playing().mark_restarted()
  entries
}

fn Filter.start_level(edit self, take name: Text, take cells: Changes) -> List<Entry> {
  claim is_start(old self, self, old name, old cells, new_game(old cells), result)

  var entries = @end_level()
  @stage = :no_level  // So that two levels' boards are never in memory together.
  (level, start) = Level.start(name, cells, @limits)
  @stage = :playing(level)
  entries.push(start)
  entries
}

// Returns the rest of the level that's being played, if there is one.
fn Filter.end_level(edit self) -> List<Entry> {
  claim (old self).is_ended_by(result)

  :playing(level) = edit @stage else return []
  entries = level.finish()
  if replace(edit @stage, :no_level) is :playing(finished) { @stage = :ended(finished) }
  entries
}
