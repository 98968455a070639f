// Turns the events of a recording into the entries of a replay, a level at a time.
import ./board { Changes }
import ./game { Game, new_game }
import ./level { Level }
import ./problem { Problem }
import ./recording { Event }
import ./replay { Entry }
import ./trimmer { Limits }
import ./viewer { is_replay_of }

pub type Filter { pub readonly limits: Limits, pub readonly level: Level? = none }
  claim if @level is some(level) { level.is_caught_up() and level.trimmer.limits == @limits }
  claim every method except [current] { @limits == old @limits }

pub spec fn Filter.can_follow(self, event: Event) -> Bool {
  level = @level else return event is :start(_, _)
  match event {
    :undo(cells) => not level.is_undo_too_deep()
      and not level.lacks_cells(cells)
      and level.agrees(cells, level.game().after_undo())
    :restart(cells) => level.agrees(cells, level.game().after_restart())
    :start(_, _) | :move(_, _) | :end => true
  }
}

pub spec fn after_event(game: Game, line: Int, event: Event) -> Game {
  match event {
    :start(_, cells) => new_game(cells)
    :move(input, cells) => game.after_move(line, input, cells)
    :undo(_) => game.after_undo()
    :restart(_) => game.after_restart()
    :end => game
  }
}

// Whether these entries complete a true replay of the current level, or are empty if there's none.
pub spec fn Filter.is_ended_by(self, entries: [Entry]) -> Bool {
  level = @level else return entries.size == 0
  is_replay_of(level.entries + entries, level.game())
}

// Whether the last entry begins a new level, and those before it end the old one.
pub spec fn is_start(
  was: Filter,
  now: Filter,
  name: Text,
  cells: Changes,
  entries: [Entry],
) -> Bool {
  entries.last() is some(start)
    and now.level is some(level)
    and was.is_ended_by(entries[..entries.size - 1])
    and identical(start, :start(name, cells))
    and identical(level.entries, [start])
    and identical(level.game(), new_game(cells))
}

pub fn Filter.new(limits: Limits) -> Filter { Filter { limits } }

// Follows one event, and returns the entries that no longer have to wait.
pub fn Filter.follow(edit self, line: Int, take event: Event) -> List<Entry> {
  claim succeeds == (old self).can_follow(old event)

  // Within a level, the game takes the event's step, and the level's replay grows by the result.
  claim if succeeds and old event is not (:start(_, _) | :end) {
    old @level is some(was)
      and @level is some(now)
      and identical(now.game(), after_event(was.game(), line, old event))
      and identical(now.entries, was.entries + result)
  }

  claim if succeeds and old event is :end { (old self).is_ended_by(result) and @level is none }
  claim if old event is :start(name, cells) {
    succeeds and is_start(old self, self, name, cells, result)
  }

  if @level is none and event is not :start(_, _) { fail Problem.no_level }

  match take event {
    :start(name, cells) => @start_level(name, cells)
    :move(input, cells) => @current().play(line, input, cells)
    :undo(cells) => {
      @current().undo(line, cells)
      []
    }
    :restart(cells) => @current().restart(line, cells)
    :end => @end_level()
  }
}

fn Filter.start_level(edit self, take name: Text, take cells: Changes) -> List<Entry> {
  claim is_start(old self, self, old name, old cells, result)

  var entries = @end_level()
  (level, start) = Level.start(name, cells, @limits)
  @level = level
  entries.push(start)
  entries
}

// Returns all that's still held, once the recording is over.
pub fn Filter.finish(take self) -> List<Entry> {
  claim (old self).is_ended_by(result)

  @end_level()
}

// Returns the rest of the current level, if there is one.
fn Filter.end_level(edit self) -> List<Entry> {
  claim (old self).is_ended_by(result) and @level is none

  level = @level.take() else return []
  level.finish()
}

fn Filter.current(self) -> edit Level { @level else panic("a level has begun") }
