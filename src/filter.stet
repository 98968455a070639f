// Turns the events of a recording into the entries of a replay, a level at a time.
import ./board { Changes }
import ./level { Level }
import ./problem { Problem }
import ./recording { Event }
import ./replay { Entry }
import ./trimmer { Limits }

pub type Filter { limits: Limits, level: Level? = none }

pub fn Filter.new(limits: Limits) -> Filter { Filter { limits } }

// Follows one event, and returns the entries that no longer have to wait.
pub fn Filter.follow(edit self, line: Int, take event: Event) -> List<Entry> {
  if @level is none and event is not :start(_, _) { fail Problem.no_level }

  match take event {
    :start(name, cells) => @start_level(name, cells)
    :move(input, cells) => @current().play(line, input, cells)
    :undo(cells) => {
      @current().undo(line, cells)
      []
    }
    :restart(cells) => @current().restart(line, cells)
    :end => @end_level()
  }
}

fn Filter.start_level(edit self, take name: Text, take cells: Changes) -> List<Entry> {
  var entries = @end_level()
  (level, start) = Level.start(name, cells, @limits)
  @level = level
  entries.push(start)
  entries
}

// Returns the rest of the current level, if there is one.
pub fn Filter.end_level(edit self) -> List<Entry> {
  level = @level.take() else return []
  level.finish()
}

fn Filter.current(self) -> edit Level { @level else panic("a level has begun") }
