// Turns the events of a recording into the entries of a replay, a level at a time.
import ./board { Changes }
import ./detour { Detour }
import ./recording { Event }
import ./replay { Entry, Note }
import ./trimmer { Limits, Trimmer, UndoTooDeep }

pub table Problem | message: LogLine {
  no_level        | "a level has to begin with a start line"
  undo_too_deep   | "this undo goes back too far to follow, so use a larger --undo-depth"
  wrong_undo      | "this undo's cells don't put back the position before the latest move"
  wrong_restart   | "this restart's cells don't put back the level's first position"
}

type Level { trimmer: Trimmer, played: Int = 0, kept: Int = 0 }

pub type Filter { limits: Limits, level: Level? = none }

pub fn Filter.new(limits: Limits) -> Filter { Filter { limits } }

// Follows one event, and returns the entries that no longer have to wait.
pub fn Filter.follow(edit self, line: Int, take event: Event) -> List<Entry> {
  if @level is none and event is not :start(_, _) { fail Problem.no_level }

  match take event {
    :start(name, cells) => @start_level(name, cells)
    :move(input, cells) => @current().play(line, input, cells)
    :undo(cells) => {
      @current().undo(line, cells)
      []
    }
    :restart(cells) => @current().restart(line, cells)
    :end => @end_level()
  }
}

fn Filter.start_level(edit self, take name: Text, take cells: Changes) -> List<Entry> {
  var entries = @end_level()
  @level = Level { trimmer: Trimmer(cells, @limits) }
  entries.push(:start(name, cells))
  entries
}

// Returns the rest of the current level, if there is one.
pub fn Filter.end_level(edit self) -> List<Entry> {
  level = @level.take() else return []
  level.finish()
}

fn Filter.current(self) -> edit Level { @level else panic("a level has begun") }

fn Level.play(edit self, line: Int, take input: Text, take cells: Changes) -> List<Entry> {
  @played += 1
  @trimmer.play(line, input, cells)
  @due_entries(is_level_over: false)
}

// A game that logs an undo's cells shows what it means by one. If that differs, every position from
// here on would be wrong.
fn Level.undo(edit self, line: Int, cells: Changes?) {
  is_as_logged = cells.map(logged => @trimmer.is_undo(logged)) else true
  @trimmer.undo(line) catch UndoTooDeep(_) { fail Problem.undo_too_deep }
  if not is_as_logged { fail Problem.wrong_undo }
}

fn Level.restart(edit self, line: Int, cells: Changes?) -> List<Entry> {
  if cells is some(logged) and not @trimmer.is_restart(logged) { fail Problem.wrong_restart }
  if @trimmer.restart(line) { [:restart(line)] } else { [] }
}

fn Level.finish(take self) -> List<Entry> {
  var entries = @due_entries(is_level_over: true)
  Level { trimmer, played, kept } = take self
  add_note(edit entries, kept, trimmer.abandon())
  entries.push(:end(played, kept))
  entries
}

fn Level.due_entries(edit self, is_level_over: Bool) -> List<Entry> {
  var entries = List<Entry>()
  while @trimmer.next_move(is_level_over) is some(move) {
    add_note(edit entries, @kept, move.detour)
    entries.push(:move(move.line, move.input, move.changes))
    @kept += 1
  }

  entries
}

fn add_note(edit entries: List<Entry>, after: Int, detour: Detour) {
  lines = detour.lines else return
  entries.push(:note(Note {
    after,
    lines: [lines.first, lines.last],
    moves: detour.moves,
    round_trips: detour.round_trips,
    undos: detour.undos,
    restarts: detour.restarts,
    around: detour.busiest_cells(),
  }))
}
