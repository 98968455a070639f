// Turns the events of a recording into the entries of a replay, a level at a time.
import ./board { Changes }
import ./detour { Detour }
import ./recording { Event }
import ./replay { Entry, Note }
import ./trimmer { Limits, Trimmer, UndoTooDeep }

pub table Problem | message: LogLine {
  no_level        | "a level has to begin with a start line"
  undo_too_deep   | "this undo goes back too far to follow, so use a larger --undo-depth"
  wrong_undo      | "this undo's cells don't put back the position before the latest move"
  wrong_restart   | "this restart's cells don't put back the level's first position"
}

type Level { trimmer: Trimmer, played: Int = 0, kept: Int = 0 }

pub type Filter { limits: Limits, level: Level? = none }

pub fn Filter.new(limits: Limits) -> Filter { Filter { limits } }

// Follows one event, and writes the entries that no longer have to wait.
pub fn Filter.follow<E>(edit self, line: Int, take event: Event, write: fn(Entry) fails E) {
  if @level is none and event is not :start(_, _) { fail Problem.no_level }

  match take event {
    :start(name, cells) => {
      @end_level(write)
      @level = Level { trimmer: Trimmer(cells, @limits) }
      write(:start(name, cells))
    }
    :move(input, cells) => @current().play(line, input, cells, write)
    :undo(cells) => @current().undo(line, cells)
    :restart(cells) => @current().restart(line, cells, write)
    :end => @end_level(write)
  }
}

// Writes the rest of the current level, if there is one.
pub fn Filter.end_level<E>(edit self, write: fn(Entry) fails E) {
  var level = @level.take() else return
  level.write_moves(is_level_over: true, write)
  Level { trimmer, played, kept } = take level
  write_note(kept, trimmer.abandon(), write)
  write(:end(played, kept))
}

fn Filter.current(self) -> edit Level { @level else panic("a level has begun") }

fn Level.play<E>(
  edit self,
  line: Int,
  take input: Text,
  take cells: Changes,
  write: fn(Entry) fails E,
) {
  @played += 1
  @trimmer.play(line, input, cells)
  @write_moves(is_level_over: false, write)
}

// A game that logs an undo's cells shows what it means by one. If that differs, every position from
// here on would be wrong.
fn Level.undo(edit self, line: Int, cells: Changes?) {
  is_as_logged = cells.map(logged => @trimmer.is_undo(logged)) else true
  @trimmer.undo(line) catch UndoTooDeep(_) { fail Problem.undo_too_deep }
  if not is_as_logged { fail Problem.wrong_undo }
}

fn Level.restart<E>(edit self, line: Int, cells: Changes?, write: fn(Entry) fails E) {
  if cells is some(logged) and not @trimmer.is_restart(logged) { fail Problem.wrong_restart }
  if @trimmer.restart(line) { write(:restart(line)) }
}

fn Level.write_moves<E>(edit self, is_level_over: Bool, write: fn(Entry) fails E) {
  while @trimmer.next_move(is_level_over) is some(move) {
    write_note(@kept, move.detour, write)
    @kept += 1
    write(:move(move.line, move.input, move.changes))
  }
}

fn write_note<E>(after: Int, detour: Detour, write: fn(Entry) fails E) {
  lines = detour.lines else return
  write(:note(Note {
    after,
    lines: [lines.first, lines.last],
    moves: detour.moves,
    round_trips: detour.round_trips,
    undos: detour.undos,
    restarts: detour.restarts,
    around: detour.busiest_cells(),
  }))
}
