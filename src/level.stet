// Turns what the trimmer gives out into the entries of one level's replay.
import ./board { Changes }
import ./detour { Detour }
import ./problem { Problem }
import ./replay { Entry, Note }
import ./trimmer { Limits, Trimmer, UndoTooDeep }

pub type Level { trimmer: Trimmer, played: Int = 0, kept: Int = 0 }

// Returns the level and its first entry.
pub fn Level.start(take name: Text, take cells: Changes, limits: Limits) -> (Level, Entry) {
  (Level { trimmer: Trimmer(cells, limits) }, :start(name, cells))
}

pub fn Level.play(edit self, line: Int, take input: Text, take cells: Changes) -> List<Entry> {
  @played += 1
  @trimmer.play(line, input, cells)
  @due_entries(is_level_over: false)
}

// A game that logs an undo's cells shows what it means by one. If that differs, every position from
// here on would be wrong.
pub fn Level.undo(edit self, line: Int, cells: Changes?) {
  is_as_logged = cells.map(logged => @trimmer.is_undo(logged)) else true
  @trimmer.undo(line) catch UndoTooDeep(_) { fail Problem.undo_too_deep }
  if not is_as_logged { fail Problem.wrong_undo }
}

pub fn Level.restart(edit self, line: Int, cells: Changes?) -> List<Entry> {
  if cells is some(logged) and not @trimmer.is_restart(logged) { fail Problem.wrong_restart }
  if @trimmer.restart(line) { [:restart(line)] } else { [] }
}

pub fn Level.finish(take self) -> List<Entry> {
  var entries = @due_entries(is_level_over: true)
  Level { trimmer, played, kept } = take self
  add_note(edit entries, kept, trimmer.abandon())
  entries.push(:end(played, kept))
  entries
}

fn Level.due_entries(edit self, is_level_over: Bool) -> List<Entry> {
  var entries = List<Entry>()
  while @trimmer.next_move(is_level_over) is some(move) {
    add_note(edit entries, @kept, move.detour)
    entries.push(:move(move.line, move.input, move.changes))
    @kept += 1
  }

  entries
}

fn add_note(edit entries: List<Entry>, after: Int, detour: Detour) {
  lines = detour.lines else return
  entries.push(:note(Note {
    after,
    lines: [lines.first, lines.last],
    moves: detour.moves,
    round_trips: detour.round_trips,
    undos: detour.undos,
    restarts: detour.restarts,
    around: detour.busiest_cells(),
  }))
}
