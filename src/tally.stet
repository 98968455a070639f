// Counts how often each cell changed, in bounded memory. A game may keep making up new cell names,
// so past a limit the quietest cells are forgotten, as in Misra and Gries's frequent-items summary.
import ./board { Changes }

// Counts are exact up to this many different cells. README.md gives the number too.
const max_cells = 1000

pub type Tally { times_changed: Map<Text, Int> }
  claim @times_changed.size <= max_cells

pub fn Tally.new() -> Tally { Tally { times_changed: Map() } }

pub fn Tally.of(changes: Changes) -> Tally {
  var times_changed = Map.of_pairs(changes.map((cell, _) => (copy cell, 1)))
  limit(edit times_changed)
  Tally { times_changed }
}

pub fn Tally.merge(edit self, take other: Tally) {
  // Going through the smaller map keeps a long detour cheap to pass from move to move.
  if other.times_changed.size > @times_changed.size { swap(edit self, edit other) }

  for cell, times in other.times_changed { @times_changed.get_or_insert(cell, 0) += times }
  limit(edit @times_changed)
}

// The cells that changed most often, with ties in order of name.
pub fn Tally.busiest(self, count: Size) -> List<Text> {
  ranked(@times_changed).first_items(count).map(entry => copy entry.key)
}

// The largest counts come first, with ties in order of name.
pub fn ranked(counts: Map<Text, Int>) -> List<MapEntry<Text, Int>> {
  var entries = counts.entry_list()
  entries.sort_by(entry => (-entry.value, entry.key[..]))
  entries
}

// Keeps only half as many cells as there's room for, so that it seldom has to sort.
fn limit(edit times_changed: Map<Text, Int>) {
  claim times_changed.size <= max_cells
  claim if old times_changed.size <= max_cells { identical(times_changed, old times_changed) }

  if times_changed.size <= max_cells { return }

  // Those that stay lose as much as any that's dropped. Otherwise a cell that only gets busy later
  // could be dropped every time, and never catch up with them.
  entries = ranked(times_changed)
  lost = entries[max_cells / 2].value
  times_changed =
    Map.of_pairs(entries[..max_cells / 2].map(entry => (copy entry.key, entry.value - lost)))
}
