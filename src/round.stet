// Collects the replays of a round of playtests as they're trimmed, and counts each level as a play.
import ./play { Origin, Play }
import ./puzzles { Puzzles }
import ./replay { Entry }

pub type Round {
  pub readonly goal: Text,  // The cell that says whether a play is solved.
  pub readonly puzzles: Puzzles = Puzzles(),

  // The replay in progress, and the line that it began on.
  current: List<Entry> = [],
  start_line: Int = 0,

  pub readonly entries: ProofOnly<List<Entry>> = proof_only([]),  // All that have been added.
}
  // Each entry goes into one play, in order, and a play is counted as soon as it ends.
  claim identical(@entries, entries_of(@puzzles.plays) + @current)
  claim every entry in @current { entry is not :end(_, _) }
  claim every play in @puzzles.plays { play.goal == @goal }
  claim every method { @goal == old @goal }

pub spec fn entries_of(plays: [Play]) -> [Entry] { plays.flat_map(play => play.entries) }

pub fn Round.new(take goal: Text) -> Round { Round { goal } }

// Takes the entries that the filter returned for this line.
pub fn Round.add_all(edit self, entries: [Entry], file: Str, line: Int) {
  claim identical(@entries, old @entries + entries)

  for entry in entries { @add(entry, file, line) }
}

fn Round.add(edit self, entry: Entry, file: Str, line: Int) {
  claim identical(@entries, old @entries + [entry])

  @entries = proof_only(@entries + [entry])
  @current.push(entry)
  if entry is :start(_, _) { @start_line = line }
  if entry is :end(_, _) {
    @puzzles.add(Play(Origin { file, line: @start_line }, replace(edit @current, []), @goal))
  }
}
