// Adds up the plays of one level from one starting position, and keeps only the best of them.
import ./board { Board, is_same }
import ./play { Origin, Play }
import ./replay { Entry }
import ./summary { Stuck, Summary }
import ./tally

const stuck_cell_count = 3

pub type Puzzle {
  pub readonly level: Text,
  pub readonly start: Board,
  pub readonly version: Int,
  pub readonly hint: Play? = none,
  first: Origin,
  play_count: Int = 0,
  solved: Int = 0,
  played: Int = 0,
  cut: Int = 0,

  // For each cell, the moves of the notes that name it first, apart from their bumps.
  credits: Map<Text, Int> = Map(),

  // Every play that's been added, and which of them is the hint.
  pub readonly plays: ProofOnly<List<Play>> = proof_only([]),
  hint_index: ProofOnly<Int> = proof_only(0),
}
  claim every play in @plays { play.level == @level and is_same(play.start, @start) }
  claim @play_count == @plays.size and @solved == @plays.count(play => play.is_solved)
  claim @played == @plays.sum(play => play.played)
  claim @cut == @plays.sum(play => play.played - play.kept)
  claim every cell: Text { (@credits.get(cell) else 0) == total_credit(@plays, cell) }
  claim if @hint is some(hint) {
    is_best(@plays, @hint_index) and identical(hint, @plays[@hint_index])
  } else {
    every play in @plays { not play.is_solved }
  }

// Whether this play is solved, beats every solved one before it, and is beaten by none after it.
spec fn is_best(plays: [Play], best: Int) -> Bool {
  0 <= best < plays.size and plays[best].is_solved and every index, play in plays {
    if play.is_solved {
      if index < best { plays[best].beats(play) } else { not play.beats(plays[best]) }
    }
  }
}

spec fn credit(entries: [Entry], cell: Str) -> Int {
  entries.sum(entry => if entry is :note(note) and note.around.first() == cell {
    note.counts.moves - note.counts.bumps
  } else {
    0
  })
}

pub spec fn total_credit(plays: [Play], cell: Str) -> Int {
  plays.sum(play => credit(play.entries, cell))
}

pub fn Puzzle.new(take first: Play, version: Int) -> Puzzle {
  claim identical(result.plays, [old first]) and result.version == version
  claim result.level == old first.level and identical(result.start, old first.start)

  var puzzle = Puzzle { level: first.level, start: first.start, version, first: first.origin }
  puzzle.add(first)
  puzzle
}

pub fn Puzzle.matches(self, play: Play) -> Bool {
  claim result == (play.level == @level and is_same(play.start, @start))

  play.level == @level and play.start.matches(@start)
}

pub fn Puzzle.add(edit self, take play: Play) {
  proved require @matches(play)
  claim identical(@plays, old @plays + [old play])
  claim @level == old @level and identical(@start, old @start) and @version == old @version

  spec index = @play_count
  @plays = proof_only(@plays + [play])
  @play_count += 1
  @played += play.played
  @cut += play.played - play.kept
  add_credits(edit @credits, play.entries)
  if not play.is_solved { return }

  @solved += 1
  if @hint is some(hint) and not play.beats(hint) { return }
  @hint = play
  @hint_index = proof_only(index)
}

fn add_credits(edit credits: Map<Text, Int>, entries: [Entry]) {
  claim every cell: Text {
    (credits.get(cell) else 0) == ((old credits).get(cell) else 0) + credit(entries, cell)
  }

  for index, entry in entries {
    // Each cell has gained just what the notes so far credit to it.
    invariant every cell: Text {
      (credits.get(cell) else 0)
        == ((old credits).get(cell) else 0) + credit(entries[..index], cell)
    }

    if entry is :note(note) and note.around.first() is some(cell) {
      credits.get_or_insert(cell, 0) += note.counts.moves - note.counts.bumps
    }
  }
}

pub fn Puzzle.summary(self) -> Summary {
  claim result.level == @level and result.version == @version
  claim if @hint is some(hint) { result.origin == hint.origin }
  claim result.plays == @plays.size and result.solved == @plays.count(play => play.is_solved)
  claim result.played == @plays.sum(play => play.played)
  claim result.cut == @plays.sum(play => play.played - play.kept)
  claim every stuck in result.stuck { stuck.moves == total_credit(@plays, stuck.cell) }

  Summary {
    level: @level,
    version: @version,
    origin: @hint?.origin else @first,
    plays: @play_count,
    solved: @solved,
    played: @played,
    cut: @cut,
    stuck: tally.ranked(@credits)
      .first_items(stuck_cell_count)
      .map(entry => Stuck { cell: entry.key, moves: entry.value }),
  }
}
