// Sorts plays into puzzles, by their level and starting position.
import ./board { Board, is_same, same_fingerprint }
import ./play { Play }
import ./puzzle { Puzzle }

pub type Puzzles {
  pub readonly list: List<Puzzle> = [],
  version_counts: Map<Text, Int> = Map(),

  // The puzzles' indexes, by level and starting fingerprint. A level may have any number of
  // versions, so it would be slow to try each.
  indexes: Map<(Text, u64), List<Size>> = Map(),

  pub readonly plays: ProofOnly<List<Play>> = proof_only([]),  // All that have been added.
}
  // Each puzzle has been given just its own plays, and each play has just one puzzle.
  claim every puzzle in @list {
    identical(puzzle.plays, plays_of(puzzle.level, puzzle.start, @plays))
  }
  claim every play in @plays {
    any puzzle in @list { puzzle.matches(play) }
  }
  claim every later in 0..@list.size {
    every i in 0..later {
      @list[i].level != @list[later].level or not is_same(@list[i].start, @list[later].start)
    }
  }

  // No play or move is lost, or counted twice.
  claim @list.sum(puzzle => puzzle.plays.size) == @plays.size
  claim @list.sum(puzzle => moves_of(puzzle.plays)) == moves_of(@plays)

  claim every i, puzzle in @list {
    puzzle.version == 1 + @list[..i].count(other => other.level == puzzle.level)
  }
  claim every level: Text {
    (@version_counts.get(level) else 0) == @list.count(puzzle => puzzle.level == level)
  }

  claim every i, puzzle in @list {
    @indexes.get((puzzle.level, puzzle.start.fingerprint)) is some(indexes) and indexes.has(i)
  }

spec fn plays_of(level: Text, start: Board, plays: [Play]) -> [Play] {
  plays.filter(play => play.level == level and is_same(play.start, start))
}

spec fn moves_of(plays: [Play]) -> Int { plays.sum(play => play.played) }

pub fn Puzzles.new() -> Puzzles { Puzzles {} }

pub fn Puzzles.add(edit self, take play: Play) {
  claim identical(@plays, old @plays + [old play])

  // Puzzles stay in order of first appearance.
  claim @list.size >= old @list.size
  claim every i, was in old @list {
    @list[i].level == was.level and identical(@list[i].start, was.start)
  }

  found = @find(play)
  @plays = proof_only(@plays + [play])
  if found is some(index) {
    @list[index].add(play)
  } else {
    version = (@version_counts.get(play.level) else 0) + 1
    @version_counts[play.level] = version
    @indexes.get_or_insert((play.level, play.start.fingerprint), []).push(@list.size)
    @list.push(Puzzle(play, version))
  }
}

pub fn Puzzles.is_any_solved(self) -> Bool {
  claim result == any play in @plays { play.is_solved }

  @list.any(puzzle => puzzle.hint is not none)
}

fn Puzzles.find(self, play: Play) -> Size? {
  claim if result is some(index) { index < @list.size }
  claim every index, puzzle in @list { puzzle.matches(play) == (result == index) }

  prove every puzzle in @list {
    if puzzle.matches(play) { puzzle.start.fingerprint == play.start.fingerprint }
  } by {
    same_fingerprint(play.start, puzzle.start)
  }

  indexes = try @indexes.get((play.level, play.start.fingerprint))
  indexes.first_where(index => @list[index].matches(play))
}
