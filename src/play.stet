// One level of one recording, from its start or a retry, once it's been trimmed. All that's known
// of a play comes from its replay, so a hint can't be called solved unless following it solves the
// level.
import ./board { Board }
import ./game { Game }
import ./replay { Entry }
import ./viewer { is_replay_of, noted_moves, watch }

// Where a play's start line or retry is.
pub data Origin { file: Text, line: Int }

pub type Play {
  pub readonly origin: Origin,
  pub readonly entries: List<Entry>,
  pub readonly level: Text,
  pub readonly start: Board,
  pub readonly played: Int,
  pub readonly kept: Int,
  pub readonly has_restart: Bool,
  pub readonly is_solved: Bool,
  pub readonly goal: Text,  // The cell that says whether it's solved.
}
  claim @entries.first() is :start(level, _) and level == @level
  claim every i in 1..@entries.size { @entries[i] is not :start(_, _) }
  claim @entries.last() is :end(played, kept) and played == @played and kept == @kept
  claim watch(@entries).start.is_on(@start)
  claim @has_restart == any entry in @entries { entry is :restart(_) }
  claim @is_solved == watch(@entries).is_solved(@goal)

// Takes the whole replay of one level.
pub fn Play.new(take origin: Origin, take entries: List<Entry>, goal: Text) -> Play {
  claim identical(result.entries, old entries) and result.origin == old origin
  claim result.goal == goal

  :start(level, cells) = entries[0] else panic("a replay begins with its start")
  :end(played, kept) = entries[entries.size - 1] else panic("a replay finishes with its end")
  start = Board(cells)
  is_solved = final_position(entries, start).is_true(goal)
  has_restart = entries.any(entry => entry is :restart(_))
  Play { origin, level, start, played, kept, has_restart, is_solved, entries, goal }
}

fn final_position(entries: [Entry], start: Board) -> Board {
  proved require entries.size > 0 and watch(entries[..1]).start.is_on(start)
  proved require watch(entries[..1]).now.is_on(start)
  claim watch(entries).start.is_on(start) and watch(entries).now.is_on(result)
  claim every i in 1..entries.size { entries[i] is not :start(_, _) }

  var position = copy start
  for index in 1..entries.size {
    invariant watch(entries[..index]).start.is_on(start)

    // It's where someone would be who had watched this far.
    invariant watch(entries[..index]).now.is_on(position)

    match entries[index] {
      :move(_, _, cells) => position.apply(cells)
      :restart(_) => position = start
      :start(_, _) => panic("a replay has only one start")
      :note(_) | :end(_, _) | :error(_, _) => {}
    }
  }

  position
}

// What a play says of its replay is true of the game that the tester played.
pub proof fn is_true_to_game(play: Play, game: Game) {
  require is_replay_of(play.entries, game)
  claim game.start.is_on(play.start) and play.is_solved == game.is_solved(play.goal)
  claim play.played == game.move_count and play.played - play.kept == noted_moves(play.entries)
}

// Whether it would make a better hint, if both were solved.
pub fn Play.beats(self, other: Play) -> Bool {
  claim result
    == if @has_restart != other.has_restart {
      other.has_restart
    } else if @kept != other.kept {
      @kept < other.kept
    } else {
      @played < other.played
    }

  (@has_restart, @kept, @played) < (other.has_restart, other.kept, other.played)
}
