// A slow model of --best. It takes each replay from a run without that option, in which a start
// line stands for each retry, and works out the rest from what the testers did.
import json
import random
import server/scenarios { run_command }
import ../main { with_tool }
import ./samples { lines, record }
import ./sessions { Session, random_acts, with_some_ends }

data Trimmed { session: Session, file: Text, line: Int, replay: List<Text> }

fn Trimmed.of_type(self, kind: Str) -> List<Text> {
  @replay.filter(line => line.starts_with("\{\"type\":\"{kind}\""))
}

fn Trimmed.played(self) -> Int {
  @session.acts.count(act => act is not (:undo | :restart | :end))
}

fn record_and_trim(file: Text, sessions: [Session], options: Str) -> List<Trimmed> {
  record(file, sessions.flat_map(session => session.log()))
  split = sessions.flat_map(session => session.plays())
  input = lines(split.flat_map(session => session.log()))
  var rest = run_command(options, input: input).stdout.lines().map(line => "{line}")
  var plays = List<Trimmed>(), line = 1
  for session in split {
    last = rest.find_where(text => text.contains(`"end"`)) else panic("each level ends")
    later = rest.split_off(last + 1)
    plays.push(Trimmed { session, file, line, replay: replace(edit rest, later) })
    line += session.log().size
  }

  plays
}

fn expected_puzzle(plays: [Trimmed], version: Int) -> Text {
  var credits = Map<Text, Int>(), cut = 0
  for play in plays {
    for text in play.of_type("note") {
      note = json.parse(text)
      cut += note.at("moves").int()
      span = note.at("lines").items().map(line => line.int() - play.line - 1)
      cell = note.at("around").items().first() else continue
      for index in span[0]..=span[1] {
        if play.session.is_change(index) { credits.increment(cell.text()) }
      }
    }
  }

  stuck = credits.map((cell, moves) => (-moves, copy cell)).sorted()
  solved = plays.filter(play => play.session.is_solved()).sorted_by(play => {
    (min(play.of_type("restart").size, 1), play.of_type("move").size, play.played())
  })

  shown = solved.first() else plays[0]
  summary = json.object()
    .text("type", "puzzle")
    .text("level", shown.session.level())
    .int("version", version)
    .text("file", shown.file)
    .int("line", shown.line)
    .int("plays", plays.size)
    .int("solved", solved.size)
    .int("played", plays.sum(play => play.played()))
    .int("cut", cut)
    .raw_list("stuck", stuck.map(((moves, cell)) => "\{\"cell\":\"{cell}\",\"moves\":{-moves}}"))
    .finish()
  "{summary}\n{if solved.is_empty() { "" } else { lines(shown.replay) }}"
}

fn expected_round(plays: [Trimmed]) -> Text {
  var expected = "", levels = List<Bool>()
  for (level, _), group in plays.group_by(play => (play.session.is_yard, play.session.is_moved)) {
    levels.push(level)
    expected.add(expected_puzzle(group, version: levels.count(other => other == level)))
  }

  expected
}

test "a round's output is the model's, and can be read again" with scenarios {
  var rng = random.new(each(0..30))
  files = List.filled_by(3, _ => List.filled_by(rng.below(7), _ => {
    acts = random_acts(edit rng, fewer_than: 12)
    Session {
      is_yard: rng.below(2) == 0,
      is_moved: rng.below(2) == 0,
      acts: with_some_ends(edit rng, acts),
    }
  }))

  options = "--trust-undos --undo-depth 1 --window {each(1, 9)}"
  with_tool(() => {
    var plays = List<Trimmed>()
    for index, file in ["c", "a", "b"] {
      plays.append(record_and_trim(file, files[index], options))
    }

    best = run_command("--best won {options} c a b")
    expect best.exit_code == 0 and best.stdout == expected_round(plays)
    expect best.stderr.count("too late") == plays.sum(play => play.of_type("restart").size)

    again = run_command("--best won", input: best.stdout)
    expect again.exit_code == 0
    expect again.stdout.count(`"plays":1,"solved":1`) == best.stdout.count(`"end"`)
  })
}
