import ./counts { Counts, Lines }
import ./replay { Note }

const win = Entry.move(2, "1", Map.of_pairs([("won", "true")]))

fn note(moves: Int, around: List<Text> = []) -> Entry {
  :note(Note { after: 0, lines: Lines { first: 2, last: 2 }, counts: Counts { moves }, around })
}

// The plays start on lines 0, 1 and so on.
fn puzzle_of(replays: [List<Entry>]) -> Puzzle {
  plays = List.filled_by(replays.size, line => {
    kept = replays[line].count(entry => entry is :move(_, _, _))
    cut = replays[line].sum(entry => if entry is :note(noted) { noted.counts.moves } else { 0 })
    entries = [Entry.start("1", Map())] + replays[line] + [Entry.end(kept + cut, kept)]
    Play(Origin { file: "a", line }, entries, goal: "won")
  })

  var puzzle = Puzzle(plays[0], version: 1)
  for play in plays[1..] { puzzle.add(play) }
  puzzle
}

test "the hint is the first of the best solved plays, and every play is counted" {
  puzzle = puzzle_of([[], [win, win], [note(3), win], [note(2), win], [win, note(2)], [note(1)]])
  expect puzzle.hint?.entries == [Entry.start("1", Map()), note(2), win, :end(3, 1)]
  expect puzzle.summary() == Summary {
    level: "1",
    version: 1,
    origin: Origin { file: "a", line: 3 },
    plays: 6,
    solved: 4,
    played: 13,
    cut: 8,
    stuck: [],
  }
}

test "a puzzle that nobody solved has no hint, and points to its first play" {
  puzzle = puzzle_of([[note(1)], []])
  expect puzzle.hint is none and puzzle.summary().origin.line == 0
}

test "each note credits its first cell, and three cells are listed, with ties in order of name" {
  puzzle = puzzle_of([
    [note(2, ["z", "a"]), win, note(3, ["d"]), win, note(9)],
    [note(3, ["c", "a"])],
    [note(3, ["b"]), win, note(2, ["z"])],
  ])
  expect puzzle.summary().stuck.map(stuck => "{stuck.cell} {stuck.moves}") == ["z 4", "b 3", "c 3"]
}

test "credits are exact however many cells have them" {
  puzzle = puzzle_of(List.filled_by(3001, index => [note(1, ["{index % 3000}"])]))
  expect puzzle.summary().stuck.map(stuck => "{stuck.cell} {stuck.moves}") == ["0 2", "1 1", "10 1"]
}
