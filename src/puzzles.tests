import ./play { Origin }

fn play_of(level: Text, cells: [(Text, Text)]) -> Play {
  Play(Origin { file: "a", line: 1 }, [:start(level, Map.of_pairs(cells)), :end(0, 0)], goal: "won")
}

test "each level's starting positions are its versions, in order of first appearance" {
  var puzzles = Puzzles()
  puzzles.add(play_of("2", [("a", "1"), ("b", "2")]))
  puzzles.add(play_of("1", [("a", "1"), ("b", "2")]))
  puzzles.add(play_of("2", [("a", "2"), ("b", "1")]))
  puzzles.add(play_of("2", [("b", "2"), ("a", "1")]))
  puzzles.add(play_of("2", [("a", "1")]))
  puzzles.add(play_of(`"2"`, [("a", "1")]))
  puzzles.add(play_of("2", [("a", "1")]))
  expect puzzles.list.map(puzzle => "{puzzle.level} v{puzzle.version}: {puzzle.summary().plays}")
    == ["2 v1: 2", "1 v1: 1", "2 v2: 1", "2 v3: 2", `"2" v1: 1`]
}
