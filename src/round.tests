test "a play runs from its start to its end, however its entries arrive" {
  start = Entry.start("1", Map())
  win = Entry.move(5, "1", Map.of_pairs([("won", "true")]))
  var round = Round("won")
  round.add_all([start], "a", line: 1)
  round.add_all([:end(0, 0)], "a", line: 1)
  round.add_all([start], "b", line: 3)
  round.add_all([:end(0, 0), start], "b", line: 4)
  round.add_all([], "b", line: 5)
  round.add_all([win, :end(1, 1)], "b", line: 6)

  expect round.puzzles.list.size == 1
  puzzle = round.puzzles.list[0]
  expect puzzle.hint?.entries == [start, win, :end(1, 1)]
  expect puzzle.summary().origin == Origin { file: "b", line: 4 } and puzzle.summary().plays == 3
}
