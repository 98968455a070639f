fn Tally.count(edit self, cell: Str, times: Int = 1) {
  for _ in 0..times { @merge(Tally.of(Map.of_pairs([(copy cell, "1")]))) }
}

test "a thousand cells are counted exactly" {
  var tally = Tally()
  for cell in 0..1000 { tally.count("{cell}") }
  tally.count("999")
  expect tally.times_changed.size == 1000 and tally.times_changed.values().sum() == 1001
  expect tally.busiest(3) == ["999", "0", "1"]
}

test "busy cells stand out among more than can be counted" {
  var tally = Tally()
  tally.count("early", times: 20)
  for cell in 0..5000 {
    tally.count("{cell}")
    if cell % 100 == 0 { tally.count("steady") }
  }

  expect tally.busiest(2) == ["steady", "early"]
}

test "a cell that gets busy late overtakes those that were busy first" {
  var tally = Tally()
  for cell in 0..1000 { tally.count("early {cell}", times: 8) }
  for cell in 0..5000 {
    tally.count("{cell}")
    if cell % 100 == 0 { tally.count("late") }
  }

  expect tally.busiest(1) == ["late"]
}

test "one move can change more cells than can be counted" {
  changes: Changes = Map.of_pairs(List.filled_by(3000, cell => ((2999 - cell).zero_pad(4), "1")))
  expect Tally.of(changes).busiest(3) == ["0000", "0001", "0002"]
}
