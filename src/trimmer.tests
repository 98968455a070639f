// Trims a walk that starts at 0. A word is the place that the player steps to, "undo" or "restart".
fn trim(walk: Str, window: MoveLimit = 100, undo_depth: MoveLimit = 100) -> Text {
  var trimmer = Trimmer(Map.of_pairs([("at", "0")]), Limits { window, undo_depth })
  var replay = List<Text>()
  for word in walk.words() {
    match word {
      "undo" if trimmer.is_undo_too_deep() => return "too deep"
      "undo" => trimmer.undo(0)
      "restart" => if trimmer.restart(0) { replay.push("restart") }
      else => trimmer.play(0, word, Map.of_pairs([("at", "{word}")]))
    }

    while trimmer.next_move(false) is some(move) { replay.push(move.input) }
  }

  while trimmer.next_move(true) is some(move) { replay.push(move.input) }
  replay.join(" ")
}

test "an undo takes back the latest move that stands" {
  expect trim("1 2 3 undo undo 4") == "1 4"
  expect trim("1 undo undo undo 2") == "2"
}

test "an undo can land inside a round trip" {
  expect trim("1 2 3 1") == "1"
  expect trim("1 2 3 1 undo") == "1 2 3"
}

test "a restart drops the attempt, and can't be undone" {
  expect trim("1 2 restart 3") == "3"
  expect trim("1 2 restart undo") == ""
}

test "a round trip is cut if it's no longer than the window" {
  expect trim("1 2 3 1 4", window: 3) == "1 4"
  expect trim("1 2 3 1 4", window: 2) == "1 2 3 1 4"
}

test "a longer round trip is cut unless its uncut moves fill the window before it ends" {
  expect trim("1 2 1 2 1 2 1 0", window: 3) == ""
  expect trim("1 2 3 4 undo undo 0", window: 3) == ""
  expect trim("1 2 3 2 1 0", window: 4) == ""
  expect trim("1 2 3 2 1 0", window: 3) == "1 0"
}

test "an undo reaches as deep as the limit, and is refused past it" {
  expect trim("1 2 3 undo undo", undo_depth: 2) == "1"
  expect trim("1 2 undo undo undo", undo_depth: 2) == ""
  expect trim("1 2 3 undo undo undo", undo_depth: 2) == "too deep"
  expect trim("1 2 3 restart undo", undo_depth: 2) == ""
}

test "a restart stays only if moves have been given out" {
  expect trim("1 2 restart 4", window: 1, undo_depth: 1) == "4"
  expect trim("1 2 3 restart 4 restart 5", window: 1, undo_depth: 1) == "1 restart 5"
}
