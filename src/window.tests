// Plays moves from an empty board. Each is a list of changes, such as "a=1 b=null".
fn play(edit window: Window, moves: [Str]) {
  for move in moves {
    var changes = Changes()
    for change in move.words() {
      (cell, some(contents)) = change.cut('=') else panic("a change has an equals sign")
      changes[cell] = contents
    }

    var source = Trail(window.trail.end)
    source.play(0, move, changes)
    window.add(source.release())
  }
}

fn held(window: Window) -> Text { window.trail.moves.map(move => move.input).join(", ") }

fn trim(moves: [Str]) -> Text {
  var window = Window(Board(Map()))
  play(edit window, moves)
  held(window)
}

test "a stretch that returns to an earlier position is cut" {
  expect trim(["at=1", "at=2", "at=3", "at=1", "at=4"]) == "at=1, at=4"
  expect trim(["at=1", "at=2", "at=null"]) == ""
  expect trim(["at=1", "", "at=1", "at=2"]) == "at=1, at=2"
}

test "a walk that flips a switch is kept until the switch is back too" {
  expect trim(["at=1", "at=2 switch=on", "at=1"]) == "at=1, at=2 switch=on, at=1"
  expect trim(["at=1", "at=2 switch=on", "at=1", "at=2 switch=null", "at=1"]) == "at=1"
}

test "a position inside a stretch that was cut is new again" {
  expect trim(["at=1", "at=2", "at=3", "at=1", "at=3", "at=2"]) == "at=1, at=3, at=2"
}

test "the window reaches back to the end of the last move that left it, and no further" {
  var window = Window(Board(Map()))
  play(edit window, ["at=1", "at=2"])
  expect window.release().input == "at=1"

  play(edit window, ["at=null"])
  expect held(window) == "at=2, at=null"
  play(edit window, ["at=1"])
  expect held(window) == "" and window.visited.is_empty()
}

// A search found these cells, whose hashes add up to 0.
const set_twin = "a=8287 b=71214 c=67207 d=52796 e=73318 f=62632 g=3182 h=27752"
const clear_twin = "a=null b=null c=null d=null e=null f=null g=null h=null"

test "a matching fingerprint isn't enough for a cut" {
  var window = Window(Board(Map()))
  play(edit window, [set_twin])
  expect window.trail.end.fingerprint == Board(Map()).fingerprint
  expect held(window) == set_twin
}

test "cutting a position doesn't hide another that has its fingerprint" {
  expect trim(["at=1", "at=null {set_twin}", "at=1 {clear_twin}", "at=null"]) == ""
}
