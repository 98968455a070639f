const hall = Summary {
  level: `"hall"`,
  version: 1,
  origin: Origin { file: "b.jsonl", line: 1 },
  plays: 3,
  solved: 2,
  played: 14,
  cut: 8,
  stuck: [Stuck { cell: "at", moves: 5 }, Stuck { cell: "lever", moves: 2 }],
}

test "a summary is one line of JSON, or two of text" {
  expect hall.json()
    == `{"type":"puzzle","level":"hall","version":1,"file":"b.jsonl","line":1,"plays":3,"solved":2,"played":14,"cut":8,"stuck":[{"cell":"at","moves":5},{"cell":"lever","moves":2}]}`
  expect hall.text() == """
    Puzzle hall, version 1 (b.jsonl, line 1)
    Solved 2 of 3 plays. Cut 8 of 14 moves, around at (5), lever (2).
    """
}

test "counts have plurals and commas, and other numbers don't" {
  single = Summary { ..hall, plays: 1, solved: 1, played: 1, cut: 0, stuck: [] }
  expect single.text().lines()[1] == "Solved 1 of 1 play. Cut 0 of 1 move."

  large = Summary {
    level: "1000",
    version: 2000,
    origin: Origin { file: "-", line: 3000 },
    plays: 5000,
    solved: 4000,
    played: 8000,
    cut: 7000,
    stuck: [Stuck { cell: "at", moves: 6000 }],
  }

  expect large.text() == """
    Puzzle 1000, version 2000 (-, line 3000)
    Solved 4,000 of 5,000 plays. Cut 7,000 of 8,000 moves, around at (6,000).
    """
}

test "any name is written safely" {
  name = "\"\n\u{1b}"
  odd = Summary {
    ..hall,
    level: json.quote(name),
    origin: Origin { file: name, line: 1 },
    stuck: [Stuck { cell: name, moves: 5 }],
  }

  shown = "\"\u{fffd}\u{fffd}"
  expect odd.text() == """
    Puzzle {shown}, version 1 ({shown}, line 1)
    Solved 2 of 3 plays. Cut 8 of 14 moves, around {shown} (5).
    """
  expect odd.json().count(`"\"\n\u001b"`) == 3
}
