import ./board { Changes }

fn won(contents: Text) -> Changes { Map.of_pairs([("won", contents)]) }

fn play_of(first: Changes, middle: [Entry], played: Int = 9) -> Play {
  end = Entry.end(played, middle.count(entry => entry is :move(_, _, _)))
  Play(Origin { file: "a", line: 1 }, [Entry.start("1", first)] + middle + [end], goal: "won")
}

fn set(cells: Changes) -> Entry { :move(2, "1", cells) }

test "a play is solved if its goal ends up holding just true" {
  expect play_of(Map(), [set(won("true")), set(Map())]).is_solved
  expect play_of(won("true"), []).is_solved

  contents = each("null", "false", "1", `"true"`, `[true,true]`)
  expect not play_of(Map(), [set(won("true")), set(won(contents))]).is_solved
  expect not play_of(Map.of_pairs([("Won", "true"), ("wonder", "true")]), []).is_solved
}

test "a restart puts the goal back as it began" {
  expect not play_of(Map(), [set(won("true")), :restart(3)]).is_solved
  expect play_of(won("true"), [set(won("null")), :restart(3)]).is_solved
}

test "plays rank by restarts, then by kept moves, and then by played moves" {
  move = set(won("true"))
  ranked = [
    play_of(Map(), [move], played: 8),
    play_of(Map(), [move], played: 9),
    play_of(Map(), [move, move, move, move, move], played: 5),
    play_of(Map(), [move, :restart(3), move, :restart(5), move], played: 7),
    play_of(Map(), [move, :restart(3), move, move, move], played: 4),
  ]
  a = each(0..ranked.size)
  b = each(0..ranked.size)
  expect ranked[a].beats(ranked[b]) == (a < b)
}
