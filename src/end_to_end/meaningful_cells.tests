// Which differences between two positions count: decoration, interchangeable pieces and --distinct.
import server/scenarios { CommandResult, run_command }
import ../main { with_tool }
import ./samples { left, lines }

test "swapping two crates is a round trip, unless something meaningful differs" with scenarios {
  input = lines([
    `{"type":"start","level":1,"cells":{"a":"crate#1","b":"crate#2","steps":0}}`,
    `{"type":"move","move":"lift","cells":{"a":"dust","hands":"crate#1","steps":1}}`,
    `{"type":"move","move":"slide","cells":{"a":["dust","crate#2"],"b":null,"steps":2}}`,
    `{"type":"move","move":"drop","cells":{"b":"crate#1","hands":null,"steps":3}}`,
  ])
  with_tool(() => {
    expect run_command("--ignore-cell steps --ignore-piece dust", input: input).stdout
      .contains(`"kept":0`)
    for options in [
      "--ignore-cell steps",
      "--ignore-piece dust",
      "--ignore-cell steps --ignore-piece dust --distinct crate",
    ] {
      expect run_command(options, input: input).stdout.contains(`"kept":3`)
    }
  })
}

test "a swap of crates is cut, and a walk that flips a switch is kept" with scenarios {
  input = lines([
    `{"type":"start","level":"store","cells":{"at":0,"a":"crate#1","b":"crate#2","switch":false}}`,
    `{"type":"move","move":"lift","cells":{"a":null,"hands":"crate#1"}}`,
    `{"type":"move","move":"slide","cells":{"a":"crate#2","b":null}}`,
    `{"type":"move","move":"drop","cells":{"b":"crate#1","hands":null}}`,
    `{"type":"move","move":"right","cells":{"at":1,"switch":true}}`,
    left(0),
  ])
  stdout = """
    Level store
        ~ lines 2-4: cut 3 moves (1 round trip) around a b hands
      right
      left
    Kept 2 of 5 moves.

    """
  with_tool(() => {
    expect run_command("--text", input: input) == CommandResult { stdout }
  })
}

test "a number's spelling and a list's order count, and decoration outranks --distinct"
    with scenarios {
  input = lines([
    `{"type":"start","level":"shelf","cells":{"dial":1,"stack":["a","b"],"floor":"dust#1"}}`,
    `{"type":"move","move":"turn","cells":{"dial":1.0}}`,
    `{"type":"move","move":"flip","cells":{"stack":["b","a"]}}`,
    `{"type":"move","move":"sweep","cells":{"floor":"dust#2"}}`,
  ])
  stdout = """
    Level shelf
      turn
      flip
        ~ line 4: cut 1 move
    Kept 2 of 3 moves.

    """
  with_tool(() => {
    expect run_command("--text --ignore-piece dust --distinct dust", input: input)
      == CommandResult { stdout }
  })
}

test "trading one key for another is kept, however --distinct names the keys" with scenarios {
  input = lines([
    `{"type":"start","level":1,"cells":{"hands":"key#1","floor":"key#2"}}`,
    `{"type":"move","move":"trade","cells":{"hands":"key#2","floor":"key#1"}}`,
  ])
  with_tool(() => {
    for pattern in ["key", "key#*", "key#1", "key#2"] {
      expect run_command("--distinct {pattern}", input: input).stdout.contains(`"kept":1`)
    }

    expect run_command("--distinct key#3", input: input).stdout.contains(`"kept":0`)
  })
}

test "a pattern counts wherever it comes among an option's others" with scenarios {
  input = lines([
    `{"type":"start","level":"vault","cells":{"a":"gem#1","b":"gem#2","c":"key#1","d":"key#2"}}`,
    `{"type":"move","move":"swap gems","cells":{"a":"gem#2","b":"gem#1"}}`,
    `{"type":"move","move":"swap keys","cells":{"c":"key#2","d":"key#1"}}`,
    `{"type":"move","move":"wait","cells":{"steps":3,"fx:1":"glow","e":"dust","f":"spark"}}`,
  ])
  replay = """
    Level vault
      swap gems
      swap keys
        ~ line 4: cut 1 move
    Kept 2 of 3 moves.

    """
  unused = List
    .filled_by(each(0, 100), n => "--distinct x{n} --ignore-cell x{n} --ignore-piece x{n}")
    .join(" ")
  first = "--distinct key --ignore-cell steps --ignore-piece dust"
  second = "--distinct gem --ignore-cell fx:* --ignore-piece spark"
  options = each("{first} {unused} {second}", "{unused} {second} {first} {unused}")
  with_tool(() => {
    expect run_command("--text {options}", input: input) == CommandResult { stdout: replay }
  })
}

test "a walk to fetch a fourth key is kept" with scenarios {
  input = lines([
    `{"type":"start","level":"keys","cells":{"at":0,"bag":["key#1","key#2","key#3"]}}`,
    `{"type":"move","move":"right","cells":{"at":1,"bag":["key#1","key#2","key#3","key#4"]}}`,
    left(0),
  ])
  with_tool(() => {
    expect run_command("--text", input: input)
      == CommandResult { stdout: "Level keys\n  right\n  left\nKept 2 of 2 moves.\n" }
  })
}

test "a move that logs a whole 80 by 80 board is read to its end" with scenarios {
  empty_cells = List.filled_by(80 * 80 - 1, n => "\"{n % 80},{n / 80}\":null,").join("")
  input = lines([
    `{"type":"start","level":"field","cells":{"78,79":"player"}}`,
    `{"type":"move","move":"right","cells":{` + empty_cells + `"79,79":"player"}}`,
  ])
  with_tool(() => {
    expect run_command("--text", input: input)
      == CommandResult { stdout: "Level field\n  right\nKept 1 of 1 move.\n" }
  })
}
