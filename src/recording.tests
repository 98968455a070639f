const plain = Meaning { ignored_cells: ["camera"], ignored_pieces: ["dust"] }

fn event_of(line: Str) -> Event? { read_event(line, plain) }

fn contents_of(logged: Str) -> Text { read_contents(json.parse(logged).root(), plain) }

test "each kind of line is read, and fields that the game adds are skipped" {
  expect event_of(`{"type":"start","level":3,"cells":{"a":"wall"}}`)
    == :start("3", Map.of_pairs([("a", `"wall"`)]))
  expect event_of(`{"type":"move","ms":40,"move":{"click": [1, 2]},"cells":{"a":null}}`)
    == :move(`{"click":[1,2]}`, Map.of_pairs([("a", "null")]))
  expect event_of(`{"type":"undo"}`) == :undo(none)
  expect event_of(`{"type":"undo","cells":{}}`) == :undo(Changes())
  expect event_of(`{"type":"undo","cells":{"camera":1}}`) == :undo(Changes())
  expect event_of(`{"type":"restart"}`) == :restart(none)
  expect event_of(`{"type":"end"}`) == :end(none)
  expect event_of(each(" ", `{"type":"note","after":2}`, `{"type":"puzzle","level":1}`)) is none
}

test "the same contents get the same spelling" {
  expect contents_of("[]") == contents_of("null")
  expect contents_of(`["key"]`) == contents_of(`"k\u0065y"`)
  expect contents_of(`[ "goal", 2, true ]`) == `["goal",2,true]`
}

test "decoration and the numbers on pieces are left out" {
  expect contents_of(`["dust","crate#4"]`) == `"crate"`
  expect contents_of(`"dust"`) == "null"
  expect event_of(`{"type":"move","move":1,"cells":{"camera":{"x":1}}}`) == :move("1", Map())
}

table Piece | logged: Str | meant: Str? {
  dust      | `"dust"`    | none
  key       | `"key#1"`   | `"key"`
  other_key | `"key#2"`   | `"key"`
  unnamed   | `""`        | `""`
  zero      | `0`         | `0`
  off       | `false`     | `false`
}

fn check_pieces(pieces: [Piece]) {
  meant = pieces.filter_map(piece => piece.meant)
  expect contents_of("[{pieces.map(piece => piece.logged).join(",")}]") == match meant.size {
    0 => "null"
    1 => "{meant[0]}"
    else => "[{meant.join(",")}]"
  }
}

test "a list keeps each of its meaningful pieces, in order" (pieces: List<Piece>) {
  check_pieces(pieces)
}

test "a piece counts however many come before it" {
  check_pieces(List.filled(each(3, 2000), each(Piece.all)) + [Piece.key])
}

test "different contents stay different" {
  contents = ["null", `"null"`, `""`, "0", `"0"`, "false", `["a","b"]`, `["b","a"]`, `"a\",\"b"`]
  expect Set.of(contents.map(logged => contents_of(logged))).size == contents.size
}

test "a line that doesn't fit the format is refused" {
  expect event_of(
    each(
      `{"type":"redo"}`,
      `{"move":"up","cells":{}}`,
      `{"type":"start","cells":{}}`,
      `{"type":"move","cells":{}}`,
      `{"type":"move","move":"up"}`,
      `{"type":"move","move":"up","cells":[]}`,
      `{"type":"move","move":"up","cells":{"a":{"id":1}}}`,
      `{"type":"move","move":"up","cells":{"a":[["x"]]}}`,
      `{"type":"move","move":"up","cells":{"a":"x","a":null}}`,
      `{"type":"move","move":"up","cel`,
      `{"type":"move","move":"up","cells":{"a":"\ud800"}}`,
      "[]",
    )
  ) fails json.Error { .. }
}
