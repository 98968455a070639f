// Generated playtests on a board with two meaningful cells, a and b, and a decorative one. The
// checks here keep whole positions, and share no code with the program.
import json
import random
import ./meaning { Meaning }

table Contents | logged: Str          | meant: Str {
  nothing      | `null`               | `null`
  dust         | `"dust"`             | `null`
  crate        | `"crate#1"`          | `"crate"`
  other_crate  | `["dust","crate#2"]` | `"crate"`
  key          | `"key"`              | `"key"`
}

type Step = set_a(Contents) | set_b(Contents) | set_both(Contents, Contents) | undo | restart
type SmallLimit = Int where 1 <= it <= 6
data Position { a: Text = "null", b: Text = "null" }
data Played { line: Int, from: Position, to: Position }

const start_line = `{"type":"start","level":1,"cells":{}}`

fn move_line(line: Int, cells: Str) -> Text {
  "\{\"type\":\"move\",\"move\":{line},\"line\":{line},\"cells\":\{{cells}}}"
}

fn log_of(steps: [Step]) -> List<Text> {
  var log: List<Text> = [start_line]
  for step in steps {
    line = log.size + 1
    log.push(match step {
      :set_a(a) => move_line(line, "\"a\":{a.logged},\"clock\":{line}")
      :set_b(b) => move_line(line, "\"b\":{b.logged}")
      :set_both(a, b) => move_line(line, "\"a\":{a.logged},\"b\":{b.logged}")
      :undo => `{"type":"undo"}`
      :restart => `{"type":"restart"}`
    })
  }

  log
}

// The program's replay, or none if it refused an undo as too deep.
fn trim(log: [Text], limits: Limits) -> List<Text>? {
  meant = Meaning { ignored_cells: ["clock"], ignored_pieces: ["dust"] }
  var filter = Filter(limits), replay = List<Text>()
  for index, line in log {
    event = recording.read_event(line, meant) else continue
    filter.follow(index + 1, event, entry => replay.push(entry.json())) catch problem {
      expect problem == :undo_too_deep
      return none
    }
  }

  filter.end_level(entry => replay.push(entry.json()))
  replay
}

// Follows a playtest as the game does. Returns the position after each line, from line 1.
fn positions_of(steps: [Step]) -> List<Position> {
  var positions: List<Position> = [Position {}], earlier = List<Position>(), now = Position {}
  for step in steps {
    if step is not (:undo | :restart) { earlier.push(now) }
    match step {
      :set_a(a) => now.a = a.meant
      :set_b(b) => now.b = b.meant
      :set_both(a, b) => now = Position { a: a.meant, b: b.meant }
      :undo => if earlier.pop() is some(before) { now = before }
      :restart => {
        now = Position {}
        earlier.clear()
      }
    }

    positions.push(now)
  }

  positions
}

// Watches the replay as a player would, without asking how it was trimmed.
fn check_no_harm(steps: [Step], limits: Limits) {
  replay = trim(log_of(steps), limits) else return
  positions = positions_of(steps)
  var now = Position {}, visited: List<Position> = [Position {}], accounted = 0
  for text in replay {
    entry = json.parse(text)
    match entry.at("type").text() {
      "move" => {
        expect now == positions[entry.at("line").int() - 2]
        if entry.at("cells").get("a") is some(a) { now.a = a.json() }
        if entry.at("cells").get("b") is some(b) { now.b = b.json() }
        if limits.window >= steps.size { expect not visited.has(now) }
        visited.push(now)
        accounted += 1
      }
      "restart" => now = Position {}
      "note" => accounted += entry.at("moves").int()
      else => {}
    }
  }

  expect now == positions[steps.size]
  expect accounted == steps.count(step => step is not (:undo | :restart))
}

// What README.md says is kept, worked out on whole positions.
data Model {
  history: List<Played> = [],
  window: List<Played> = [],
  kept: List<Played> = [],
  late_restarts: List<Int> = [],
  round_trip_ends: List<Int> = [],
}

fn Model.pass_on(edit self, window: Int) {
  if @window.size == window { @kept.push(@window.remove(0)) }
  move = @history.remove(0)
  @window.push(move)
  first = @window.find_where(held => held.from == move.to) else return
  if first < @window.size - 1 { @round_trip_ends.push(move.line) }
  @window.truncate(first)
}

fn model_of(steps: [Step], positions: [Position], limits: Limits) -> Model? {
  var model = Model {}, standing = 0, kept_before_attempt = 0
  for index, step in steps {
    line = index + 2
    match step {
      :undo => if standing > 0 {
        _ = try model.history.pop()
        standing -= 1
      }
      :restart => {
        if model.kept.size > kept_before_attempt { model.late_restarts.push(line) }
        model = Model { ..model, history: [], window: [] }
        standing = 0
        kept_before_attempt = model.kept.size
      }
      else => {
        model.history.push(Played { line, from: positions[index], to: positions[index + 1] })
        standing += 1
        if model.history.size > limits.undo_depth { model.pass_on(limits.window) }
      }
    }
  }

  while not model.history.is_empty() { model.pass_on(limits.window) }
  model.kept.extend(model.window)
  model
}

// The entries for lines `first` to `last`, none of which is a kept move.
fn Model.gap(self, steps: [Step], positions: [Position], first: Int, last: Int) -> List<Text> {
  if first > last { return [] }

  var entries = List<Text>(), moves = 0, trips = 0, undos = 0, restarts = 0, a = 0, b = 0
  for line in first..=last {
    if @late_restarts.has(line) { entries.push("\{\"type\":\"restart\",\"line\":{line}}") }
    if @round_trip_ends.has(line) { trips += 1 }
    match steps[line - 2] {
      :undo => undos += 1
      :restart => {
        restarts += 1
        trips = 0
      }
      else => {
        moves += 1
        if positions[line - 2].a != positions[line - 1].a { a += 1 }
        if positions[line - 2].b != positions[line - 1].b { b += 1 }
      }
    }
  }

  var around = List<Text>()
  if a > 0 { around.push(`"a"`) }
  if b > 0 {
    around.insert(if b > a { 0 } else { around.size }, `"b"`)
  }

  after = @kept.count(move => move.line < first)
  entries.push(
    "\{\"type\":\"note\",\"after\":{after},\"lines\":[{first},{last}],\"moves\":{moves},"
      + "\"round_trips\":{trips},\"undos\":{undos},\"restarts\":{restarts},"
      + "\"around\":[{around.join(",")}]}"
  )
  entries
}

fn expected_replay(steps: [Step], limits: Limits) -> List<Text>? {
  positions = positions_of(steps)
  model = try model_of(steps, positions, limits)
  var replay: List<Text> = [start_line], next_line = 2
  for move in model.kept {
    var cells = List<Text>()
    if move.from.a != move.to.a { cells.push("\"a\":{move.to.a}") }
    if move.from.b != move.to.b { cells.push("\"b\":{move.to.b}") }
    replay.append(model.gap(steps, positions, next_line, move.line - 1))
    replay.push(move_line(move.line, cells.join(",")))
    next_line = move.line + 1
  }

  replay.append(model.gap(steps, positions, next_line, steps.size + 1))
  played = steps.count(step => step is not (:undo | :restart))
  replay.push("\{\"type\":\"end\",\"played\":{played},\"kept\":{model.kept.size}}")
  replay
}

fn check(steps: [Step], limits: Limits) {
  check_no_harm(steps, limits)
  expect trim(log_of(steps), limits) == expected_replay(steps, limits)
}

test "a playtest that fits in the window" (steps: List<Step>) {
  check(steps, Limits { window: steps.size + 1, undo_depth: steps.size + 1 })
}

test "a playtest that overflows the window" (
  steps: List<Step>,
  window: SmallLimit,
  undo_depth: SmallLimit,
) {
  check(steps, Limits { window, undo_depth })
}

// Generated lists restart too often for many moves to leave the window.
test "long playtests with few restarts" {
  var rng = random.new(each(0..20))
  steps = List.filled_by(150, _ => {
    contents = Contents.all[rng.below(Contents.all.size)]
    match rng.below(40) {
      0 => Step.restart
      1..=5 => Step.undo
      6..=22 => Step.set_a(contents)
      else => Step.set_b(contents)
    }
  })

  check(steps, Limits { window: each(1, 2, 4, 150), undo_depth: each(3, 8) })
}

test "trimming a replay again cuts nothing" (steps: List<Step>) {
  limits = Limits { window: steps.size + 1, undo_depth: steps.size + 1 }
  replay = trim(log_of(steps), limits) else panic("no undo is too deep")
  again = trim(replay, limits) else panic("a replay has no undos")
  expect again.size == replay.count(line => not line.contains("note"))
  expect not again.any(line => line.contains("note"))
}

// Changes one byte of a valid log, or cuts its line short there.
test "a damaged line is read or refused, and never crashes the program" (
  steps: List<Step>,
  place: u16,
  byte: u8?,
) {
  var log = copy log_of(steps).join("\n").bytes
  index = Int(place) % log.size
  if byte is some(damage) { log[index] = damage } else { log.truncate(index) }

  var filter = Filter(Limits { window: 2, undo_depth: 2 })
  for line in log.split('\n') {
    event = (recording.read_event(line, Meaning {}) catch _ { return }) else continue
    filter.follow(0, event, entry => {
      expect json.find_error(entry.json(), from_request: false) is none
    }) catch _ {
      return
    }
  }
}
