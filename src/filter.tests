// Generated playtests on a board with two meaningful cells, a and b, and a decorative one. The
// checks here keep whole positions, and share no code with the program.
import json
import random
import ./meaning { Meaning }

table Contents | logged: Str          | meant: Str {
  nothing      | `null`               | `null`
  dust         | `"dust"`             | `null`
  crate        | `"crate#1"`          | `"crate"`
  other_crate  | `["dust","crate#2"]` | `"crate"`
  key          | `"key"`              | `"key"`
}

// Which cells the game lists on an undo or a restart.
type Listed = no_cells | changed_cells | all_cells

type Step =
  | set_a(Contents)
  | set_b(Contents)
  | set_both(Contents, Contents)
  | undo(Listed)
  | restart(Listed)

// One level's part of a recording.
data Playtest { first_a: Contents = :nothing, steps: List<Step>, has_end_line: Bool = false }

// How a game's undo may differ from the one that the program follows.
data UndoRule { skips_bumps: Bool = false, undoes_restarts: Bool = false }

type SmallLimit = Int where 1 <= it <= 6
data Position { a: Text = "null", b: Text = "null" }
data Played { line: Int, from: Position, to: Position }

fn Step.is_move(self) -> Bool { self is not (:undo(_) | :restart(_)) }

fn start_line(a: Str) -> Text {
  cells = if a == "null" { "" } else { "\"a\":{a}" }
  "\{\"type\":\"start\",\"level\":1,\"cells\":\{{cells}}}"
}

fn move_line(line: Int, cells: Str) -> Text {
  "\{\"type\":\"move\",\"move\":{line},\"line\":{line},\"cells\":\{{cells}}}"
}

fn changed_cells(from: Position, to: Position) -> Text {
  var cells = List<Text>()
  if from.a != to.a { cells.push("\"a\":{to.a}") }
  if from.b != to.b { cells.push("\"b\":{to.b}") }
  cells.join(",")
}

// An undo, a restart or an end.
fn checked_line(kind: Str, listed: Listed, from: Position, to: Position) -> Text {
  cells = match listed {
    :no_cells => return "\{\"type\":\"{kind}\"}"
    :changed_cells => changed_cells(from, to)
    :all_cells => "\"clock\":0,\"b\":{to.b},\"a\":{to.a}".replace("crate", "crate#3")
  }

  "\{\"type\":\"{kind}\",\"cells\":\{{cells}}}"
}

// Lines of this kind whose cells lead to each possible position, with that position.
fn lines_to_each_position(kind: Str, from: Position) -> List<(Text, Position)> {
  var lines = List<(Text, Position)>()
  for a in [Contents.nothing, :crate, :key] {
    for b in [Contents.nothing, :crate, :key] {
      to = Position { a: a.meant, b: b.meant }
      for listed in [Listed.changed_cells, :all_cells] {
        lines.push((checked_line(kind, listed, from, to), to))
      }
    }
  }

  lines
}

fn log_of(playtest: Playtest, lines_before: Int = 0, rule: UndoRule = UndoRule {}) -> List<Text> {
  positions = positions_of(playtest, rule)
  var log: List<Text> = [start_line(playtest.first_a.logged)]
  for index, step in playtest.steps {
    line = lines_before + log.size + 1
    log.push(match step {
      :set_a(a) => move_line(line, "\"a\":{a.logged},\"clock\":{line}")
      :set_b(b) => move_line(line, "\"b\":{b.logged}")
      :set_both(a, b) => move_line(line, "\"a\":{a.logged},\"b\":{b.logged}")
      :undo(listed) => checked_line("undo", listed, positions[index], positions[index + 1])
      :restart(listed) => checked_line("restart", listed, positions[index], positions[index + 1])
    })
  }

  if playtest.has_end_line { log.push(`{"type":"end"}`) }
  log
}

data Run { replay: List<Text>, problem: Problem? = none }

fn run(log: [Text], limits: Limits) -> Run {
  meant = Meaning { ignored_cells: ["clock"], ignored_pieces: ["dust"] }
  var filter = Filter(limits), replay = List<Text>()
  for index, line in log {
    event = recording.read_event(line, meant) else continue
    entries = filter.follow(index + 1, event) catch problem { return Run { replay, problem } }
    replay.append(entries.map(entry => entry.json()))
  }

  replay.append(filter.finish().map(entry => entry.json()))
  Run { replay }
}

type Outcome = replay(List<Text>) | refused(Problem)

fn trim(log: [Text], limits: Limits) -> Outcome {
  Run { replay, problem } = run(log, limits)
  if problem is some(reason) { :refused(reason) } else { :replay(replay) }
}

// Follows a playtest as the game does. Returns the position after each line, from line 1.
fn positions_of(playtest: Playtest, rule: UndoRule = UndoRule {}) -> List<Position> {
  first = Position { a: playtest.first_a.meant }
  var positions: List<Position> = [first], earlier = List<Position>(), now = first
  for step in playtest.steps {
    if step.is_move() { earlier.push(now) }
    match step {
      :set_a(a) => now.a = a.meant
      :set_b(b) => now.b = b.meant
      :set_both(a, b) => now = Position { a: a.meant, b: b.meant }
      :undo(_) => if earlier.pop() is some(before) { now = before }
      :restart(_) => {
        if rule.undoes_restarts { earlier.push(now) } else { earlier.clear() }
        now = first
      }
    }

    if rule.skips_bumps and step.is_move() and earlier.last() == now { earlier.pop() }
    positions.push(now)
  }

  positions
}

// The moves that were never undone, for each attempt at the level.
fn attempts_of(steps: [Step], positions: [Position]) -> List<List<Played>> {
  var attempts = List<List<Played>>(), attempt = List<Played>()
  for index, step in steps {
    match step {
      :undo(_) => attempt.pop()
      :restart(_) => attempts.push(replace(edit attempt, []))
      else =>
        attempt.push(Played { line: index + 2, from: positions[index], to: positions[index + 1] })
    }
  }

  attempts + [attempt]
}

// Whether the first move begins a round trip that fits in the window, as rule 4 of NOTES.md has it.
fn begins_round_trip(moves: [Played], window: Int) -> Bool {
  var standing = List<Played>()
  for move in moves {
    if standing.size == window { return false }
    standing.push(move)
    if standing.find_where(earlier => earlier.from == move.to) is some(first) {
      standing.truncate(first)
    }

    if standing.is_empty() { return true }
  }

  false
}

fn check_no_wandering(kept_lines: [Int], attempts: [List<Played>], window: Int) {
  for line in kept_lines {
    // This is empty if the move was undone.
    onward = attempts.flat_map(attempt => {
      copy attempt[(attempt.find_where(move => move.line == line) else attempt.size)..]
    })

    expect not onward.is_empty()
    expect not begins_round_trip(onward, window)
  }
}

// Watches the replay as a player would, without asking how it was trimmed. Returns the positions
// that it passes through.
fn check_positions(replay: [Text], positions: [Position]) -> List<Position> {
  var now = positions[0], visited: List<Position> = [positions[0]]
  for text in replay {
    entry = json.parse(text)
    match entry.at("type").text() {
      "move" => {
        expect now == positions[entry.at("line").int() - 2]
        if entry.at("cells").get("a") is some(a) { now.a = a.json() }
        if entry.at("cells").get("b") is some(b) { now.b = b.json() }
        visited.push(now)
      }
      "restart" => now = positions[0]
      else => {}
    }
  }

  expect now == positions.last()
  visited
}

fn check_no_harm(playtest: Playtest, limits: Limits) {
  :replay(replay) = trim(log_of(playtest), limits) else return
  steps = playtest.steps
  positions = positions_of(playtest)
  visited = check_positions(replay, positions)
  if limits.window >= steps.size { expect Set.of(visited).size == visited.size }

  var kept_lines = List<Int>(), noted = 0
  for text in replay {
    entry = json.parse(text)
    match entry.at("type").text() {
      "move" => kept_lines.push(entry.at("line").int())
      "note" => noted += entry.at("moves").int()
      else => {}
    }
  }

  expect kept_lines.size + noted == steps.count(step => step.is_move())
  check_no_wandering(kept_lines, attempts_of(steps, positions), limits.window)
}

// What README.md says is kept, worked out on whole positions. Its lines count from the level's
// start line, until they're written.
data Model {
  lines_before: Int,
  history: List<Played> = [],
  window: List<Played> = [],
  kept: List<Played> = [],
  late_restarts: List<Int> = [],
  round_trip_ends: List<Int> = [],
}

fn Model.pass_on(edit self, window: Int) {
  if @window.size == window { @kept.push(@window.remove(0)) }
  move = @history.remove(0)
  @window.push(move)
  first = @window.find_where(held => held.from == move.to) else return
  if first < @window.size - 1 { @round_trip_ends.push(move.line) }
  @window.truncate(first)
}

fn model_of(
  steps: [Step],
  positions: [Position],
  limits: Limits,
  lines_before: Int,
  is_retry: Bool,
) -> Model {
  var model = Model { lines_before }, standing = 0, kept_before_attempt = 0
  for index, step in steps {
    line = index + 2
    match step {
      :undo(listed) => {
        is_unclear = if standing > 0 {
          move = model.history.pop() else fail Problem.undo_too_deep
          standing -= 1
          move.from == move.to
        } else {
          is_retry or steps[..index].any(earlier => earlier is :restart(_))
        }

        if is_unclear and listed is :no_cells and not limits.trusts_undos {
          fail Problem.unclear_undo
        }
      }
      :restart(_) => {
        if model.kept.size > kept_before_attempt { model.late_restarts.push(line) }
        model = Model { ..model, history: [], window: [] }
        standing = 0
        kept_before_attempt = model.kept.size
      }
      else => {
        model.history.push(Played { line, from: positions[index], to: positions[index + 1] })
        standing += 1
        if model.history.size > limits.undo_depth { model.pass_on(limits.window) }
      }
    }
  }

  while not model.history.is_empty() { model.pass_on(limits.window) }
  model.kept.extend(model.window)
  model
}

// The entries for lines `first` to `last`, none of which is a kept move.
fn Model.gap(self, steps: [Step], positions: [Position], first: Int, last: Int) -> List<Text> {
  if first > last { return [] }

  var entries = List<Text>(), moves = 0, trips = 0, undos = 0, restarts = 0, a = 0, b = 0
  for line in first..=last {
    if @late_restarts.has(line) {
      entries.push("\{\"type\":\"restart\",\"line\":{@lines_before + line}}")
    }

    if @round_trip_ends.has(line) { trips += 1 }
    match steps[line - 2] {
      :undo(_) => undos += 1
      :restart(_) => {
        restarts += 1
        trips = 0
      }
      else => {
        moves += 1
        if positions[line - 2].a != positions[line - 1].a { a += 1 }
        if positions[line - 2].b != positions[line - 1].b { b += 1 }
      }
    }
  }

  var around = List<Text>()
  if a > 0 { around.push(`"a"`) }
  if b > 0 {
    around.insert(if b > a { 0 } else { around.size }, `"b"`)
  }

  after = @kept.count(move => move.line < first)
  lines = "{@lines_before + first},{@lines_before + last}"
  entries.push(
    "\{\"type\":\"note\",\"after\":{after},\"lines\":[{lines}],\"moves\":{moves},"
      + "\"round_trips\":{trips},\"undos\":{undos},\"restarts\":{restarts},"
      + "\"around\":[{around.join(",")}]}"
  )
  entries
}

fn expected_outcome(
  playtest: Playtest,
  limits: Limits,
  lines_before: Int = 0,
  is_retry: Bool = false,
) -> Outcome {
  steps = playtest.steps
  positions = positions_of(playtest)
  model = model_of(steps, positions, limits, lines_before, is_retry) catch problem {
    return :refused(problem)
  }

  var replay: List<Text> = [start_line(playtest.first_a.meant)], next_line = 2
  for move in model.kept {
    replay.append(model.gap(steps, positions, next_line, move.line - 1))
    replay.push(move_line(lines_before + move.line, changed_cells(move.from, move.to)))
    next_line = move.line + 1
  }

  replay.append(model.gap(steps, positions, next_line, steps.size + 1))
  played = steps.count(step => step.is_move())
  replay.push("\{\"type\":\"end\",\"played\":{played},\"kept\":{model.kept.size}}")
  :replay(replay)
}

fn check(playtest: Playtest, limits: Limits) {
  check_no_harm(playtest, limits)
  expect trim(log_of(playtest), limits) == expected_outcome(playtest, limits)
}

// One playtest of several in a recording. A retry has a restart line in place of its start line.
data Part { playtest: Playtest, retry_line: Text? = none }

fn check_parts(parts: [Part], limits: Limits) {
  var log = List<Text>(), expected = Outcome.replay([])
  for part in parts {
    if expected is :replay(earlier) {
      is_retry = part.retry_line is not none
      next = expected_outcome(part.playtest, limits, log.size, is_retry)
      expected = if next is :replay(more) { :replay(earlier + more) } else { next }
    }

    var lines = log_of(part.playtest, lines_before: log.size)
    if part.retry_line is some(line) { lines[0] = line }
    log.append(lines)
  }

  expect trim(log, limits) == expected
}

fn trusting(limits: Limits) -> Limits { Limits { ..limits, trusts_undos: true } }

// Many playtests have an unclear undo somewhere, and only a trusting run gets to their end.
fn both_ways(limits: Limits) -> [Limits; 2] { [limits, trusting(limits)] }

fn limits_that_fit(playtest: Playtest) -> Limits {
  Limits { window: playtest.steps.size + 1, undo_depth: playtest.steps.size + 1 }
}

// Each number below `choices.size.pow(size)` gives a different sequence.
fn nth_sequence(number: Int, choices: [Step], size: Size) -> List<Step> {
  List.filled_by(size, index => choices[number / choices.size.pow(index) % choices.size])
}

test "a playtest that fits in the window" (playtest: Playtest) {
  for limits in both_ways(limits_that_fit(playtest)) { check(playtest, limits) }
}

test "a playtest that overflows the window" (
  playtest: Playtest,
  window: SmallLimit,
  undo_depth: SmallLimit,
) {
  for limits in both_ways(Limits { window, undo_depth }) { check(playtest, limits) }
}

test "nothing carries over from one level to the next" (
  playtests: [Playtest; 3],
  window: SmallLimit,
  undo_depth: SmallLimit,
) {
  parts = playtests.map(playtest => Part { playtest })
  for limits in both_ways(Limits { window, undo_depth }) { check_parts(parts, limits) }
}

test "a restart after an end line begins the level again, as a start line would" (
  first_a: Contents,
  attempts: [(Listed, List<Step>); 3],
  window: SmallLimit,
  undo_depth: SmallLimit,
) {
  var parts = List<Part>(), ended_at: Position? = none
  for (listed, steps) in attempts {
    playtest = Playtest { first_a, steps, has_end_line: true }
    positions = positions_of(playtest)
    retry_line = ended_at.map(from => checked_line("restart", listed, from, positions[0]))
    parts.push(Part { playtest, retry_line })
    ended_at = positions.last()
  }

  for limits in both_ways(Limits { window, undo_depth }) { check_parts(parts, limits) }
}

test "an undo or a restart is refused just when its cells lead somewhere else" (
  first_a: Contents,
  steps: List<Step>,
  is_undo: Bool,
) {
  playtest = Playtest { first_a, steps }
  (kind, step, problem) = if is_undo {
    ("undo", Step.undo(:no_cells), Problem.wrong_undo)
  } else {
    ("restart", Step.restart(:no_cells), Problem.wrong_restart)
  }

  positions = positions_of(Playtest { first_a, steps: steps + [step] })
  for (last_line, logged) in lines_to_each_position(kind, positions[steps.size]) {
    outcome = run(log_of(playtest) + [last_line], trusting(limits_that_fit(playtest)))
    is_right = logged == positions[steps.size + 1]
    expect outcome.problem == if is_right { none } else { problem }
    expect outcome.replay.any(line => line.contains(`"end"`)) == is_right
  }
}

test "an end line is refused just when its cells disagree with the board" (
  first_a: Contents,
  steps: List<Step>,
) {
  playtest = Playtest { first_a, steps }
  limits = trusting(limits_that_fit(playtest))
  now = positions_of(playtest)[steps.size]
  for (last_line, logged) in lines_to_each_position("end", now) {
    outcome = run(log_of(playtest) + [last_line], limits)
    if logged == now {
      expect outcome == run(log_of(playtest), limits)
    } else {
      expect outcome.problem is :wrong_end and outcome.replay == [start_line(first_a.meant)]
    }
  }
}

test "whatever a game's undo takes back, its replay is right or an undo is refused" {
  rule = UndoRule { skips_bumps: each(false, true), undoes_restarts: each(false, true) }
  choices = [
    Step.set_a(:key),
    :set_a(:nothing),
    :undo(:no_cells),
    :undo(:changed_cells),
    :restart(:no_cells),
  ]
  for number in 0..choices.size.pow(5) {
    playtest = Playtest { steps: nth_sequence(number, choices, size: 5) }
    outcome = run(log_of(playtest, rule: rule), limits_that_fit(playtest))
    if outcome.problem is some(problem) {
      expect problem is :unclear_undo | :wrong_undo
    } else {
      _ = check_positions(outcome.replay, positions_of(playtest, rule))
    }
  }
}

// Generated lists restart too often for many moves to leave the window.
test "long playtests with few restarts" {
  var rng = random.new(each(0..20))
  steps = List.filled_by(150, index => {
    contents = Contents.all[rng.below(Contents.all.size)]
    listed = Listed.all[index % Listed.all.size]
    match rng.below(40) {
      0 => Step.restart(listed)
      1..=5 => Step.undo(listed)
      6..=22 => Step.set_a(contents)
      else => Step.set_b(contents)
    }
  })

  for limits in both_ways(Limits { window: each(1, 2, 4, 150), undo_depth: each(3, 8) }) {
    check(Playtest { steps }, limits)
  }
}

test "every walk of six moves among four positions" {
  places = [
    Step.set_both(:nothing, :nothing),
    :set_both(:key, :nothing),
    :set_both(:nothing, :key),
    :set_both(:key, :key),
  ]
  limits = Limits { window: each(1..=4), undo_depth: 1 }

  // It makes no difference which of the other positions the first move goes to.
  for walk in 0..places.size.pow(5) {
    check(Playtest { steps: [places[1]] + nth_sequence(walk, places, size: 5) }, limits)
  }
}

test "trimming a replay again cuts nothing" (steps: List<Step>) {
  limits = trusting(limits_that_fit(Playtest { steps }))
  :replay(replay) = trim(log_of(Playtest { steps }), limits) else panic("no undo is too deep")
  :replay(again) = trim(replay, limits) else panic("a replay has no undos")
  expect again.size == replay.count(line => not line.contains("note"))
  expect not again.any(line => line.contains("note"))
}

// Changes one byte of a valid log, or cuts its line short there.
test "a damaged line is read or refused, and never crashes the program" (
  steps: List<Step>,
  place: u16,
  byte: u8?,
) {
  var log = copy log_of(Playtest { steps }).join("\n").bytes
  index = Int(place) % log.size
  if byte is some(damage) { log[index] = damage } else { log.truncate(index) }

  var filter = Filter(Limits { window: 2, undo_depth: 2, trusts_undos: true })
  for line in log.split('\n') {
    event = (recording.read_event(line, Meaning {}) catch _ { return }) else continue
    entries = filter.follow(0, event) catch _ { return }
    for entry in entries {
      expect json.find_error(entry.json(), from_request: false) is none
    }
  }
}
