// Generated sessions at one level, and what their testers did. This shares no code with the
// program.
import random
import ./samples { end, restart, start_of, step, undo, win }

pub type Act = left | right | lever | win | lose | undo | restart | end
pub data Session { is_yard: Bool, is_moved: Bool, acts: List<Act> }

// An end isn't drawn, since only a restart may follow it.
pub fn random_acts(edit rng: random.Rng, fewer_than: Size) -> List<Act> {
  choices = Act.all.filter(act => act is not :end)
  without_deep_undos(List.filled_by(rng.below(fewer_than), _ => choices[rng.below(choices.size)]))
}

// With an undo depth of 1, the second of two undos in a row could be refused.
fn without_deep_undos(acts: [Act]) -> List<Act> {
  var allowed = List<Act>()
  for act in acts {
    if act is not :undo or allowed.last() != act { allowed.push(act) }
  }

  allowed
}

pub fn with_some_ends(edit rng: random.Rng, acts: [Act]) -> List<Act> {
  var logged = List<Act>()
  for act in acts {
    if act is :restart and rng.below(4) == 0 { logged.push(:end) }
    logged.push(act)
  }

  logged
}

pub fn Session.level(self) -> Str {
  if @is_yard { "yard" } else { "hall" }
}

pub fn Session.log(self) -> List<Text> {
  first = start_of(@level()).replace("0", if @is_moved { "1" } else { "0" })
  [first] + @acts.map(act => match act {
    :left => step(1)
    :right => step(2)
    :lever => win.replace("won", "lever")
    :win => win
    :lose => win.replace("true", "false")
    :undo => undo
    :restart => restart
    :end => end
  })
}

// The acts that haven't been undone or lost to a restart.
fn standing_acts(acts: [Act]) -> List<Act> {
  var standing = List<Act>()
  for act in acts {
    match act {
      :undo => standing.pop()
      :restart => standing.clear()
      else => standing.push(act)
    }
  }

  standing
}

pub fn Session.is_solved(self) -> Bool {
  standing_acts(@acts).last_where(act => act is :win | :lose) is :win
}

// Whether this act is a move that changed a cell.
pub fn Session.is_change(self, index: Int) -> Bool {
  before = standing_acts(@acts[..index])
  walked = before.last_where(act => act is :left | :right)
  match @acts[index] {
    :left => walked is :right or (walked is none and not @is_moved)
    :right => walked != Act.right
    :win | :lose => before.last_where(act => act is :win | :lose) != @acts[index]
    :lever => not before.has(:lever)
    :undo | :restart | :end => false
  }
}

// Splits the session at its retries.
pub fn Session.plays(self) -> List<Session> {
  var plays = List<Session>(), play = Session { ..self, acts: [] }
  for act in @acts {
    if act is :restart and (play.acts.last() is :end or play.is_solved()) {
      plays.push(replace(edit play, Session { ..self, acts: [] }))
    } else {
      play.acts.push(act)
    }
  }

  plays + [play]
}
