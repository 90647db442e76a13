// These tests break each rule in `State.rules` on purpose. The mutations never do, so nothing else
// would notice if a rule were weakened or removed.
import ../share/outline { sample_outline }

fn talk_by(speaker_id: Str, stage: Stage = :draft) -> Talk {
  Talk { speaker_id, outline: sample_outline(), stage }
}

// Ann has one talk.
fn with_talk(stage: Stage) -> State {
  var current = State {}
  current.talks.insert("talk", talk_by("ann", stage))
  current
}

// Returns whether the rules let `user_id` make this edit.
fn is_allowed(before: State, user_id: Str, role: Int = 0, make_edit: fn(edit State)) -> Bool {
  var after = copy before, tx = saved_state.fake_tx(user_id, Moment.epoch(), role)
  make_edit(edit after)
  saved_state.run_rules(before, after, edit tx)
  tx.broken_rule is none
}

test "only staff can set someone else's name" {
  expect is_allowed(State {}, "ann", db => db.names.put("ann", "Ann"))
  expect not is_allowed(State {}, "bo", db => db.names.put("ann", "Ann"))
  expect is_allowed(State {}, "bo", Role.staff.rank(), db => db.names.put("ann", "Ann"))
}

test "only its speaker can add or change a talk" {
  before = with_talk(:draft)
  expect is_allowed(before, "bo", db => db.talks.put("new", talk_by("bo")))
  expect is_allowed(before, "ann", db => db.talks.remove("talk"))
  expect not is_allowed(before, "bo", db => db.talks.put("new", talk_by("ann")))
  expect not is_allowed(before, each("ann", "bo"), db => db.talks.put("talk", talk_by("bo")))
  expect not is_allowed(before, "bo", Role.admin.rank(), db => db.talks.remove("talk"))
}
