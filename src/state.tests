// These tests break each rule in `State.rules` on purpose. The mutations never do, so nothing else
// would notice if a rule were weakened or removed.
import ../share/outline { outline_with_twins, sample_outline }
import ../share/report { Report }
import ../share/stretches { Minute, spans }

fn talk_by(speaker_id: Str, stage: Stage = :draft) -> Talk {
  Talk { speaker_id, outline: sample_outline(), stage }
}

fn report_by(listener_id: Str, lost_until: Minute = 5) -> SavedReport {
  report = Report { background: :outsider, stretches: spans([(0, lost_until)]) }
  Private(listener_id, Submission { report })
}

// Ann has one talk, which these listeners have reported on.
fn with_talk(stage: Stage, listeners: [Str] = []) -> State {
  var current = State {}
  current.talks.insert("talk", talk_by("ann", stage))
  for id in listeners { current.reports.insert(("talk", id), report_by(id)) }
  current
}

// Returns whether the rules let `user_id` make this edit.
fn is_allowed(before: State, user_id: Str, role: Int = 0, make_edit: fn(edit State)) -> Bool {
  var after = copy before, tx = saved_state.fake_tx(user_id, Moment.epoch(), role)
  make_edit(edit after)
  saved_state.run_rules(before, after, edit tx)
  tx.broken_rule is none
}

test "only staff can set someone else's name" {
  expect is_allowed(State {}, "ann", db => db.names.put("ann", "Ann"))
  expect not is_allowed(State {}, "bo", db => db.names.put("ann", "Ann"))
  expect is_allowed(State {}, "bo", Role.staff.rank(), db => db.names.put("ann", "Ann"))
}

test "only its speaker can add or change a talk" {
  before = with_talk(:draft)
  expect is_allowed(before, "bo", db => db.talks.put("new", talk_by("bo")))
  expect is_allowed(before, "ann", db => db.talks.remove("talk"))
  expect not is_allowed(before, "bo", db => db.talks.put("new", talk_by("ann")))
  expect not is_allowed(before, each("ann", "bo"), db => db.talks.put("talk", talk_by("bo")))
  expect not is_allowed(before, "bo", Role.admin.rank(), db => db.talks.remove("talk"))
}

fn with_talks(count: Int, stage: Stage) -> State {
  var current = State {}
  for number in 0..count { current.talks.insert("talk{number}", talk_by("ann", stage)) }
  current
}

test "a speaker can only keep so many talks" {
  expect is_allowed(with_talks(299, :closed), "ann", db => db.talks.put("new", talk_by("ann")))
  expect not is_allowed(with_talks(300, :closed), "ann", db => db.talks.put("new", talk_by("ann")))
  expect is_allowed(with_talks(300, :closed), "bo", db => db.talks.put("new", talk_by("bo")))
}

test "a speaker can only have so many talks open" {
  opened = talk_by("ann", :open)
  expect is_allowed(with_talks(19, :open), "ann", db => db.talks.put("new", opened))
  expect not is_allowed(with_talks(20, :open), "ann", db => db.talks.put("new", opened))
}

test "a speaker who had too many before there were quotas can close or delete them" {
  before = with_talks(400, :open)
  expect is_allowed(before, "ann", db => db.talks.put("talk0", talk_by("ann", :closed)))
  expect is_allowed(before, "ann", db => db.talks.remove("talk0"))
}

test "a talk only joins a series of its speaker's, and stays in it" {
  var before = with_talk(:draft)
  (anns, bos) =
    (Talk { ..talk_by("ann"), begun_by: "talk" }, Talk { ..talk_by("bo"), begun_by: "talk" })
  expect is_allowed(before, "ann", db => db.talks.put("second", anns))
  expect not is_allowed(before, "bo", db => db.talks.put("second", bos))

  before.talks.put("second", anns)
  before.talks.remove("talk")
  expect is_allowed(before, "ann", db => db.talks.put("third", anns))
  expect not is_allowed(before, "ann", db => db.talks.put("second", talk_by("ann")))
}

test "each of a talk's sections has its own id" {
  twins = Talk { ..talk_by("ann"), outline: outline_with_twins() }
  expect not is_allowed(with_talk(:draft), "ann", db => db.talks.put(each("talk", "new"), twins))
}

test "an outline doesn't change while it has reports" {
  edited = Talk { ..talk_by("ann", :open), outline: sample_outline("Bosons") }
  expect is_allowed(with_talk(:open), "ann", db => db.talks.put("talk", edited))
  expect not is_allowed(with_talk(:open, ["bo"]), "ann", db => db.talks.put("talk", edited))
}

test "only its listener can change a report" {
  before = with_talk(:open, ["bo"])
  expect is_allowed(before, "bo", db => db.reports.put(("talk", "bo"), report_by("bo", 9)))
  expect is_allowed(before, "bo", db => db.reports.remove(("talk", "bo")))
  expect not is_allowed(before, "cy", db => db.reports.put(("talk", "bo"), report_by("bo", 9)))
  expect not is_allowed(before, "cy", db => db.reports.put(("talk", "cy"), report_by("bo")))
  expect not is_allowed(before, "bo", db => db.reports.put(("talk", "again"), report_by("bo")))
  expect not is_allowed(before, each("ann", "cy"), db => db.reports.remove(("talk", "bo")))
}

test "reports only change while the talk is open, and its speaker can't send one" {
  before = with_talk(each(:draft, :closed), ["bo"])
  expect not is_allowed(before, "cy", db => db.reports.put(("talk", "cy"), report_by("cy")))
  expect not is_allowed(before, "bo", db => db.reports.remove(("talk", "bo")))
  expect not is_allowed(before, "bo", db => db.reports.put(("missing", "bo"), report_by("bo")))
  expect not is_allowed(
    with_talk(:open),
    "ann",
    db => db.reports.put(("talk", "ann"), report_by("ann")),
  )
}

test "every stretch lies within its talk" {
  before = with_talk(:open)
  expect is_allowed(before, "bo", db => db.reports.put(("talk", "bo"), report_by("bo", 20)))
  expect not is_allowed(before, "bo", db => db.reports.put(("talk", "bo"), report_by("bo", 21)))
}

test "deleting a talk deletes its reports" {
  before = with_talk(:open, ["bo"])
  expect not is_allowed(before, "ann", db => db.talks.remove("talk"))
  expect is_allowed(before, "ann", db => {
    db.talks.remove("talk")
    db.reports.remove(("talk", "bo"))
  })
}

test "a talk that was closed with enough reports never reopens" {
  (four, five) =
    (with_talk(:closed, ["b", "c", "d", "e"]), with_talk(:closed, ["b", "c", "d", "e", "f"]))
  expect is_allowed(four, "ann", db => db.talks.put("talk", talk_by("ann", :open)))
  expect not is_allowed(
    five,
    "ann",
    db => db.talks.put("talk", talk_by("ann", each(:open, :draft))),
  )
}

fn with_bo_absent() -> State {
  var current = with_talk(:open)
  current.absences.insert(("talk", "bo"), Absence {})
  current
}

test "only a listener can say that they weren't at a talk, or undo that" {
  (before, role) = (with_bo_absent(), each(0, Role.admin.rank()))
  expect is_allowed(before, "cy", db => db.absences.put(("talk", "cy"), Absence {}))
  expect is_allowed(before, "bo", db => db.absences.remove(("talk", "bo")))
  expect not is_allowed(before, "di", role, db => db.absences.put(("talk", "cy"), Absence {}))
  expect not is_allowed(before, each("ann", "cy"), role, db => db.absences.remove(("talk", "bo")))
  expect not is_allowed(before, "ann", db => db.absences.put(("talk", "ann"), Absence {}))
  expect not is_allowed(before, "bo", db => db.absences.put(("missing", "bo"), Absence {}))
}

test "deleting a talk deletes the record of who wasn't there" {
  expect not is_allowed(with_bo_absent(), "ann", db => db.talks.remove("talk"))
  expect is_allowed(with_bo_absent(), "ann", db => {
    db.talks.remove("talk")
    db.absences.remove(("talk", "bo"))
  })
}
