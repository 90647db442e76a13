// A speaker takes their talk from one stage to the next.
import calls { Seen }
import server/backend { User }
import ../share/quotas { max_open_talks_each }
import ../share/report { min_reports }
import ./access
import ./state { TalkAndListener, Stage, State, Talk }

// What a speaker goes by when they decide. If it has changed since their screen was drawn, they're
// asked to look again.
pub data Standing { id: Text, stage: Stage, has_enough_reports: Bool }

// Whether the user is the talk's speaker, and their screen was up to date.
spec fn is_own_standing(db: State, user: User, seen: Standing) -> Bool {
  db.talks.row(seen.id) is some(talk)
    and talk.speaker_id == user.id
    and talk.stage == seen.stage
    and (db.reports.count_in(:under(seen.id)) >= 5) == seen.has_enough_reports
}

// Whether this talk's stage is all that has changed.
spec fn has_moved_to(before: State, after: State, id: Str, stage: Stage) -> Bool {
  before.talks.row(id) is some(talk)
    and after.talks.row(id) == Talk { ..talk, stage }
    and after.talks.differs_only_at(before.talks, id)
    and identical(after.reports, before.reports)
}

fn talk_as_seen(db: State, user: User, seen: Seen<Standing>) -> Talk {
  id = seen.value.id
  talk = access.own_talk(db, user, id)
  has_enough_reports = db.report_count(id) >= min_reports
  seen.check_unchanged(Standing { id, stage: talk.stage, has_enough_reports })
  talk
}

// Opens a draft, or reopens a talk that was closed with too few reports.
export mutation open(user: User, edit db: State, id: Text) {
  claim succeeds
    == ((old db).talks.row(id) is some(saved)
      and saved.speaker_id == user.id
      and not (old db).is_finished(id)
      and (saved.stage is :open or (old db).talks.count_by(it => it.open, user.id) < 20))
  claim if succeeds { has_moved_to(old db, db, id, :open) }

  var talk = access.own_talk(db, user, id)
  if db.is_finished(id) {
    fail calls.forbidden("This talk's curves have been drawn, so it can't be reopened.")
  }

  open_count = db.talks.count_by(it => it.open, user.id)
  if talk.stage is not :open and open_count >= max_open_talks_each {
    fail calls.forbidden("You can have up to {max_open_talks_each} talks open. Close one first.")
  }

  talk.stage = :open
  db.talks.put(id, talk)
}

// With enough reports this is final, and with too few it shows no curves. So it's refused if a
// report has come or gone that changes which of those it is.
export mutation close(user: User, edit db: State, seen: Seen<Standing>) {
  claim succeeds == (is_own_standing(old db, user, seen.value) and seen.value.stage != :draft)
  claim if succeeds { has_moved_to(old db, db, seen.value.id, :closed) }

  var talk = talk_as_seen(db, user, seen)
  if talk.stage is :draft { fail calls.invalid("This talk hasn't been opened yet.") }
  talk.stage = :closed
  db.talks.put(seen.value.id, talk)
}

export mutation delete(user: User, edit db: State, seen: Seen<Standing>) {
  claim succeeds == is_own_standing(old db, user, seen.value)
  claim if succeeds {
    db.talks.row(seen.value.id) is none and db.talks.differs_only_at((old db).talks, seen.value.id)
  }

  // No other talk loses a report.
  claim every key: TalkAndListener {
    key.0 == seen.value.id or identical(db.reports.row(key), (old db).reports.row(key))
  }

  // Nor does one come back for someone who cleared it away.
  claim every key: TalkAndListener {
    key.0 == seen.value.id or db.absences.row(key) == (old db).absences.row(key)
  }

  _ = talk_as_seen(db, user, seen)
  id = seen.value.id
  _ = db.reports.remove_range(:under(id))
  _ = db.absences.remove_range(:under(id))
  db.talks.remove(id)
}
