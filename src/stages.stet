// A speaker takes their talk from one stage to the next.
import calls { Seen }
import server/backend { User }
import ../share/report { min_reports }
import ./access
import ./state { Stage, State, Talk }

// What a speaker goes by when they decide. If it has changed since their screen was drawn, they're
// asked to look again.
pub data Standing { id: Text, stage: Stage, has_enough_reports: Bool }

fn talk_as_seen(db: State, user: User, seen: Seen<Standing>) -> Talk {
  id = seen.value.id
  talk = access.own_talk(db, user, id)
  has_enough_reports = db.report_count(id) >= min_reports
  seen.check_unchanged(Standing { id, stage: talk.stage, has_enough_reports })
  talk
}

// Opens a draft, or reopens a talk that was closed with too few reports.
export mutation open(user: User, edit db: State, id: Text) {
  var talk = access.own_talk(db, user, id)
  if db.is_finished(id) {
    fail calls.forbidden("This talk's curves have been drawn, so it can't be reopened.")
  }

  talk.stage = :open
  db.talks.put(id, talk)
}

// With enough reports this is final, and with too few it shows no curves. So it's refused if a
// report has come or gone that changes which of those it is.
export mutation close(user: User, edit db: State, seen: Seen<Standing>) {
  var talk = talk_as_seen(db, user, seen)
  if talk.stage is :draft { fail calls.invalid("This talk hasn't been opened yet.") }
  talk.stage = :closed
  db.talks.put(seen.value.id, talk)
}

export mutation delete(user: User, edit db: State, seen: Seen<Standing>) {
  _ = talk_as_seen(db, user, seen)
  id = seen.value.id
  _ = db.reports.remove_range(:under(id))
  db.talks.remove(id)
}
