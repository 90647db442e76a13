// A listener says that they weren't at a talk, which clears it from their lists, or undoes that.
// The parameter isn't called `id`, since the log would then keep which talk it was.
import calls { Seen }
import server/backend { User }
import ../share/report { Report }
import ./access
import ./state { Absence, State }

// The report that a listener was asked about. It's taken back if the talk is open, and else stays.
pub data AtStake { report: Report?, is_open: Bool }

// Someone with no report has nothing to lose, so it doesn't matter how old their screen is.
export mutation add(user: User, edit db: State, talk_id: Text, seen: Seen<AtStake>) {
  spec key = (talk_id, user.id)
  spec is_open = (old db).talks.row(talk_id)?.stage == :open
  claim succeeds
    == (access.is_listener(old db, user, talk_id)
      and ((old db).reports.row(key) is none
        or seen.value == AtStake { report: access.own_report(old db, user, talk_id), is_open }))
  claim if succeeds {
    db.absences.row(key) is not none
      and db.absences.differs_only_at((old db).absences, key)
      and db.reports.differs_only_at((old db).reports, key)
      and identical(db.reports.row(key), if is_open { none } else { (old db).reports.row(key) })
      and identical(db.talks, (old db).talks)
  }

  // Nobody loses a report that they weren't shown, or were told would stay.
  claim if access.own_report(old db, user, talk_id) is some(sent)
      and (seen.value.report != sent or not seen.value.is_open) {
    identical(db.reports, (old db).reports)
  }

  talk = access.talk_to_clear_away(db, user, talk_id)
  if db.reports.has((talk_id, user.id)) {
    now = AtStake { report: access.own_report(db, user, talk_id), is_open: talk.stage is :open }
    seen.check_unchanged(
      now,
      message: "You have a report on this talk, and your screen was out of date. Look again before you clear it away.",
    )

    // Taking one from a closed talk would change its curves, and so show what that report said.
    if now.is_open { db.reports.remove((talk_id, user.id)) }
  }

  db.absences.put((talk_id, user.id), Absence {})
}

export mutation undo(user: User, edit db: State, talk_id: Text) {
  claim succeeds == access.is_listener(old db, user, talk_id)
  claim if succeeds {
    db.absences.row((talk_id, user.id)) is none
      and db.absences.differs_only_at((old db).absences, (talk_id, user.id))
      and identical(db.reports, (old db).reports)
      and identical(db.talks, (old db).talks)
  }

  _ = access.talk_to_clear_away(db, user, talk_id)
  db.absences.remove((talk_id, user.id))
}
