// Who may see and do what. Queries and mutations get their rows from these functions, and don't
// test the user themselves.
import calls
import server/backend { User }
import server/members { Members }
import server/private_rows
import ../share/findings { Findings }
import ../share/quotas { max_waiting_talks }
import ../share/report { Report, min_reports }
import ./series
import ./state { State, Talk, report_in }

// ## Talks

pub fn is_speaker(user: User, talk: Talk) -> Bool { talk.speaker_id == user.id }

// Someone else's draft gets the same refusal as a talk that doesn't exist.
pub fn visible_talk(db: State, user: User, id: Str) -> Talk {
  claim if succeeds { db.talks.row(id) == result }
  claim succeeds
    == (db.talks.row(id) is some(saved) and (saved.speaker_id == user.id or saved.stage != :draft))

  if db.talks.get(id) is some(talk) and (is_speaker(user, talk) or talk.stage != :draft) {
    return talk
  }

  fail calls.not_found(
    "That talk isn't here. Its speaker may have deleted it, or not opened it yet."
  )
}

pub fn own_talk(db: State, user: User, id: Str) -> Talk {
  talk = visible_talk(db, user, id)
  if not is_speaker(user, talk) {
    fail calls.forbidden("Only this talk's speaker can do that.")
  }

  talk
}

pub fn talk_to_edit(db: State, user: User, id: Str) -> Talk {
  talk = own_talk(db, user, id)
  if db.report_count(id) > 0 {
    fail calls.forbidden("Listeners have marked this outline, so it can't be changed now.")
  }

  talk
}

pub fn own_talk_ids(db: State, user: User) -> List<Text> {
  db.talks.all_with_key(it => it.speaker, user.id).keys()
}

// Whether one of the user's own talks has the times of this run.
pub fn has_saved_run(db: State, user: User, run: Int?) -> Bool {
  claim result
    == (run is not none and any id: Text {
      db.talks.row(id) is some(talk) and talk.speaker_id == user.id and talk.run == run
    })

  run is some(run_id) and db.talks.count_by(it => it.run, (user.id, run_id)) > 0
}

// The open talks that are waiting for this user's report, apart from those of disabled speakers and
// those that they've cleared away. If there are too many, it's those that were added last, since a
// speaker can give a talk any date.
pub fn waiting_talk_ids(db: State, accounts: Members, user: User) -> List<Text> {
  claim result.size <= max_waiting_talks
  claim every id in result {
    db.talks.row(id) is some(talk) and accounts.get(talk.speaker_id)?.disabled != true
  }

  claim every id in result { db.absences.row((id, user.id)) is none }

  var ids = List<Text>()
  for row in db.talks.all_by(it => it.open_by_id).reversed() {
    if ids.size == max_waiting_talks { break }
    (id, talk) = (row.key(), row.value())
    if is_speaker(user, talk) or db.reports.has((id, user.id)) { continue }
    if has_cleared_away(db, user, id) { continue }
    if accounts.get(talk.speaker_id)?.disabled != true { ids.push(id) }
  }

  ids
}

// ## Reports

pub fn talk_to_report_on(db: State, user: User, id: Str) -> Talk {
  claim succeeds
    == (db.talks.row(id) is some(saved) and saved.speaker_id != user.id and saved.stage is :open)

  talk = visible_talk(db, user, id)
  if is_speaker(user, talk) { fail calls.forbidden("You can't report on your own talk.") }
  if talk.stage is not :open {
    fail calls.forbidden("The speaker has closed this talk, so reports can't be sent or changed.")
  }

  talk
}

pub fn own_report(db: State, user: User, talk_id: Str) -> Report? {
  claim if result is not none { db.reports.row((talk_id, user.id))?.owner == user.id }
  claim match db.reports.row((talk_id, user.id)) {
    some(row) => if row.owner == user.id { result == report_in(row) }
    none => result is none
  }

  saved = try db.reports.get((talk_id, user.id))
  saved.read(private_rows.read_as(user.id))?.report
}

// The talks that the user has reported on. A closed one can be cleared away and keep its report.
pub fn reported_talk_ids(db: State, user: User) -> List<Text> {
  claim every id in result { db.absences.row((id, user.id)) is none }

  ids = db.reports.all_with_key(it => it.listener, user.id).keys().map(key => key.0)
  ids.filter(id => not has_cleared_away(db, user, id))
}

// ## Absences

// Whether it's someone else's talk, and has been opened.
pub spec fn is_listener(db: State, user: User, id: Str) -> Bool {
  db.talks.row(id) is some(saved) and saved.speaker_id != user.id and saved.stage != :draft
}

pub fn talk_to_clear_away(db: State, user: User, id: Str) -> Talk {
  claim succeeds == is_listener(db, user, id)

  talk = visible_talk(db, user, id)
  if is_speaker(user, talk) { fail calls.forbidden("You can't say that of your own talk.") }
  talk
}

// Read absences only through this, so that nobody learns of another's.
pub fn has_cleared_away(db: State, user: User, talk_id: Str) -> Bool {
  db.absences.has((talk_id, user.id))
}

// ## Findings

// This is the only way to other people's reports, and it gives out just what they add up to.
pub fn findings_on(db: State, user: User, id: Str) -> Findings {
  claim succeeds
    == (db.talks.row(id) is some(saved)
      and saved.speaker_id == user.id
      and saved.stage is :closed
      and db.reports.count_in(:under(id)) >= 5)
  claim if succeeds {
    db.talks.row(id) is some(saved)
      and Findings.of(saved.outline.sections, db.reports_on(id)) returns _
      and result == Findings.of(saved.outline.sections, db.reports_on(id))
  }

  talk = own_talk(db, user, id)
  if not db.is_finished(id) {
    fail calls.forbidden(
      "The curves are drawn once you've closed the talk with at least {min_reports} reports."
    )
  }

  reports: List<Report> = db.rows_on(id).map(((_, row)) => {
    (row.read(private_rows.read_as(row.owner)) else panic("its owner can read it")).report
  })

  prove identical(reports, db.reports_on(id))
  Findings.of(talk.outline.sections, reports)
}

// ## Series

pub spec fn is_finished_before(db: State, earlier_id: Str, id: Str) -> Bool {
  series.are_in_one_series(db.talks, id, earlier_id)
    and earlier_id < id
    and db.is_finished(earlier_id)
}

// The ids of the finished rehearsals that come before one of the user's own, in order.
pub fn finished_before(db: State, user: User, id: Str) -> List<Text> {
  claim succeeds == (db.talks.row(id)?.speaker_id == user.id)
  claim if succeeds {
    every other_id: Text { result.has(other_id) == is_finished_before(db, other_id, id) }
  }

  claim if succeeds {
    every i in 1..result.size { result[i - 1] < result[i] }
  }

  _ = own_talk(db, user, id)
  series.rehearsals_of(db.talks, id).filter(other_id => other_id < id and db.is_finished(other_id))
}
