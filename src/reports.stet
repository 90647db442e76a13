// A listener sends, changes or withdraws their report.
import calls { Edit, Seen }
import server/backend { User }
import server/private_rows { Private }
import ../share/outline { Sections, unlinked }
import ../share/report { Report }
import ./access
import ./state { State, Submission }

// `sections` are those that the listener was marking, since the same minutes would mean something
// else in another outline. A page that can't tell sends none, and is refused in the same way.
// Returns the report as it's saved, with its stretches joined.
export mutation send(
  user: User,
  edit db: State,
  id: Text,
  sections: Seen<Sections?>,
  change: Edit<Report?>,
) -> Report? {
  // `change.over` gives what the listener sent, unless their saved report has changed since.
  spec saved_before = access.own_report(old db, user, id)
  claim succeeds
    == ((old db).talks.row(id) is some(talk)
      and talk.speaker_id != user.id
      and talk.stage is :open
      and sections.value is some(seen)
      and unlinked(seen) == unlinked(talk.outline.sections)
      and change.over(saved_before) returns some(sent)
      and every stretch in sent.stretches { stretch.to <= talk.outline.length() })
  claim if succeeds {
    change.over(saved_before) returns some(sent)
      and result is some(saved)
      and saved.is_joined_from(sent)
      and access.own_report(db, user, id) == result
  }

  claim if succeeds {
    db.reports.differs_only_at((old db).reports, (id, user.id))
      and identical(db.talks, (old db).talks)
  }

  // Whoever reports was there after all.
  claim if succeeds {
    db.absences.row((id, user.id)) is none
      and db.absences.differs_only_at((old db).absences, (id, user.id))
  }

  outline = access.talk_to_report_on(db, user, id).outline
  marked_on = sections.value
    else fail calls.invalid("The sections may have changed. Check your marks, and send them again.")
      .with_code("changed_elsewhere")
  Seen.of(unlinked(marked_on)).check_unchanged(
    unlinked(outline.sections),
    message: "The speaker has changed the sections. Check your marks, and send them again.",
  )

  marked = change.over(access.own_report(db, user, id))
    else fail calls.invalid("Say whether you work in this field.")
  report = marked.joined()
  if not report.fits_in(outline.length()) {
    fail calls.invalid("You've marked minutes that are past the end of the talk.")
  }

  db.reports.put((id, user.id), Private(user.id, Submission { report }))
  db.absences.remove((id, user.id))
  report
}

export mutation withdraw(user: User, edit db: State, id: Text, seen: Seen<Report?>) {
  claim succeeds
    == ((old db).talks.row(id) is some(talk)
      and talk.speaker_id != user.id
      and talk.stage is :open
      and seen.value == access.own_report(old db, user, id))
  claim if succeeds {
    db.reports.row((id, user.id)) is none
      and db.reports.differs_only_at((old db).reports, (id, user.id))
      and identical(db.absences, (old db).absences)
  }

  _ = access.talk_to_report_on(db, user, id)
  seen.check_unchanged(access.own_report(db, user, id))
  db.reports.remove((id, user.id))
}
