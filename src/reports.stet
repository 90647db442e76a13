// A listener sends, changes or withdraws their report.
import calls { Edit, Seen }
import server/backend { User }
import server/private_rows { Private }
import ../share/outline { Sections }
import ../share/report { Report }
import ./access
import ./state { State, Submission }

// `sections` are those that the listener was marking, since the same minutes would mean something
// else in another outline. Returns the report as it's saved, with its stretches joined.
export mutation send(
  user: User,
  edit db: State,
  id: Text,
  sections: Seen<Sections>,
  change: Edit<Report?>,
) -> Report? {
  outline = access.talk_to_report_on(db, user, id).outline
  sections.check_unchanged(
    outline.sections,
    message: "The speaker has changed the sections. Check your marks, and send them again.",
  )

  marked = change.over(access.own_report(db, user, id))
    else fail calls.invalid("Say whether you work in this field.")
  report = marked.joined()
  if not report.fits_in(outline.length()) {
    fail calls.invalid("You've marked minutes that are past the end of the talk.")
  }

  db.reports.put((id, user.id), Private(user.id, Submission { report }))
  report
}

export mutation withdraw(user: User, edit db: State, id: Text, seen: Seen<Report?>) {
  _ = access.talk_to_report_on(db, user, id)
  seen.check_unchanged(access.own_report(db, user, id))
  db.reports.remove((id, user.id))
}
