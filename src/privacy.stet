// Proves that the queries about a talk don't give a report, a series or an absence away, by
// comparing their replies before and after it's changed. Nothing calls this code.
import server/backend { User }
import ../share/findings
import ./comparisons
import ./results
import ./state { Absence, TalkAndListener, SavedReport, State, Talk }
import ./talks

// A refusal can give a secret away too.
type Outcome<T, E> = replied(T) | refused(E)

fn outcome<T, E>(ask: fn() -> T fails E) -> Outcome<T, E> {
  :replied(ask() catch refusal { return :refused(refusal) })
}

// One report is taken away, and another is saved in its place, so the count stays the same. The
// two senders may be one person.
pub data Swap { talk_id: Text, sender: Text, new_sender: Text, new_row: SavedReport }

fn Swap.is_possible(self, db: State) -> Bool {
  db.reports.has((@talk_id, @sender))
    and (@new_sender == @sender or not db.reports.has((@talk_id, @new_sender)))
}

fn Swap.apply(self, edit db: State) {
  db.reports.remove((@talk_id, @sender))
  db.reports.put((@talk_id, @new_sender), @new_row)
}

// A talk looks the same to everyone else, its speaker included, whoever sent a report and whatever
// it says.
pub fn talk_hides_reports(edit db: State, user: User, id: Text, swap: Swap) -> ProofOnly<Bool>
    fails nothing {
  claim result

  if not swap.is_possible(db) or user.id == swap.sender or user.id == swap.new_sender {
    return proof_only(true)
  }

  talk = outcome(() => talks.get(user, db, id))
  outline = outcome(() => talks.outline_to_edit(user, db, id))
  swap.apply(edit db)
  talk_after = outcome(() => talks.get(user, db, id))
  outline_after = outcome(() => talks.outline_to_edit(user, db, id))
  proof_only(identical(talk, talk_after) and identical(outline, outline_after))
}

// So does a refusal to give the findings.
pub fn refusal_hides_reports(edit db: State, user: User, id: Text, swap: Swap) -> ProofOnly<Bool>
    fails nothing {
  claim result

  if not swap.is_possible(db) { return proof_only(true) }
  before = outcome(() => results.get(user, db, id))
  swap.apply(edit db)
  after = outcome(() => results.get(user, db, id))
  proof_only(before is :replied(_) or identical(before, after))
}

// Take any two stores in which a talk's reports say the same things, in any order and from any
// listeners. Its findings are the same in both.
pub proof fn findings_hide_senders(a: State, b: State, user: User, id: Text) {
  require identical(a.talks.row(id), b.talks.row(id))
  require is_permutation(a.reports_on(id), b.reports_on(id))
  claim if results.get(user, a, id) returns first and results.get(user, b, id) returns second {
    first == second
  }

  if results.get(user, a, id) returns _
      and results.get(user, b, id) returns _
      and a.talks.row(id) is some(talk) {
    findings.order_is_ignored(talk.outline.sections, a.reports_on(id), b.reports_on(id))
  }
}

// Anyone but its speaker gets just the refusal that they'd get for a talk's outline, whatever else
// is in its series.
pub fn comparisons_tell_others_nothing(
  db: State,
  user: User,
  id: Text,
  earlier_id: Text,
) -> ProofOnly<Bool> fails nothing {
  claim result

  if db.talks.get(id)?.speaker_id == user.id { return proof_only(true) }
  :refused(usual) = outcome(() => talks.outline_to_edit(user, db, id)) else return proof_only(false)
  compared = outcome(() => comparisons.get(user, db, id, earlier_id))
  choices = outcome(() => comparisons.choices(user, db, id))
  hints = outcome(() => comparisons.latest_before(user, db, id))
  proof_only(
    identical(compared, :refused(usual))
      and identical(choices, :refused(usual))
      and identical(hints, :refused(usual))
  )
}

// Nor can they tell when someone else adds a draft, to any series or to none.
pub fn talk_hides_new_rehearsal(
  edit db: State,
  user: User,
  id: Text,
  draft_id: Text,
  draft: Talk,
) -> ProofOnly<Bool> fails nothing {
  claim result

  if db.talks.has(draft_id)
      or draft.stage is not :draft
      or draft.speaker_id == user.id
      or db.talks.get(id)?.speaker_id == user.id {
    return proof_only(true)
  }

  talk = outcome(() => talks.get(user, db, id))
  outline = outcome(() => talks.outline_to_edit(user, db, id))
  db.talks.put(draft_id, draft)
  talk_after = outcome(() => talks.get(user, db, id))
  outline_after = outcome(() => talks.outline_to_edit(user, db, id))
  proof_only(identical(talk, talk_after) and identical(outline, outline_after))
}

// A talk looks the same to everyone else once someone is recorded as not having been at any talk.
pub fn talk_hides_absences(
  edit db: State,
  user: User,
  id: Text,
  key: TalkAndListener,
) -> ProofOnly<Bool> fails nothing {
  claim result

  if key.1 == user.id { return proof_only(true) }
  talk = outcome(() => talks.get(user, db, id))
  outline = outcome(() => talks.outline_to_edit(user, db, id))
  found = outcome(() => results.get(user, db, id))
  db.absences.put(key, Absence {})
  talk_after = outcome(() => talks.get(user, db, id))
  outline_after = outcome(() => talks.outline_to_edit(user, db, id))
  found_after = outcome(() => results.get(user, db, id))
  proof_only(
    identical(talk, talk_after)
      and identical(outline, outline_after)
      and identical(found, found_after)
  )
}
