// What a speaker gets of their earlier rehearsals. That's only outlines and findings, from which
// the page works out the rest.
import calls
import time
import server/backend { User }
import ../share/comparison { Comparison, Rehearsal }
import ./access { is_finished_before }
import ./results
import ./series
import ./state { State }

// A rehearsal that a later one can be compared with.
pub data Choice { key id: Text, number: Int, date: time.Date }

// Whether it's one of the user's own talks, with just the findings that they'd get by asking.
spec fn is_own_rehearsal(sent: Rehearsal, db: State, user: User, id: Text) -> Bool {
  db.talks.row(id) is some(saved)
    and saved.speaker_id == user.id
    and sent.outline == saved.outline
    and series.rehearsals_of(db.talks, id).get(sent.number - 1) == id
    and results.get(user, db, id) returns found
    and sent.found == found
}

// A talk that's alone in its series is the first.
fn number_of(db: State, id: Str) -> Int { series.place_of(db.talks, id)?.number else 1 }

fn rehearsal(db: State, user: User, id: Text) -> Rehearsal {
  Rehearsal {
    outline: access.own_talk(db, user, id).outline,
    found: access.findings_on(db, user, id),
    number: number_of(db, id),
  }
}

// The finished rehearsals before this one, in order.
export query choices(user: User, db: State, id: Text) -> List<Choice> {
  claim succeeds == (db.talks.row(id)?.speaker_id == user.id)
  claim if succeeds {
    every choice in result { is_finished_before(db, choice.id, id) }
  }

  access.finished_before(db, user, id).map(earlier_id => Choice {
    id: earlier_id,
    number: number_of(db, earlier_id),
    date: access.own_talk(db, user, earlier_id).outline.date,
  })
}

export query get(user: User, db: State, id: Text, earlier_id: Text) -> Comparison {
  claim succeeds
    == (db.talks.row(id)?.speaker_id == user.id
      and db.is_finished(id)
      and is_finished_before(db, earlier_id, id))
  claim if succeeds {
    is_own_rehearsal(result.earlier, db, user, earlier_id)
      and is_own_rehearsal(result.later, db, user, id)
  }

  later = rehearsal(db, user, id)
  if not access.finished_before(db, user, id).has(earlier_id) {
    fail calls.not_found(
      "That comparison isn't here. The earlier rehearsal may have been deleted, or not be finished."
    )
  }

  Comparison { earlier: rehearsal(db, user, earlier_id), later }
}

// The latest finished rehearsal before this one, from which the editor takes its hints.
export query latest_before(user: User, db: State, id: Text) -> Rehearsal? {
  // A refusal would take the editor away, and the stopwatch with it. So no listener can cause one.
  claim succeeds == (db.talks.row(id)?.speaker_id == user.id)
  claim if succeeds {
    access.finished_before(db, user, id) returns ids and match ids.last() {
      some(latest_id) => result is some(sent) and is_own_rehearsal(sent, db, user, latest_id)
      none => result is none
    }
  }

  ids = access.finished_before(db, user, id)
  rehearsal(db, user, try ids.last())
}
