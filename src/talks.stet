// Reading talks, and writing their outlines.
import calls { Edit }
import server/backend { Tx, User }
import server/members { Members }
import ../share/outline { Outline, unlinked }
import ../share/quotas { max_talks_each }
import ../share/report { Report }
import ./access
import ./account
import ./series
import ./state { database, State }

pub type Stage = state.Stage
pub type Place = series.Place

// What a user is to a talk, with what that lets them know of its reports.
pub type Part = speaker(report_count: Int) | listener(own_report: Report?)

// A talk, as one user may see it.
pub data Talk {
  key id: Text,
  outline: Outline,
  speaker: Text,
  stage: Stage,
  my_part: Part,
  place: Place?,          // in its series, which only its speaker is told
  is_cleared_away: Bool,  // by this user, who said that they weren't there
}

pub data Overview { mine: List<Talk>, to_report_on: List<Talk>, reported_on: List<Talk> }

// An outline is fixed while it has reports.
pub data OutlineToEdit { outline: Outline, is_fixed: Bool, is_open: Bool, place: Place? }

fn shown(db: State, user: User, id: Str) -> Talk {
  saved = access.visible_talk(db, user, id)
  is_speaker = access.is_speaker(user, saved)
  Talk {
    id,
    outline: if is_speaker {
      saved.outline
    } else {
      Outline { ..saved.outline, sections: unlinked(saved.outline.sections) }
    },
    speaker: account.name_of(db, saved.speaker_id),
    stage: saved.stage,
    my_part: if is_speaker {
      :speaker(db.report_count(id))
    } else {
      :listener(access.own_report(db, user, id))
    },
    place: if is_speaker { series.place_of(db.talks, id) } else { none },
    is_cleared_away: access.has_cleared_away(db, user, id),
  }
}

// Whether it has the saved outline, and for a listener, no trace of a series.
spec fn is_shown_from(talk: Talk, saved: state.Talk, user: User) -> Bool {
  if saved.speaker_id == user.id { return talk.outline == saved.outline }
  talk.outline.title == saved.outline.title
    and talk.outline.date == saved.outline.date
    and talk.outline.sections == unlinked(saved.outline.sections)
    and talk.place is none
}

// Whether each is a saved talk, and none is someone else's draft.
spec fn are_visible(db: State, user: User, listed: [Talk]) -> Bool {
  every talk in listed {
    db.talks.row(talk.id) is some(saved)
      and is_shown_from(talk, saved, user)
      and (saved.speaker_id == user.id or saved.stage != :draft)
  }
}

// Of two talks on one day, the one that was added later comes first.
fn newest_first(db: State, user: User, ids: [Text]) -> List<Talk> {
  claim if succeeds { result.size == ids.size and are_visible(db, user, result) }
  claim if succeeds {
    every talk in result { ids.has(talk.id) }
  }

  ids.map(id => shown(db, user, id)).sorted_by(talk => (talk.outline.date, talk.id[..])).reversed()
}

export query get(user: User, db: State, id: Text) -> Talk {
  claim succeeds
    == (db.talks.row(id) is some(saved) and (saved.speaker_id == user.id or saved.stage != :draft))
  claim if succeeds and db.talks.row(id) is some(saved) {
    is_shown_from(result, saved, user) and result.stage == saved.stage and match result.my_part {
      :speaker(count) => saved.speaker_id == user.id and count == db.reports.count_in(:under(id))
      :listener(report) => saved.speaker_id != user.id and report == access.own_report(db, user, id)
    }
  }

  claim if succeeds and db.talks.row(id) is some(saved) {
    result.id == id and result.speaker == (db.names.row(saved.speaker_id) else "")
  }

  claim if succeeds and db.talks.row(id)?.speaker_id == user.id {
    result.place == series.place_of(db.talks, id)
  }

  claim if succeeds {
    result.is_cleared_away == (db.absences.row((id, user.id)) is not none)
  }

  shown(db, user, id)
}

// A query that takes `db` can't see who is disabled.
export query overview(user: User) -> Overview {
  overview_of(database.state(), database.members(), user)
}

fn overview_of(db: State, accounts: Members, user: User) -> Overview {
  // This is the only list that other people can add to.
  claim if succeeds { result.to_report_on.size <= 100 }
  claim if succeeds {
    every talk in result.to_report_on {
      db.talks.row(talk.id) is some(saved) and accounts.get(saved.speaker_id)?.disabled != true
    }
  }

  claim if succeeds {
    are_visible(db, user, result.mine)
      and are_visible(db, user, result.to_report_on)
      and are_visible(db, user, result.reported_on)
  }

  claim if succeeds {
    every talk in result.to_report_on { db.absences.row((talk.id, user.id)) is none }
  }

  claim if succeeds {
    every talk in result.reported_on { db.absences.row((talk.id, user.id)) is none }
  }

  Overview {
    mine: newest_first(db, user, access.own_talk_ids(db, user)),
    to_report_on: newest_first(db, user, access.waiting_talk_ids(db, accounts, user)),
    reported_on: newest_first(db, user, access.reported_talk_ids(db, user)),
  }
}

spec fn may_edit(db: State, user: User, id: Str) -> Bool {
  db.talks.row(id)?.speaker_id == user.id and db.reports.count_in(:under(id)) == 0
}

export query outline_to_edit(user: User, db: State, id: Text) -> OutlineToEdit {
  // A refusal would take the editor away, and the stopwatch with it. So no listener can cause one.
  claim succeeds == (db.talks.row(id)?.speaker_id == user.id)
  claim if succeeds {
    db.talks.row(id) is some(saved)
      and result.outline == saved.outline
      and result.is_fixed == not may_edit(db, user, id)
      and result.is_open == (saved.stage is :open)
      and result.place == series.place_of(db.talks, id)
  }

  talk = access.own_talk(db, user, id)
  OutlineToEdit {
    outline: talk.outline,
    is_fixed: db.report_count(id) > 0,
    is_open: talk.stage is :open,
    place: series.place_of(db.talks, id),
  }
}

// A page that left before the reply to its save asks this, so that it doesn't offer the run again.
export query is_run_saved(user: User, db: State, run: Int) -> Bool {
  claim succeeds and result == access.has_saved_run(db, user, run)

  access.has_saved_run(db, user, run)
}

fn check_ids(outline: Outline) {
  if not outline.has_distinct_ids() { fail calls.invalid("Two sections have the same id.") }
}

// Returns the new draft's id. Here and below, `run` is the id of the timed run that gave the
// minutes.
export mutation create(
  user: User,
  edit db: State,
  edit tx: Tx,
  outline: Outline,
  run: Int? = none,
) -> Text {
  claim succeeds
    == ((old db).talks.count_by(it => it.speaker, user.id) < 300
      and outline.has_distinct_ids()
      and not access.has_saved_run(old db, user, run))
  claim if succeeds {
    db.talks.row(result) == state.Talk { speaker_id: user.id, outline, stage: :draft, run }
      and (old db).talks.row(result) is none
      and db.talks.differs_only_at((old db).talks, result)
  }

  add_draft(user, edit db, edit tx, outline, run, begun_by: none)
}

// Adds a draft to the end of a talk's series, and returns its id.
export mutation rehearse_again(
  user: User,
  edit db: State,
  edit tx: Tx,
  id: Text,
  outline: Outline,
  run: Int? = none,
) -> Text {
  claim succeeds
    == ((old db).talks.row(id)?.speaker_id == user.id
      and (old db).talks.count_by(it => it.speaker, user.id) < 300
      and outline.has_distinct_ids()
      and not access.has_saved_run(old db, user, run))
  claim if succeeds {
    db.talks.row(result) is some(added)
      and added.outline == outline
      and added.stage is :draft
      and added.run == run
      and series.are_in_one_series(db.talks, id, result)
      and (old db).talks.row(result) is none
      and db.talks.differs_only_at((old db).talks, result)
  }

  (_, first_id) = access.own_talk(db, user, id).series(id)
  add_draft(user, edit db, edit tx, outline, run, begun_by: first_id)
}

fn add_draft(
  user: User,
  edit db: State,
  edit tx: Tx,
  outline: Outline,
  run: Int?,
  begun_by: Text?,
) -> Text {
  if db.talks.count_by(it => it.speaker, user.id) >= max_talks_each {
    fail calls.forbidden("You can keep up to {max_talks_each} talks. Delete one to make room.")
  }

  if access.has_saved_run(db, user, run) { fail calls.invalid("These times are already saved.") }
  check_ids(outline)
  id = tx.new_id()
  db.talks.insert(id, state.Talk { speaker_id: user.id, outline, begun_by, run })
  id
}

export mutation update(
  user: User,
  edit db: State,
  id: Text,
  change: Edit<Outline>,
  run: Int? = none,
) -> Outline {
  claim succeeds
    == (may_edit(old db, user, id)
      and (old db).talks.row(id) is some(saved)
      and change.over(saved.outline) returns written
      and written.has_distinct_ids())

  // Only the outline and its run change, so editing a draft can't show it to anyone.
  claim if succeeds {
    (old db).talks.row(id) is some(saved)
      and change.over(saved.outline) returns written
      and result == written
      and db.talks.row(id)
        == state.Talk { ..saved, outline: written, run: if run is none { saved.run } else { run } }
      and db.talks.differs_only_at((old db).talks, id)
  }

  var talk = access.talk_to_edit(db, user, id)
  talk.outline = change.over(talk.outline)
  if run is not none { talk.run = run }
  check_ids(talk.outline)
  db.talks.put(id, talk)
  talk.outline
}
