// Listing talks, and what a speaker does with their own.
import calls { Edit }
import server/backend { Tx, User }
import ../share/outline { Outline }
import ./access
import ./account
import ./state { State }

pub type Stage = state.Stage

// A talk, as one user may see it.
pub data Talk { key id: Text, outline: Outline, speaker: Text, stage: Stage }

fn shown(db: State, user: User, id: Str) -> Talk {
  saved = access.visible_talk(db, user, id)
  Talk {
    id,
    outline: saved.outline,
    speaker: account.name_of(db, saved.speaker_id),
    stage: saved.stage,
  }
}

// Of two talks on one day, the one that was added later comes first.
fn newest_first(db: State, user: User, ids: [Text]) -> List<Talk> {
  ids.map(id => shown(db, user, id)).sorted_by(talk => (talk.outline.date, talk.id[..])).reversed()
}

export query get(user: User, db: State, id: Text) -> Talk { shown(db, user, id) }

export query mine(user: User, db: State) -> List<Talk> {
  newest_first(db, user, access.own_talk_ids(db, user))
}

// Returns the new draft's id.
export mutation create(user: User, edit db: State, edit tx: Tx, outline: Outline) -> Text {
  id = tx.new_id()
  db.talks.insert(id, state.Talk { speaker_id: user.id, outline })
  id
}

export mutation update(user: User, edit db: State, id: Text, change: Edit<Outline>) -> Outline {
  var talk = access.own_talk(db, user, id)
  talk.outline = change.over(talk.outline)
  db.talks.put(id, talk)
  talk.outline
}

export query outline_to_edit(user: User, db: State, id: Text) -> Outline {
  access.own_talk(db, user, id).outline
}
