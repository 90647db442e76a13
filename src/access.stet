// Who may see and do what. Queries and mutations get their rows from these functions, and don't
// test the user themselves.
import calls
import server/backend { User }
import ./state { State, Talk }

pub fn is_speaker(user: User, talk: Talk) -> Bool { talk.speaker_id == user.id }

// Someone else's draft gets the same refusal as a talk that doesn't exist.
pub fn visible_talk(db: State, user: User, id: Str) -> Talk {
  claim if succeeds { db.talks.row(id) == result }
  claim succeeds
    == (db.talks.row(id) is some(saved) and (saved.speaker_id == user.id or saved.stage != :draft))

  if db.talks.get(id) is some(talk) and (is_speaker(user, talk) or talk.stage != :draft) {
    return talk
  }

  fail calls.not_found(
    "That talk isn't here. Its speaker may have deleted it, or not opened it yet."
  )
}

pub fn own_talk(db: State, user: User, id: Str) -> Talk {
  talk = visible_talk(db, user, id)
  if not is_speaker(user, talk) {
    fail calls.forbidden("Only this talk's speaker can do that.")
  }

  talk
}

pub fn own_talk_ids(db: State, user: User) -> List<Text> {
  db.talks.all_with_key(it => it.speaker, user.id).keys()
}

// The talks that other people have opened for reports.
pub fn open_talk_ids(db: State, user: User) -> List<Text> {
  open_talks = db.talks.all_by(it => it.open).to_list()
  open_talks.filter(((_, talk)) => not is_speaker(user, talk)).map(((id, _)) => id)
}
