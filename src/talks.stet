// A speaker's talks.
import server/backend { Tx, User }
import ../share/outline { Outline }
import ./state { State, Talk }

// Returns the new draft's id.
export mutation create(user: User, edit db: State, edit tx: Tx, outline: Outline) -> Text {
  id = tx.new_id()
  db.talks.insert(id, Talk { speaker_id: user.id, outline })
  id
}
