// A speaker takes their talk from one stage to the next.
import calls { Seen }
import server/backend { User }
import ./access
import ./state { Stage, State, Talk }

// What a speaker goes by when they decide. If it has changed since their screen was drawn, they're
// asked to look again.
pub data Standing { id: Text, stage: Stage }

fn talk_as_seen(db: State, user: User, seen: Seen<Standing>) -> Talk {
  id = seen.value.id
  talk = access.own_talk(db, user, id)
  seen.check_unchanged(Standing { id, stage: talk.stage })
  talk
}

export mutation open(user: User, edit db: State, id: Text) {
  var talk = access.own_talk(db, user, id)
  talk.stage = :open
  db.talks.put(id, talk)
}

export mutation delete(user: User, edit db: State, seen: Seen<Standing>) {
  _ = talk_as_seen(db, user, seen)
  id = seen.value.id
  _ = db.reports.remove_range(:under(id))
  db.talks.remove(id)
}
