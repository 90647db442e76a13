// What a speaker gets once their talk is closed.
import server/backend { User }
import ../share/findings { Findings }
import ./access
import ./state { State }

export query get(user: User, db: State, id: Text) -> Findings {
  claim if access.findings_on(db, user, id) returns found {
    succeeds and result == found
  } else {
    fails
  }

  access.findings_on(db, user, id)
}
