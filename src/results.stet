// What a speaker gets once their talk is closed.
import server/backend { User }
import ../share/findings { Findings }
import ./access
import ./state { State }

export query get(user: User, db: State, id: Text) -> Findings { access.findings_on(db, user, id) }
