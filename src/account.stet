// Joining, signing in, and a user's own account.
import calls
import settings { Given }
import server/backend { Password, Session, User }
import ./account_mail
import ./roles { Role }
import ./state { database, State }

pub type UserName = state.UserName

// How people get an account. Open joining is for trying the app out, since one person can then send
// many reports, under any name.
pub type Joining = by_invitation | open

// Fails if the setting isn't understood, with a message that names it.
pub fn joining_from_settings() -> Joining {
  if settings.bool("OPEN_JOINING") == true { :open } else { :by_invitation }
}

export query anyone_may_join() -> Bool by anyone { Given<Joining>.get() is :open }

pub fn name_of(db: State, user_id: Str) -> Text { db.names.get(user_id) else "" }

export query my_name(user: User, db: State) -> Text { name_of(db, user.id) }

export query is_staff(user: User) -> Bool { user.role >= Role.staff.rank() }
export query is_admin(user: User) -> Bool { user.role >= Role.admin.rank() }

// The page calls this twice: the first call mails a code, and the second brings it. Without that, a
// stranger could take someone's address, and be given their records by staff who go by it. The
// function that's passed last runs in the transaction that adds the user. It can refuse them or
// save rows.
export mutation join(
  edit session: Session,
  name: UserName,
  email: Text,
  password: Password,
  code: Text?,
) by anyone {
  safe to repeat

  // Unless joining is open, every call is refused, whether it asks for a code or brings one.
  claim if succeeds {
    any Given<Joining>.get() returned joining { joining is :open }
  }

  if not anyone_may_join() { fail calls.forbidden("You need an invitation to join.") }
  account_mail.check_can_send()
  backend.sign_up_with_code(edit session, email, password, code, database, (draft, user) => {
    draft.state.names.insert(user.id, name)
  })
}

export mutation sign_in(edit session: Session, email: Text, password: Password) by anyone {
  safe to repeat

  backend.sign_in(edit session, email, password, database)
}

export mutation change_password(
  edit session: Session,
  user: User,
  old_password: Password,
  new_password: Password,
) {
  backend.change_password(edit session, user, old_password, new_password, database, (_, _) => {})
}
