// Signing in, and a user's own account. Accounts are only added in people.stet.
import calls
import server/backend { Password, Session, User }
import ./access
import ./state { database, State }

pub type UserName = state.UserName

pub fn name_of(db: State, user_id: Str) -> Text { db.names.get(user_id) else "" }

export query my_name(user: User, db: State) -> Text { name_of(db, user.id) }

export query is_moderator(user: User) -> Bool { access.is_moderator(user) }
export query is_admin(user: User) -> Bool { access.is_admin(user) }

// The page never calls this. It tells anyone who asks to join that they need an invitation.
export mutation join(
  edit _: Session,
  name: UserName,
  email: Text,
  password: Password,
  code: Text?,
) by anyone {
  safe to repeat

  claim fails

  _ = (name, email, password, code)  // What they send makes no difference.
  fail calls.forbidden("You need an invitation to join.")
}

export mutation sign_in(edit session: Session, email: Text, password: Password) by anyone {
  safe to repeat

  backend.sign_in(edit session, email, password, database)
}

export mutation change_password(
  edit session: Session,
  user: User,
  old_password: Password,
  new_password: Password,
) {
  backend.change_password(edit session, user, old_password, new_password, database, (_, _) => {})
}
