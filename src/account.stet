// Signing in, and a user's own account.
import calls
import server/backend { Password, Session, User }
import ./roles { Role }
import ./state { database, State, UserName }

pub fn name_of(db: State, user_id: Str) -> Text { db.names.get(user_id) else "" }

export query my_name(user: User, db: State) -> Text { name_of(db, user.id) }

export query is_storekeeper(user: User) -> Bool { user.role >= Role.storekeeper.rank() }
export query is_owner(user: User) -> Bool { user.role >= Role.owner.rank() }

// Only an invitation lets someone in, and this tells that to anyone who asks to join.
export mutation join(
  edit _session: Session,
  name: UserName,
  email: Text,
  password: Password,
  code: Text?,
) by anyone {
  safe to repeat

  _ = (name, email, password, code)  // Their names are the request's fields, so they have to stay.
  fail calls.forbidden("You need an invitation to join.")
}

export mutation sign_in(edit session: Session, email: Text, password: Password) by anyone {
  safe to repeat

  backend.sign_in(edit session, email, password, database)
}

export mutation change_password(
  edit session: Session,
  user: User,
  old_password: Password,
  new_password: Password,
) {
  backend.change_password(edit session, user, old_password, new_password, database, (_, _) => {})
}
