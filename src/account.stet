// Signing in, and a user's own account. Accounts are made by invitation, in people.stet.
import calls { Edit }
import server/backend { Password, Session, User }
import ./roles { Role }
import ./state { Category, database, State }

pub type UserName = state.UserName

pub fn name_of(db: State, user_id: Str) -> Text { db.names.get(user_id) else "" }

pub fn merchandiser_of(db: State, category: Category) -> Text? {
  category.merchandiser_id.map(user_id => name_of(db, user_id))
}

export query my_name(user: User, db: State) -> UserName {
  db.names.get(user.id) else panic("each account is saved with a name")
}

export mutation rename(user: User, edit db: State, change: Edit<UserName>) -> UserName {
  name = change.over(name_of(db, user.id))
  db.names.put(user.id, name)
  name
}

export query is_director(user: User) -> Bool { user.role >= Role.director.rank() }

// No screen calls this. It only tells whoever tries it that nobody joins by themselves.
export mutation join(name: UserName, email: Text, password: Password, code: Text?) by anyone {
  safe to repeat

  _ = (name, email, password, code)  // Under other names, a call's fields would be refused first.
  fail calls.forbidden("You need an invitation to join.")
}

export mutation sign_in(edit session: Session, email: Text, password: Password) by anyone {
  safe to repeat

  backend.sign_in(edit session, email, password, database)
}

export mutation change_password(
  edit session: Session,
  user: User,
  old_password: Password,
  new_password: Password,
) {
  backend.change_password(edit session, user, old_password, new_password, database, (_, _) => {})
}
