// Signing in, and a user's own account. Nobody can join without an invitation (people.stet).
import calls { Edit }
import server/backend { Password, Session, Tx, User }
import ./access
import ./state { database, State }

pub type Name = state.Name

pub data Profile { name: Name, is_coordinator: Bool }

export query me(user: User, db: State) -> Profile {
  Profile { name: db.member_name(user.id), is_coordinator: access.is_coordinator(user) }
}

export mutation rename(edit db: State, edit tx: Tx, change: Edit<Name>) -> Name {
  name = change.over(db.member_name(tx.user_id))
  db.names.put(tx.user_id, name)
  name
}

export mutation sign_in(edit session: Session, email: Text, password: Password) by anyone {
  safe to repeat

  backend.sign_in(edit session, email, password, database)
}

export mutation change_password(
  edit session: Session,
  user: User,
  old_password: Password,
  new_password: Password,
) {
  backend.change_password(edit session, user, old_password, new_password, database, (_, _) => {})
}
