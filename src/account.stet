// Signing in, and a user's own account.
import server/backend { Password, Session, User }
import ./access
import ./logins
import ./roles
import ./roles { Role }
import ./state { database, State }

// `name` is none for an admin who isn't on the roll. `is_asked` means that a housemate is waiting
// to be let in.
pub data Me {
  name: Text?,
  role: Role,
  is_clergy: Bool,
  has_chosen: Bool,
  is_asked: Bool,
  parish: Text,
}

export query me(user: User, db: State) -> Me {
  access.check_not_waiting(db, user.id)
  own = access.find_self(db, user.id)
  Me {
    name: own?.adult.name.full(),
    is_clergy: own?.adult.is_clergy == true,
    has_chosen: own is some(enrolled) and db.consents.has(enrolled.id),
    is_asked: own is not none and not access.askers(db, user.id).is_empty(),
    parish: db.parish,
    role: roles.with_rank(user.role),
  }
}

export mutation sign_in(edit session: Session, email: Text, password: Password) by anyone {
  safe to repeat

  backend.sign_in(edit session, logins.from_typed(email), password, database)
}

export mutation change_password(
  edit session: Session,
  user: User,
  old_password: Password,
  new_password: Password,
) {
  access.check_not_waiting(database.state(), user.id)
  backend.change_password(edit session, user, old_password, new_password, database, (_, _) => {})
}
