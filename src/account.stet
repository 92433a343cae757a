// Signing in, and a user's own account.
import server/backend { Password, Session, User }
import server/saved_state { Draft }
import ./access
import ./codes
import ./logins
import ./roles
import ./roles { Role }
import ./state { database, State }

// `name` is none for an admin who isn't on the roll. `is_asked` means that a housemate is waiting
// to be let in.
pub data Me {
  name: Text?,
  role: Role,
  is_clergy: Bool,
  has_chosen: Bool,
  is_asked: Bool,
  has_recovery_code: Bool,
  parish: Text,
}

export query me(user: User, db: State) -> Me {
  access.check_not_waiting(db, user.id)
  own = access.find_self(db, user.id)
  Me {
    name: own?.adult.name.full(),
    is_clergy: own?.adult.is_clergy == true,
    has_chosen: own is some(enrolled) and db.consents.has(enrolled.id),
    is_asked: own is not none and not access.askers(db, user.id).is_empty(),
    has_recovery_code: db.recovery_codes.has(user.id),
    parish: db.parish,
    role: roles.with_rank(user.role),
  }
}

export mutation sign_in(edit session: Session, email: Text, password: Password) by anyone {
  safe to repeat

  backend.sign_in(edit session, logins.from_typed(email), password, database)
}

// If the account has a recovery code, the same change replaces that, and this returns the new one.
export mutation change_password(
  edit session: Session,
  user: User,
  old_password: Password,
  new_password: Password,
) -> Text? {
  access.check_not_waiting(database.state(), user.id)
  code = codes.new_code()
  backend.change_password(
    edit session,
    user,
    old_password,
    new_password,
    database,
    (Draft { state, .. }, member) => replace_recovery_code(edit state, member.id, codes.hash(code)),
  )

  if database.state().recovery_codes.has(user.id) { code } else { none }
}

fn replace_recovery_code(edit db: State, account: Str, code_hash: Str) {
  if db.recovery_codes.has(account) { db.recovery_codes.put(account, code_hash) }
}
