// What admins do to other people's accounts. They can demote or disable each other, but nobody can
// change their own, so an admin is always left.
//
// Nothing here sets a password or an address, since whoever can do that can sign in as anyone.
import calls
import error
import fields
import server/account as account_names
import server/backend { Staff, Tx }
import server/members
import ./access
import ./roles
import ./roles { Role }
import ./state { database, State }

// If the role went to whoever joined first, a stranger could take over a new server. If no admin
// can sign in, a new ADMIN_EMAIL adds another, who can then disable the old ones.
pub fn add_first_admin() {
  members.add_admin_from_env_with(
    "ADMIN_EMAIL",
    "ADMIN_PASSWORD",
    database,
    Role.admin.rank(),
    (_, admin) => {
      if not account_names.is_email(admin.name) {
        fail error.bad_request("ADMIN_EMAIL has to be an email address")
      }
    },
  )
}

export mutation set_role(admin: Staff, edit db: State, edit tx: Tx, id: Text, role: Role) {
  claim if (old db).is_waiting(id) { fails }

  access.check_admin(admin)

  // Any volunteer can send an invitation to another address, so a role mustn't go with one.
  if tx.members.get(id)?.invited == true {
    fail calls.invalid("They have to accept their invitation first.")
  }

  if db.is_waiting(id) { fail calls.invalid("A witness has to vouch for them first.") }
  members.set_role(edit tx, id, role.rank(), members.as_staff(admin), database)
}

// A disabled account is signed out and can't sign in. Its listing stays as it is.
export mutation set_disabled(
  admin: Staff,
  edit _db: State,
  edit tx: Tx,
  id: Text,
  is_disabled: Bool,
) {
  access.check_admin(admin)
  if is_disabled {
    members.disable(edit tx, id, members.as_staff(admin), database)
  } else {
    members.enable(edit tx, id, members.as_staff(admin), database)
  }
}

pub data Account {
  key id: Text,
  name: Text,
  email: Text,
  role: Role,
  is_disabled: Bool,
  is_own: Bool,
}

pub Account is fields.Fields

// Leaves out those who haven't joined yet, who are on the roll.
export query list(admin: Staff) -> List<Account> {
  access.check_admin(admin)
  (everyone, db) = (database.members().list().items, database.state())
  roll = access.roll(db, admin)
  names = Map.of(roll, it => (it.adult.account, it.adult.name.full()))
  everyone
    .filter(member => not member.invited and not db.is_waiting(member.id))
    .map(member => Account {
      id: member.id,
      name: names.get(some(member.id)) else "Not on the roll",
      email: member.name,
      role: roles.with_rank(member.role),
      is_disabled: member.disabled,
      is_own: member.id == admin.id,
    })
}
