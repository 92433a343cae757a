// Who may see and do what. Queries and mutations get their rows from these functions, and don't
// test the user themselves.
import calls
import server/backend { Staff, User }
import ./roles { Role }
import ./state { Adult, State }

// An adult on the roll, with their id.
pub data Enrolled { id: Text, adult: Adult }

// Returns the user's own place on the roll. An admin needn't have one.
pub fn find_self(db: State, user: User) -> Enrolled? {
  (id, adult) = try db.adults.find(it => it.account, user.id)
  Enrolled { id, adult }
}

// ## Volunteers and admins

pub fn check_admin(staff: Staff) {
  if staff.role < Role.admin.rank() { fail calls.forbidden("Only an admin can do that.") }
}

// A volunteer sees everyone's name, since they have to group them.
pub fn roll(db: State, _volunteer: Staff) -> List<Enrolled> {
  db.adults.all().map(row => Enrolled { id: row.key(), adult: row.value() })
}

pub fn check_may_place(db: State, _volunteer: Staff, household: Str) {
  if not db.is_lived_in(household) {
    fail calls.invalid("Nobody lives in that household any more. Choose another.")
  }
}

pub fn on_roll(db: State, _volunteer: Staff, id: Str) -> Adult {
  db.adults.get(id) else fail calls.not_found("That person is no longer on the roll.")
}
