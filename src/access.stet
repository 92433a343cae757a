// Who may see and do what. Queries and mutations get their rows from these functions, and don't
// test the user themselves.
import calls
import server/backend { Staff, User }
import server/private_rows { Private }
import ../share/choices { Audience }
import ../share/home { Home, Phone }
import ./promise
import ./roles { Role }
import ./state { Adult, CheckNumber, Slip, Standing, State }

// An adult on the roll, with their id.
pub data Enrolled { id: Text, adult: Adult }

// ## An adult's own listing

// Returns the place on the roll of whoever has this account. An admin needn't have one.
pub fn find_self(db: State, account: Str) -> Enrolled? {
  claim if result is some(own) {
    db.adults.row(own.id) == own.adult
      and every id: Text { (db.adults.row(id)?.account == account) == (id == own.id) }
  }

  (id, adult) = try db.adults.find(it => it.account, account)
  Enrolled { id, adult }
}

// Whoever is waiting for a witness may read their check number, and nothing else.
pub fn check_not_waiting(db: State, account: Str) {
  claim fails == (db.check_numbers.row(account) is not none)

  if db.is_waiting(account) {
    fail calls.forbidden("A witness has to vouch for you first.").with_code("waiting")
  }
}

pub fn own_place(db: State, account: Str) -> Enrolled {
  claim if db.is_waiting(account) { fails }

  check_not_waiting(db, account)
  find_self(db, account)
    else fail calls.forbidden("You aren't on the roll, so you have no listing.")
}

// The same, for a call from a screen that was drawn for this household.
pub fn own_place_in(db: State, account: Str, household: Str) -> Enrolled {
  own = own_place(db, account)
  if own.adult.household != household {
    fail calls.not_found("You've been moved to another household since this page was drawn.")
  }

  own
}

// Returns the details that this account may see and edit, or none if they first have to ask a
// keeper. With no keeper to ask, they start from a blank, and never see what was there.
pub fn editable_home(db: State, account: Str) -> Home? {
  claim if succeeds and result is some(home) and home != (Home {}) {
    any household: Text {
      db.is_keeper(account, household) and db.home_row(household) == home
    }
  }

  own = own_place(db, account)
  household = own.adult.household
  if own.adult.standing is not :keeper {
    return if db.has_keeper(household) { none } else { Home {} }
  }

  db.home_of(household)
}

pub fn own_phone(db: State, account: Str) -> Phone { db.phone_of(own_place(db, account).id) }

// Whether this adult has made themself known to that account, by keeping its home's details too or
// by asking to.
pub spec fn is_known_to(db: State, account: Str, id: Str, standing: Standing) -> Bool {
  db.adults.row(id) is some(adult)
    and adult.standing == standing
    and standing is not :placed
    and adult.account != account
    and db.is_keeper(account, adult.household)
}

// Returns the others in this account's home who have that standing, if the account is a keeper's.
fn housemates(db: State, account: Str, standing: Standing) -> List<Enrolled> {
  proved require standing is not :placed
  claim if succeeds {
    every it in result {
      db.adults.row(it.id) == it.adult and is_known_to(db, account, it.id, standing)
    }
  }

  claim if succeeds {
    every id: Text {
      if is_known_to(db, account, id, standing) { result.any(it => it.id == id) }
    }
  }

  own = own_place(db, account)
  if own.adult.standing is not :keeper { return [] }
  db.residents(own.adult.household)
    .map(id => Enrolled { id, adult: db.adults.get(id) else panic("a resident is on the roll") })
    .filter(it => it.adult.standing == standing and it.adult.account != account)
}

pub fn askers(db: State, account: Str) -> List<Enrolled> { housemates(db, account, :asking) }
pub fn other_keepers(db: State, account: Str) -> List<Enrolled> { housemates(db, account, :keeper) }

// ## Reading the directory

// The right to read entries as one audience. Only this module can make one.
pub check Viewer { pub readonly audience: Audience }

pub fn viewer(db: State, user: User) -> Viewer {
  claim if succeeds { result.audience == promise.audience_of(db, user.id) }
  claim succeeds
    == (not db.is_waiting(user.id)
      and (user.role >= Role.volunteer.rank()
        or any id: Text { db.adults.row(id)?.account == user.id }))

  check_not_waiting(db, user.id)
  own = find_self(db, user.id)
  if own is none and user.role < Role.volunteer.rank() {
    fail calls.forbidden("You aren't on the parish roll. Ask the volunteer to add you.")
  }

  Viewer { audience: if own?.adult.is_clergy == true { :clergy } else { :members } }
}

// Returns a viewer who sees what both this one and that audience may.
pub fn Viewer.narrowed_to(self, audience: Audience) -> Viewer {
  claim Int(result.audience) == max(Int(@audience), Int(audience))

  Viewer { audience: if audience.allows(@audience) { audience } else { @audience } }
}

// ## Witnesses

pub fn is_witness(db: State, account: Str, role: Int) -> Bool {
  not db.is_waiting(account) and (role >= Role.volunteer.rank() or db.is_clergy(account))
}

pub fn check_witness(db: State, account: Str, role: Int) {
  check_not_waiting(db, account)
  if not is_witness(db, account, role) {
    fail calls.forbidden("Only volunteers and clergy can vouch for someone.")
  }
}

pub table Objection | reason: Str {
  printer           | "You printed this slip, so someone else has to vouch."
  housemate         | "You live with them, so someone else has to vouch."
  parted            | "You lived with them while this slip was out, so someone else has to vouch."
}

// Returns why a witness can't vouch for this adult's slip, if they can't.
pub fn objection(db: State, account: Str, adult: Adult, slip: Slip) -> Objection? {
  if slip.printed_by == account { return :printer }
  if db.is_home_of(account, adult.household) { return :housemate }
  if slip.parted_by.has(account) { :parted } else { none }
}

pub fn own_check_number(db: State, account: Str) -> Text? {
  claim if result is not none { db.check_numbers.row(account)?.owner == account }

  (try db.check_numbers.get(account)).read(private_rows.read_as(account))?.digits
}

pub fn is_check_number(db: State, account: Str, digits: Str) -> Bool {
  db.check_numbers.get(account) == Private(account, CheckNumber { digits })
}

// ## Volunteers and admins

pub fn check_admin(staff: Staff) {
  if staff.role < Role.admin.rank() { fail calls.forbidden("Only an admin can do that.") }
}

pub fn booklet_viewer(_volunteer: Staff) -> Viewer { Viewer { audience: :booklet } }

// A volunteer sees everyone's name, since they have to group them.
pub fn roll(db: State, _volunteer: Staff) -> List<Enrolled> {
  db.adults.all().map(row => Enrolled { id: row.key(), adult: row.value() })
}

// A volunteer can't use the roll to show themself more.
pub fn check_not_self(adult: Adult, account: Str, deed: Str) {
  if adult.account == account { fail calls.forbidden("Another volunteer has to {deed}.") }
}

pub fn check_not_own_home(db: State, account: Str, household: Str) {
  claim fails == db.is_home_of(account, household)

  if db.is_home_of(account, household) {
    fail calls.forbidden("Another volunteer has to move someone in with you.")
  }
}

pub fn on_roll(db: State, _volunteer: Staff, id: Str) -> Adult {
  db.adults.get(id) else fail calls.not_found("That person is no longer on the roll.")
}
