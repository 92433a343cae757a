// What people sign in with, which is an email address or the sign-in name from a slip. This also
// has what that makes them known as, and each way that it ends.
import calls
import codec
import sha256
import smtp
import unicode
import server/account as account_names
import server/backend { Staff, Tx }
import server/members
import server/members { Members }
import ../share/names
import ../share/names { Name }
import ./access
import ./state { Adult, database, Logins, State }

// The store takes any name for an account, so this is what keeps the two kinds apart.
pub fn check_email(email: Str) {
  if not account_names.is_email(email) {
    fail calls.invalid("That isn't a valid name or email address.").with_code("bad_name")
  }
}

// Returns the account's name for what was typed. A browser's email field may have turned an
// invitation's domain into ASCII, which a field that also takes sign-in names doesn't do.
pub fn from_typed(typed: Str) -> Text {
  name = Text(unicode.trim(typed))
  if database.members().by_name(name) is not none { return name }
  address = smtp.Address.parse_international(name) else return name
  address.with_ascii_domain().as_str()
}

// ## Who someone is known as

// What someone who is taken off the roll is recognized by, if they come back (returning.stet).
pub type KnownAs = email(Text) | slip(Name)

// Returns a hash that ignores case, as signing in does, and also a name's accents and spacing.
pub fn KnownAs.key(self) -> Text {
  // No address has a space, so none can pass for a name.
  spelled = match self {
    :email(address) => copy address
    :slip(name) => "slip {unicode.words(names.fold(name.full())).join(" ")}"
  }

  codec.hex(sha256.sha256(unicode.fold_simple(spelled.trim())))
}

pub fn known_as(db: State, accounts: Members, id: Str, name_on_roll: Name) -> List<KnownAs> {
  last = last_of(db, accounts, id)
  var found = List<KnownAs>()

  // They may have changed their name since their slip was printed, and may come back under either.
  if last.slip_name is some(name) { found = [:slip(name), :slip(name_on_roll)] }
  if last.email is some(address) { found.push(:email(address)) }
  found
}

// An adult has one invitation or slip at a time, so the other kind may be one that it replaced.
fn last_of(db: State, accounts: Members, id: Str) -> Logins {
  earlier = db.earlier_logins.get(id) else Logins {}
  if db.slips.get(id) is some(slip) { return Logins { ..earlier, slip_name: slip.name } }
  member = accounts.get(db.adults.get(id)?.account else "") else return earlier
  Logins { ..earlier, email: member.name }
}

// ## How a login ends

// Ends this adult's invitation or slip, to make way for another. It fails if they have joined.
pub fn withdraw(volunteer: Staff, edit db: State, edit tx: Tx, id: Str) {
  adult = access.on_roll(db, volunteer, id)
  if db.consents.has(id) or db.slips.get(id)?.progress is some(:vouched) { fail already_joined() }
  replaced = last_of(db, tx.members, id)
  if replaced != (Logins {}) { db.earlier_logins.put(id, replaced) }
  if adult.account is some(account) {
    if tx.members.get(account)?.invited != true { fail already_joined() }
    members.withdraw_invitation(edit tx, account, members.as_staff(volunteer), database)
    db.adults.put(id, Adult { ..adult, account: none })
  }

  if adult.standing is not :placed { panic("only someone who has joined keeps or asks") }
  end_slip(volunteer, edit db, edit tx, id)
}

fn already_joined() -> calls.CallError {
  calls.forbidden("They have already joined, so they can't be given an invitation or a slip.")
}

// Call this as an adult is taken off the roll, once `known_as` has been asked.
pub fn end_all(volunteer: Staff, edit db: State, edit tx: Tx, id: Str) {
  if db.adults.get(id)?.account is some(account) {
    remove_account(edit db, edit tx, account, members.as_staff(volunteer))
  }

  end_slip(volunteer, edit db, edit tx, id)
  db.earlier_logins.remove(id)
}

// Removes any slip that this adult has, and the account that's waiting on it.
fn end_slip(volunteer: Staff, edit db: State, edit tx: Tx, id: Str) {
  if db.slips.get(id)?.progress is some(:waiting(account, _)) {
    remove_account(edit db, edit tx, account, members.as_staff(volunteer))
  }

  db.slips.remove(id)
}

// Removes an account, with any check number and recovery code that it has.
pub fn remove_account(edit db: State, edit tx: Tx, account: Str, permission: members.Permission) {
  members.remove_account(edit tx, account, permission, database)
  db.check_numbers.remove(account)
  db.recovery_codes.remove(account)
}
