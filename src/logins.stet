// What people sign in with: an email address, or the sign-in name from a slip.
import calls
import smtp
import unicode
import server/account as account_names
import server/members { Members }
import ./state { database, Logins, State }

// The store takes any name for an account, so this is what keeps the two kinds apart.
pub fn check_email(email: Str) {
  if not account_names.is_email(email) {
    fail calls.invalid("That isn't a valid name or email address.").with_code("bad_name")
  }
}

// Returns the account's name for what was typed. A browser's email field may have turned an
// invitation's domain into ASCII, which a field that also takes sign-in names doesn't do.
pub fn from_typed(typed: Str) -> Text {
  name = Text(unicode.trim(typed))
  if database.members().by_name(name) is not none { return name }
  address = smtp.Address.parse_international(name) else return name
  address.with_ascii_domain().as_str()
}

// An adult has one invitation or slip at a time, so the other kind may be one that it replaced.
pub fn last_of(db: State, accounts: Members, id: Str) -> Logins {
  earlier = db.earlier_logins.get(id) else Logins {}
  if db.slips.get(id) is some(slip) { return Logins { ..earlier, slip_name: slip.name } }
  member = accounts.get(db.adults.get(id)?.account else "") else return earlier
  Logins { ..earlier, email: member.name }
}
