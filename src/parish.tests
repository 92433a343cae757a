// The people that scenes are played by. "Ann Lee" signs in as ann@example.com.
import calls { Edit, Seen }
import test_tabs { BrowserTab }
import text_search
import server/scenarios {
  Checkpoint, TestClient, anonymous, as_user, becomes_true, checkpoint, last_as_reply,
}
import ../share/check_number { TypedNumber }
import ../share/choices { Audience, Choices }
import ../share/entry { Entry }
import ../share/home { Home, Phone }
import ../share/names { Name }
import ./account
import ./accounts
import ./booklet
import ./directory
import ./homes
import ./invitations
import ./listing { Personal }
import ./reset
import ./roles { Role }
import ./roll { Person, Resident }
import ./slip_passwords
import ./slips { Sheet }
import ./witnesses

pub data Parishioner { id: Text, client: TestClient }

// The settings in `play` add this admin, who isn't on the roll. Each call signs them in again, and
// an account keeps only its 20 latest sessions.
pub fn admin() -> TestClient { signed_in("admin") }

pub fn signed_in(login: Str) -> TestClient {
  signing_in = Server.account.sign_in("{login}@example.com", "a-password")
  as_user(login).with_login(anonymous().post_call(signing_in))
}

pub fn sign_in_by_form(tab: BrowserTab, login: Str, password: Str) {
  tab.type("Email or sign-in name", "{login}@example.com")
  tab.type("Password", password)
  tab.click("Sign in")
}

pub fn name_from(full_name: Str) -> Name {
  (given, family) = full_name.cut(' ')
  Name { given, family: family else "Doe" }
}

// Puts someone on the roll, in the household of the adult whose id is `beside`, and returns their
// id.
pub fn enrolled(full_name: Str, beside: Str? = none) -> Text {
  add(admin(), full_name, none, beside)
}

// The same, and has them accept an invitation.
pub fn joined(full_name: Str, beside: Str? = none, role: Role = :member) -> Parishioner {
  (office, since) = (admin(), checkpoint())
  login = text_search.fold(name_from(full_name).given)
  id = add(office, full_name, "{login}@example.com", beside)
  accept_invitation(login, since)
  if role is not :member {
    office.send(Server.accounts.set_role(account_id(office, login), role))
  }

  Parishioner { id, client: signed_in(login) }
}

// Sends this adult an invitation, which they accept.
pub fn invited(id: Str, login: Str) -> Parishioner {
  since = checkpoint()
  admin().send(Server.invitations.send(id, "{login}@example.com"))
  accept_invitation(login, since)
  Parishioner { id, client: signed_in(login) }
}

pub fn accept_invitation(login: Str, since: Checkpoint) {
  anonymous().send(Server.reset.set_password(mailed_code(login, since), "a-password"))
}

fn add(office: TestClient, full_name: Str, email: Text?, beside: Str?) -> Text {
  household = beside.map(id => find_resident(office, id).person.household)
  office.send(Server.roll.add(name_from(full_name), email, household))
}

// Returns an adult as the roll shows them now.
pub fn person(id: Str) -> Person { on_roll(id).person }

pub fn on_roll(id: Str) -> Resident { find_resident(admin(), id) }

fn find_resident(office: TestClient, id: Str) -> Resident {
  everyone = office.send(Server.roll.list()).flat_map(it => it.residents)
  copy (everyone.first_where(it => it.person.id == id) else panic("not on the roll"))
}

// Has the admin print a slip for an adult.
pub fn slip_for(id: Str) -> Sheet { copy admin().send(Server.slips.print(id)).sheets[0] }

// Whoever has used a slip, and signed in.
pub data Holder {
  client: TestClient,
  account: Text,
  sign_in_name: Text,
  recovery_code: Text,
  number: TypedNumber,
}

pub fn use_slip(slip: Sheet) -> Holder {
  keys = anonymous().send(Server.slip_passwords.set_first(slip.code, "a-password"))
  reply = anonymous().post_call(Server.account.sign_in(keys.sign_in_name, "a-password"))
  client = as_user(keys.sign_in_name).with_login(reply)
  digits = client.send(Server.witnesses.own_number()) else panic("they're waiting")
  number = TypedNumber.of(digits) else panic("it has six digits")

  // Ids sort by age, so theirs is the greatest.
  account = admin().send(Server.witnesses.waiting()).map(it => it.account).max()
    else panic("they're waiting")
  Holder {
    client,
    account,
    sign_in_name: keys.sign_in_name,
    recovery_code: keys.recovery_code,
    number,
  }
}

// Has the admin print an adult's slip, which they use, and the witness vouch for it.
pub fn joined_by_slip(id: Str, witness: Parishioner) -> Holder {
  holder = use_slip(slip_for(id))
  expect witness.client.send(Server.witnesses.vouch(holder.account, holder.number)) is :joined
  holder
}

pub fn as_member(id: Str, witness: Parishioner) -> Parishioner {
  Parishioner { id, client: joined_by_slip(id, witness).client }
}

// Has the admin move an adult in with another, or into a household of their own.
pub fn move(id: Str, beside: Str? = none) {
  admin().send(Server.roll.move(Seen.of(person(id)), beside.map(other => person(other).household)))
}

pub fn take_off_roll(id: Str) { admin().send(Server.roll.remove(Seen.of(person(id)))) }

// Has the admin start this adult's household afresh.
pub fn start_afresh(id: Str) {
  office = admin()
  household = office.send(Server.roll.list()).first_where(it => it.members.ids.has(id))
    else panic("not on the roll")
  office.send(Server.roll.start_afresh(Seen.of(household.members)))
}

pub fn ordain(id: Str) {
  admin().send(Server.roll.set_clergy(Seen.of(person(id)), true))
}

pub fn account_id(office: TestClient, login: Str) -> Text {
  everyone = office.send(Server.accounts.list())
  copy (everyone.first_where(it => it.email == "{login}@example.com") else panic("no account")).id
}

// Returns the code at the end of the link in the newest mail to them.
pub fn mailed_code(login: Str, since: Checkpoint) -> Text {
  to_them: Text = "MAIL {login}@example.com"
  expect becomes_true(20s, () => not since.outgoing_calls(to_them).is_empty())
  body = copy last_as_reply(since.outgoing_calls(to_them)).body
  Text((body.cut('#').1 else panic("no link")).lines()[0])
}

pub fn all_to(audience: Audience) -> Choices {
  Choices { name: audience, address: audience, phone: audience, children: audience }
}

pub fn Parishioner.choose(self, chosen: Choices) {
  before = @client.send(Server.listing.mine()).choices
  _ = @client.send(Server.listing.choose(Edit.of(before, chosen)))
}

pub fn Parishioner.save_phone(self, phone: Phone) {
  before = @client.send(Server.listing.mine()).personal
  _ = @client.send(Server.listing.save(Edit.of(before, Personal { ..before, phone })))
}

pub fn Parishioner.save_home(self, details: Home) {
  own = @client.send(Server.homes.mine())
  before = own.details else panic("they aren't a keeper")
  _ = @client.send(Server.homes.save(own.household, Edit.of(before, details)))
}

// Returns a line for each entry in their directory, with all that it shows.
pub fn Parishioner.reads(self) -> List<Text> { @client.send(Server.directory.list()).map(as_line) }

// The same for the booklet.
pub fn printed() -> List<Text> {
  lines = admin().send(Server.booklet.preview()).sections.flat_map(it => it.lines)
  lines.filter_map(line => if line is :listing(shown) { some(as_line(shown)) } else { none })
}

fn as_line(shown: Entry) -> Text {
  adults = shown.adults.map(it => {
    if it.phone is some(own) { "{it.name.full()} {own.text}" } else { it.name.full() }
  })

  (adults + [shown.address, shown.phone, shown.children].filter_map(it => it?.text)).join(", ")
}
