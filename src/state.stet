// What the server saves. rules.stet says how it may change, and access.stet who may see it.
part rules

import server/members
import server/private_rows { Private }
import server/saved_state
import server/store
import ../share/choices { Choices }
import ../share/home { Home, Phone }
import ../share/names { Name }
import ./fingerprints { Fingerprint }
import ./roles { Role }
import ./stray_numbers { has_extension, holds_number }
import ./traces as retyping

// A volunteer only places an adult in a household. To see and edit its details, they have to be a
// keeper, which takes another keeper's word, or else entering the details themself.
pub type Standing = placed | asking | keeper

// Someone on the roll. A household is just the adults who have its id.
pub data Adult {
  name: Name,
  household: Text,
  account: Text? = none,  // This is none until they're invited, or their slip is vouched for.
  is_clergy: Bool = false,
  standing: Standing = :placed,
}

pub data AdultIndexes { household: store.Index<Text>, account: store.Index<Text> }

pub AdultIndexes is store.Indexes<Text, Adult> {
  fn add_keys(edit self, _id: Text, adult: Adult) {
    @household.add(adult.household)
    if adult.account is some(account) { @account.add_unique(account) }
  }
}

// How far an adult has got with their slip. `code` is a hash. A waiting `account` isn't the adult's
// yet, so nothing that goes by their account is open to it.
pub type Progress = unused(code: Text) | waiting(account: Text, wrong_count: Int) | vouched | ended

pub data CheckNumber { digits: Text }

// `name` is as it was printed, and `printed_by` is an account. `parted_by` are the accounts of
// housemates who have since moved someone out of the adult's household.
pub data Slip {
  name: Name,
  sign_in_name: Text,
  printed_by: Text,
  expires_at: Moment,
  progress: Progress,
  parted_by: List<Text> = [],
}

pub fn Slip.is_in_force(self, now: Moment) -> Bool {
  match @progress {
    :unused(_) => now < @expires_at
    :waiting(_, _) | :vouched => true
    :ended => false
  }
}

pub data SlipIndexes {
  sign_in_name: store.Index<Text>,
  code: store.Index<Text>,
  waiting: store.Index<Text>,
}

pub SlipIndexes is store.Indexes<Text, Slip> {
  fn add_keys(edit self, _id: Text, slip: Slip) {
    @sign_in_name.add_unique(slip.sign_in_name)
    if slip.progress is :unused(code) { @code.add_unique(code) }
    if slip.progress is :waiting(account, _) { @waiting.add_unique(account) }
  }
}

// The last email address that an adult has had, and the name on their last slip.
pub data Logins { email: Text? = none, slip_name: Name? = none }

pub data Consent { choices: Choices, given_at: Moment }

pub data SavedHome { details: Home }
pub data SavedPhone { number: Phone }

// A record that an adult has shared one of a household's details (traces.stet).
pub data Trace { fingerprint: Fingerprint, household: Text }

// Of the traces of one detail, the last is for the household where it was shared most recently.
pub data Traces { all: List<Trace> }

pub type ParishName = Text
  where not it.is_blank() and it.char_count() <= 80, "Enter a name of up to 80 characters."

pub type Foreword = Text where it.char_count() <= 1_000, "Keep the foreword to 1,000 characters."

// How much of what a household shares a say covers. Every say covers the children's names.
pub type Reach = children | everything

pub fn Reach.covers(self, needed: Reach) -> Bool { self is :everything or needed is :children }

pub data Say { since: Moment, reach: Reach }

pub Say is store.Row {
  version = 2
  fn upgrade(take since: Moment) -> Say { Say { since, reach: :everything } }
}

pub data SayIndexes { adult: store.Index<Text> }

pub SayIndexes is store.Indexes<(Text, Text), Say> {
  fn add_keys(edit self, key: (Text, Text), _say: Say) { @adult.add(key.1) }
}

pub type State {
  pub parish: ParishName = "Our parish",
  pub foreword: Foreword = "",
  pub adults: store.Table<Text, Adult, store.InMemory, AdultIndexes> = store.Table(),  // by id

  // By adult. There's no row until they've chosen. It outlasts their place on the roll, since
  // their say does.
  pub consents: store.Table<Text, Consent> = store.Table(),

  // By household and adult: someone who has left a household, or whose details were typed into it,
  // and whose choices limit what it shares.
  pub says: store.Table<(Text, Text), Say, store.InMemory, SayIndexes> = store.Table(),

  // By household: the one that took its place when it was started afresh.
  pub successors: store.Table<Text, Text> = store.Table(),

  // By household, which owns the row.
  pub homes: store.Table<Text, Private<SavedHome>> = store.Table(),

  // By adult, who owns the row.
  pub phones: store.Table<Text, Private<SavedPhone>> = store.Table(),
  pub traces: store.Table<Text, Private<Traces>> = store.Table(),

  // By a hash of their email address and, if they had a slip, of their name, which owns the row:
  // the traces of those who have been taken off the roll, in case they're added again.
  pub left_traces: store.Table<Text, Private<Traces>> = store.Table(),

  // By household, which owns the row: for each detail that was brought there, the others that it
  // came through, in case someone is moved back into one of them.
  pub origins: store.Table<Text, Private<Traces>> = store.Table(),

  // By account: when it will have all of its tries again (tries.stet).
  pub tries_back_at: store.Table<Text, Moment> = store.Table(),

  // By adult: their latest slip, unless they've since been invited by email.
  pub slips: store.Table<Text, Slip, store.InMemory, SlipIndexes> = store.Table(),

  // By adult, while they're on the roll: what they had when an invitation or a slip of theirs was
  // last replaced.
  pub earlier_logins: store.Table<Text, Logins> = store.Table(),

  // By account, which owns the row. There's one for as long as it's waiting for a witness.
  pub check_numbers: store.Table<Text, Private<CheckNumber>> = store.Table(),

  // By account, for those that came from a slip: the hash of the code that resets its password.
  pub recovery_codes: store.Table<Text, Text> = store.Table(),

  // These tell upgrades.stet which release saved the data last. Every release has set the first
  // since release 2, the second since release 5, and the third since release 8.
  pub are_says_complete: Bool = false,
  pub are_origins_complete: Bool = false,
  pub are_places_complete: Bool = false,
}

pub State is store.Tables

pub const database = saved_state.Database<State>.new()

// Users sign in with an email address that they've shown is theirs, or with a slip's sign-in name
// (logins.stet). Their session is in a cookie.
pub const store_options: saved_state.Options = saved_state.Options {
  members: members.Options {
    token_transport: :cookie,
    names: :custom,
    top_role: Role.admin.rank(),  // so that an admin who leaves can be disabled by another
  },
}

// The rules and the code both call the functions below, so only their own claims would notice a
// mistake in one.

pub spec fn State.lives_in(self, id: Str, household: Str) -> Bool {
  @adults.row(id) is some(adult) and adult.household == household
}

// Whether an adult's choices limit at least that much of what a household shares.
pub spec fn State.has_say(self, id: Str, household: Str, reach: Reach) -> Bool {
  @lives_in(id, household)
    or (@says.row((household, id)) is some(say)
      and (say.reach is :everything or reach is :children))
}

pub fn State.is_lived_in(self, household: Str) -> Bool {
  claim result == any id: Text { @lives_in(id, household) }

  @adults.count_by(it => it.household, household) > 0
}

// Returns whether this adult signs in with that account.
pub fn State.is_user(self, id: Str, account: Str) -> Bool {
  claim result == (@adults.row(id) is some(adult) and adult.account == account)

  @adults.get(id)?.account == account
}

// Returns whether the adult who signs in with this account lives in that household.
pub fn State.is_home_of(self, account: Str, household: Str) -> Bool {
  claim result == any id: Text {
    @lives_in(id, household) and @adults.row(id)?.account == account
  }

  (_, adult) = @adults.find(it => it.account, account) else return false
  adult.household == household
}

pub fn State.is_waiting(self, account: Str) -> Bool { @check_numbers.has(account) }

pub fn State.is_clergy(self, account: Str) -> Bool {
  claim result == any id: Text {
    @adults.row(id) is some(adult) and adult.account == account and adult.is_clergy
  }

  @adults.find(it => it.account, account) is some((_, adult)) and adult.is_clergy
}

pub fn State.choices_of(self, id: Str) -> Choices {
  claim if @consents.row(id) is some(consent) {
    result == consent.choices
  } else {
    result == Choices { name: :clergy, address: :clergy, phone: :clergy, children: :clergy }
  }

  @consents.get(id)?.choices else Choices {}
}

pub fn State.households(self) -> Set<Text> {
  claim every household: Text { result.has(household) == @is_lived_in(household) }

  Set.of(@adults.all().values().map(it => it.household))
}

pub fn State.residents(self, household: Str) -> List<Text> {
  claim every id: Text { result.has(id) == @lives_in(id, household) }

  @adults.all_with_key(it => it.household, household).keys()
}

// Whether `ids` are all that a household has had since this one, through any fresh starts.
spec fn State.are_later_ids(self, household: Str, ids: [Text]) -> Bool {
  ids.size > 0
    and ids[0] == household
    and (every i in 0..ids.size - 1 { @successors.row(ids[i]) == ids[i + 1] })
    and @successors.row(ids[ids.size - 1]) is none
}

// Whether an adult lives in a household, whether or not it has since been started afresh.
pub spec fn State.still_lives_in(self, id: Str, household: Str) -> Bool {
  any ids: List<Text> {
    @are_later_ids(household, ids) and @lives_in(id, ids[ids.size - 1])
  }
}

// Returns the id that a household has now, since each fresh start gives it a new one.
pub fn State.current_id(self, household: Str) -> Text {
  claim every ids: List<Text> {
    if @are_later_ids(household, ids) { result == ids[ids.size - 1] }
  }

  var id = Text(household)
  spec var starts = 0
  while @successors.get(id) is some(next) {
    invariant starts >= 0 and every ids: List<Text> {
      if @are_later_ids(household, ids) { starts < ids.size and ids[starts] == id }
    }

    id = next
    spec starts += 1
  }

  id
}

// Returns those who have a say over that much of a household, and don't live there.
pub fn State.absent(self, household: Str, reach: Reach) -> List<Text> {
  claim every id: Text {
    result.has(id) == (@has_say(id, household, reach) and not @lives_in(id, household))
  }

  ids = @says.all().under(household).keys().map(key => key.1)
  prove every id: Text { ids.has(id) == (@says.row((household, id)) is not none) }
  ids.filter(id => {
    @adults.get(id)?.household != household
      and @says.get((household, id)) is some(say)
      and say.reach.covers(reach)
  })
}

// Returns the households in which an adult was left a say, or given one.
pub fn State.says_of(self, id: Str) -> List<Text> {
  claim every household: Text {
    result.has(household) == (@says.row((household, id)) is not none)
  }

  @says.all_with_key(it => it.adult, id).keys().map(key => key.0)
}

// Returns everyone whose choices limit that much of what a household shares.
pub fn State.sharers(self, household: Str, reach: Reach) -> List<Text> {
  claim every id: Text { result.has(id) == @has_say(id, household, reach) }

  @residents(household) + @absent(household, reach)
}

spec fn State.keeps(self, id: Str, household: Str) -> Bool {
  @adults.row(id) is some(adult) and adult.household == household and adult.standing is :keeper
}

pub fn State.is_keeper(self, account: Str, household: Str) -> Bool {
  claim result == any id: Text {
    @keeps(id, household) and @adults.row(id)?.account == account
  }

  (_, adult) = @adults.find(it => it.account, account) else return false
  adult.household == household and adult.standing is :keeper
}

pub fn State.has_keeper(self, household: Str) -> Bool {
  claim result == any id: Text { @keeps(id, household) }

  @adults.all_with_key(it => it.household, household).values().any(it => it.standing is :keeper)
}

pub fn State.has_asker(self, household: Str) -> Bool {
  claim result == any id: Text {
    @lives_in(id, household) and @adults.row(id)?.standing is some(:asking)
  }

  @adults.all_with_key(it => it.household, household).values().any(it => it.standing is :asking)
}

// ## Private rows
// main.stet limits who may call these.

pub fn State.home_of(self, household: Str) -> Home {
  claim result == (@home_row(household) else Home {})

  saved = @homes.get(household) else return Home {}
  copy (saved.read(private_rows.read_as(household)) else panic("a household owns its home")).details
}

pub fn State.phone_of(self, id: Str) -> Phone {
  claim result == @phone_row(id)

  saved = @phones.get(id) else return ""
  copy (saved.read(private_rows.read_as(id)) else panic("an adult owns their number")).number
}

// Claims use these in place of the two above, which can panic.

pub spec fn State.home_row(self, household: Str) -> Home? {
  (try @homes.row(household)).read(private_rows.read_as(household))?.details
}

pub spec fn State.phone_row(self, id: Str) -> Str {
  saved = @phones.row(id) else return ""
  saved.read(private_rows.read_as(id))?.number else ""
}
