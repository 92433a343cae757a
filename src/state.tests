// These tests break each rule in rules.stet on purpose. The mutations never do, so nothing else
// would notice if a rule were weakened or removed.

import ./says

// Ann and Bo live together. Vi is a volunteer who lives alone. Each one's account has their id,
// and only Ann has chosen. She keeps her home's details, and used to live with Vi.
fn sample_state() -> State {
  var sample = State {}
  for (id, household) in [("ann", "lees"), ("bo", "lees"), ("vi", "vis")] {
    name = Name { given: "Someone", family: "Lee" }
    sample.adults.insert(id, Adult { name, household, account: id })
  }

  sample.consents.insert("ann", Consent { choices: Choices {}, given_at: Moment.epoch() })
  sample.says.insert(("vis", "ann"), say_over(:everything))
  sample.successors.insert("old-lees", "lees")
  change(edit sample, "ann", it => it.standing = :keeper)
  sample.homes.insert("lees", Private("lees", SavedHome { details: Home {} }))
  sample.traces.insert("ann", Private("ann", Traces { all: [] }))
  sample.left_traces.insert("hash", Private("hash", Traces { all: [] }))
  sample.origins.insert("lees", Private("lees", Traces { all: [] }))
  sample.tries_back_at.insert("bo", Moment.epoch() + 6_480h)
  sample
}

// Returns the name of the rule that stops `user_id` from making this edit, if any does.
fn broken_by(user_id: Str, make_edit: fn(edit State)) -> Text? {
  broken_from(sample_state(), user_id, make_edit)
}

fn broken_from(before: State, user_id: Str, make_edit: fn(edit State)) -> Text? {
  role = if user_id == "vi" { Role.volunteer } else { Role.member }
  var after = copy before, tx = saved_state.fake_tx(user_id, Moment.epoch(), role.rank())
  make_edit(edit after)
  saved_state.run_rules(before, after, edit tx)
  tx.broken_rule.map(rule => "{rule.text()}")
}

fn change(edit db: State, id: Str, make_edit: fn(edit Adult)) {
  expect db.adults.update(id, make_edit)
}

fn say_over(reach: Reach) -> Say { Say { since: Moment.epoch(), reach } }

fn use_try(edit db: State, account: Str) { db.tries_back_at.put(account, Moment.epoch() + 720h) }

test "only a volunteer adds, moves or removes people, or marks clergy" {
  rule = "only a volunteer adds, moves or removes people, or marks clergy"
  expect broken_by("vi", db => change(edit db, "bo", it => it.is_clergy = true)) is none
  expect broken_by("ann", db => change(edit db, "bo", it => it.is_clergy = true)) == rule
  expect broken_by("ann", db => change(edit db, "bo", it => it.household = "vis")) == rule
  expect broken_by("ann", db => db.adults.remove("bo")) == rule
}

test "only an adult can change their choices" {
  rule = "only an adult can change their choices"
  wider = Consent { choices: Choices { name: :booklet }, given_at: Moment.epoch() }
  expect broken_by("ann", db => db.consents.put("ann", wider)) is none
  expect broken_by(each("bo", "vi", ""), db => db.consents.put("ann", wider)) == rule
  expect broken_by("vi", db => db.consents.put("bo", wider)) == rule
}

test "an adult who has chosen keeps their account and their name" {
  rule = "an adult who has chosen keeps their account and their name"
  expect broken_by("ann", db => change(edit db, "ann", it => it.name.family = "Kim")) is none
  expect broken_by("vi", db => change(edit db, "bo", it => it.name.family = "Kim")) is none
  expect broken_by("vi", db => change(edit db, "ann", it => it.name.family = "Kim")) == rule
  expect broken_by("vi", db => change(edit db, "ann", it => it.account = "mal")) == rule
}

fn slip_from(printer: Str) -> Slip {
  Slip {
    name: Name { given: "Cy", family: "Lee" },
    sign_in_name: "cy.lee.0001",
    printed_by: printer,
    expires_at: Moment.epoch(),
    progress: :unused("hash"),
  }
}

// The same, with Cy, who lives with the Lees and has no account.
fn state_with_cy() -> State {
  var sample = sample_state()
  sample.adults.insert("cy", Adult { name: slip_from("vi").name, household: "lees" })
  sample
}

test "a slip is printed in a volunteer's own name, for an adult with no account" {
  rule = "a slip is printed in a volunteer's own name, for an adult with no account"
  expect broken_from(state_with_cy(), "vi", db => db.slips.put("cy", slip_from("vi"))) is none
  (user, id, printer) = each(("ann", "cy", "ann"), ("vi", "cy", "ann"), ("vi", "bo", "vi"))
  expect broken_from(state_with_cy(), user, db => db.slips.put(id, slip_from(printer))) == rule
}

// The same, where Di printed Cy's slip and it has been used. Di and Tom are clergy and live alone,
// and so is Bo, who lives with Cy.
fn state_with_cy_waiting() -> State {
  var sample = state_with_cy()
  for id in ["di", "tom"] {
    sample.adults.insert(id, Adult {
      name: slip_from("di").name,
      household: id,
      account: id,
      is_clergy: true,
    })
  }

  change(edit sample, "bo", it => it.is_clergy = true)
  sample.slips.insert("cy", Slip { ..slip_from("di"), progress: :waiting("cy", wrong_count: 0) })
  sample.check_numbers.insert("cy", Private("cy", CheckNumber { digits: "123456" }))
  sample
}

fn vouch_for_cy(edit db: State) {
  expect db.slips.update("cy", it => it.progress = :vouched)
  change(edit db, "cy", it => it.account = "cy")
  db.check_numbers.remove("cy")
}

test "a witness is a volunteer or clergy, who neither printed the slip nor lives with its adult" {
  rule = "a witness is a volunteer or clergy, who neither printed the slip nor lives with its adult"
  var before = state_with_cy_waiting()
  for witness in ["vi", "tom"] { expect broken_from(before, witness, vouch_for_cy) is none }
  for witness in ["di", "bo", "cy", "stranger"] {
    expect broken_from(before, witness, vouch_for_cy) == rule
  }

  expect before.slips.update("cy", it => it.parted_by = ["vi"])
  expect broken_from(before, "vi", vouch_for_cy) == rule
}

test "an adult with a slip gets an account only from a witness, and only the one that's waiting" {
  is_vouched = each(false, true)
  broken = broken_from(state_with_cy_waiting(), "vi", db => {
    if is_vouched { vouch_for_cy(edit db) }
    change(edit db, "cy", it => it.account = if is_vouched { "mal" } else { "cy" })
  })

  expect broken == "an adult with a slip gets an account only from a witness"
}

test "an adult who has joined by slip keeps their account" {
  rule = "an adult who has joined by slip keeps their account"
  var before = state_with_cy_waiting()
  vouch_for_cy(edit before)
  expect broken_from(before, "vi", db => db.slips.remove("cy")) == rule
  expect broken_from(before, "vi", db => change(edit db, "cy", it => it.account = none)) == rule
}

test "an account gets its first recovery code before it's vouched for" {
  before = state_with_cy_waiting()
  expect broken_from(before, "", db => db.recovery_codes.put("cy", "hash")) is none
  expect broken_from(before, "vi", db => db.recovery_codes.put("ann", "hash"))
    == "an account gets its first recovery code before it's vouched for"
}

test "an account waits until it's vouched for or removed, and is given no role meanwhile" {
  var before = sample_state(), tx = saved_state.fake_tx("vi", Moment.epoch(), Role.admin.rank())
  account = members.add_account(edit tx, "cy.lee.0001", members.no_password(), database).id
  before.check_numbers.insert(account, Private(account, CheckNumber { digits: "123456" }))
  var after = copy before
  rule = if each(true, false) {
    after.check_numbers.remove(account)
    "an account waits until it's vouched for or removed"
  } else {
    members.set_role(edit tx, account, Role.volunteer.rank(), members.allowed_by_app(), database)
    "nobody who is waiting is given a role"
  }

  saved_state.run_rules(before, after, edit tx)
  expect tx.broken_rule.map(it => "{it.text()}") == rule
}

test "whoever leaves a household keeps a say there" {
  rule = "whoever leaves a household keeps a say there"
  expect broken_by("vi", db => change(edit db, "ann", it => it.household = "new")) == rule
  expect broken_by("vi", db => db.adults.remove("ann")) == rule
  reach = each(Reach.everything, Reach.children)
  broken = broken_by("vi", db => {
    db.adults.remove("ann")
    db.says.put(("lees", "ann"), say_over(reach))
  })

  expect if reach is :everything { broken is none } else { broken == rule }
}

test "only an adult can give up their say" {
  expect broken_by("ann", db => db.says.remove(("vis", "ann"))) is none
  expect broken_by(each("bo", "vi"), db => db.says.remove(("vis", "ann")))
    == "only an adult can give up their say"
  expect broken_by("vi", db => db.says.put(("vis", "ann"), say_over(:children)))
    == "only an adult can give up their say"
}

test "nobody marks themself as clergy" {
  expect broken_by("vi", db => change(edit db, "vi", it => it.is_clergy = true))
    == "nobody marks themself as clergy"
}

test "nobody puts themself into someone else's household" {
  for household in ["lees", "new"] {
    broken = broken_by("vi", db => {
      change(edit db, "vi", it => it.household = household)
      db.says.put(("vis", "vi"), say_over(:everything))
    })

    expect (broken is none) == (household == "new")
  }
}

test "nobody moves someone else in with themself" {
  (his, hers) = each(("vis", "vis"), ("new", "new"), ("new", "vis"))
  broken = broken_by("vi", db => {
    change(edit db, "bo", it => it.household = his)
    change(edit db, "vi", it => it.household = hers)
    db.says.put(("lees", "bo"), say_over(:everything))
    db.says.put(("vis", "vi"), say_over(:everything))
  })

  rule = "nobody moves someone else in with themself"
  expect if his == hers { broken == rule } else { broken is none }
}

test "only a keeper changes a home's details, until nobody lives there" {
  rule = "only a keeper changes a home's details, until nobody lives there"
  moved = Private("lees", SavedHome { details: Home { address: "3 Oak Rd" } })
  expect broken_by("ann", db => {
    db.homes.put("lees", moved)
    use_try(edit db, "ann")
    says.record(edit db, Moment.epoch(), "lees", :other)
  }) is none

  expect broken_by(each("bo", "vi"), db => db.homes.put("lees", moved)) == rule
  expect broken_by("vi", db => db.homes.remove("lees")) == rule
}

test "only a keeper lets another adult see a home's details" {
  rule = "only a keeper lets another adult see a home's details"
  expect broken_by("ann", db => change(edit db, "bo", it => it.standing = :keeper)) is none
  expect broken_by("vi", db => change(edit db, "vi", it => it.standing = :keeper)) is none
  expect broken_by(each("bo", "vi"), db => change(edit db, "bo", it => it.standing = :keeper))
    == rule
  expect broken_by("vi", db => {
    change(edit db, "ann", it => it.household = "new")
    db.says.put(("lees", "ann"), say_over(:everything))
  }) == rule
}

test "a request lapses when the last keeper leaves" {
  rule = "a request lapses when the last keeper leaves"
  expect broken_by("bo", db => change(edit db, "bo", it => it.standing = :asking)) is none
  expect broken_by("vi", db => change(edit db, "vi", it => it.standing = :asking)) == rule

  var before = sample_state()
  change(edit before, "bo", it => it.standing = :asking)
  is_lapsed = each(false, true)
  broken = broken_from(before, "vi", db => {
    db.adults.remove("ann")
    db.says.put(("lees", "ann"), say_over(:everything))
    if is_lapsed { change(edit db, "bo", it => it.standing = :placed) }
  })

  expect if is_lapsed { broken is none } else { broken == rule }
}

test "only an adult can change their own number" {
  number = Private("ann", SavedPhone { number: "555-0111" })
  expect broken_by("ann", db => {
    db.phones.put("ann", number)
    use_try(edit db, "ann")
  }) is none

  expect broken_by(each("bo", "vi"), db => db.phones.put("ann", number))
    == "only an adult can change their own number"
}

test "an adult has traces for as long as they're on the roll" {
  expect broken_by(each("ann", "vi"), db => db.traces.remove("ann"))
    == "an adult has traces for as long as they're on the roll"
}

test "the traces of someone who has left the roll are kept" {
  expect broken_by("vi", db => db.left_traces.remove("hash"))
    == "the traces of someone who has left the roll are kept"
}

test "a household's origins are kept" {
  expect broken_by("vi", db => db.origins.remove("lees")) == "a household's origins are kept"
}

test "a fresh start is never forgotten" {
  rule = "a fresh start is never forgotten"
  expect broken_by("vi", db => db.successors.put("old-vis", "vis")) is none
  expect broken_by("vi", db => db.successors.put("old-lees", "vis")) == rule
  expect broken_by("vi", db => db.successors.remove("old-lees")) == rule
}

test "only a volunteer changes the cover" {
  expect broken_by("vi", db => db.parish = "St Brigid's") is none
  expect broken_by("ann", db => db.parish = "St Brigid's") == "only a volunteer changes the cover"
}

test "an account has ten tries, and earns one back in 30 days" {
  rule = "an account has ten tries, and earns one back in 30 days"
  expect broken_by("bo", db => db.tries_back_at.put("bo", Moment.epoch() + 7_200h)) is none
  too_few_or_many = each(7_199h, 7_201h, 720h)
  expect broken_by("bo", db => db.tries_back_at.put("bo", Moment.epoch() + too_few_or_many)) == rule
  expect broken_by(each("bo", "vi"), db => db.tries_back_at.remove("bo")) == rule
  expect broken_by("vi", db => use_try(edit db, "ann")) == rule
}

test "entering a new detail uses a try" {
  rule = "entering a new detail uses a try"
  number = Private("ann", SavedPhone { number: "555-0111" })
  expect broken_by("ann", db => db.phones.put("ann", number)) == rule
  details = each(Home { address: "3 Oak Rd" }, Home { phone: "555-0111" }, Home { children: "Mia" })
  expect broken_by("ann", db => db.homes.put("lees", Private("lees", SavedHome { details })))
    == rule
}

test "a phone number is only entered where it will be recognized" {
  rule = "a phone number is only entered where it will be recognized"
  expect broken_by("ann", db => {
    db.phones.put("ann", Private("ann", SavedPhone { number: "555-0111 2" }))
    use_try(edit db, "ann")
  }) == rule

  details =
    each(Home { address: "555-0111" }, Home { phone: "555-0111 2" }, Home { children: "555-0111" })
  expect broken_by("ann", db => {
    db.homes.put("lees", Private("lees", SavedHome { details }))
    use_try(edit db, "ann")
  }) == rule
}

test "whoever comes to share a home's details has a trace of them" {
  rule = "whoever comes to share a home's details has a trace of them"
  elm = Private("lees", SavedHome { details: Home { address: "12 Elm St" } })
  expect broken_by("ann", db => {
    db.homes.put("lees", elm)
    use_try(edit db, "ann")
  }) == rule

  var before = sample_state()
  before.homes.put("lees", elm)
  is_recorded = each(false, true)
  broken = broken_from(before, "vi", db => {
    db.adults.insert("cy", Adult { name: Name { given: "Cy", family: "Fox" }, household: "lees" })
    if is_recorded { says.record(edit db, Moment.epoch(), "lees", :arrived("cy")) }
  })

  expect if is_recorded { broken is none } else { broken == rule }
}
