// Saves data as the first release did, and checks what the booklet has once this one has started.
import random
import text_search
import server/backend { fake_user }
import server/private_rows { Private }
import server/saved_state { fake_tx }
import server/scenarios
import ../share/choices { Choices }
import ../share/home
import ../share/home { Home }
import ./access
import ./entries
import ./homes
import ./lees { bo_apart_from, elm_street, her_name, in_full, the_lees_without_details }
import ./main { play }
import ./moving_back
import ./parish { all_to, joined, move, name_from, person, printed }
import ./says
import ./state { Adult, Consent, SavedHome, SavedPhone, Say, State, Trace, Traces }
import ./traces

// ## The first release
// An adult's id is their first name. It knew an address by its first two words, and no children.

data FirstRelease { db: State = State {}, now: Moment = Moment.epoch() + 24h }

fn FirstRelease.household_of(self, id: Str) -> Text {
  @db.adults.get(id)?.household else panic("not on the roll")
}

// Adds or moves an adult, to the home of `beside` or to a new one.
fn FirstRelease.place(edit self, id: Str, beside: Str? = none) {
  @now += 1h
  var tx = fake_tx("vi", @now)
  household = if beside is some(other) { @household_of(other) } else { tx.new_id() }
  previous = @db.adults.get(id)?.household
  @db.adults.put(id, Adult { name: name_from(id), household })
  if previous is some(left) {
    @db.says.put((left, id), Say { since: @now, reach: :everything })
    if not @db.is_lived_in(left) { @db.homes.remove(left) }
  }

  @record(household)
}

fn FirstRelease.choose(edit self, id: Str, choices: Choices) {
  @now += 1h
  @db.consents.put(id, Consent { choices, given_at: @now })
}

fn FirstRelease.save(edit self, id: Str, details: Home) {
  @now += 1h
  household = @household_of(id)
  @db.homes.put(household, Private(household, SavedHome { details }))
  @record(household)
}

fn FirstRelease.give_up(edit self, id: Str, household: Str) { @db.says.remove((household, id)) }

fn early_fingerprints(details: Home) -> List<Fingerprint> {
  words = text_search.fold(details.address).replace(",", "").replace("-", " ").words().list()
  var found = List<Text>()
  if not words.is_empty() { found.push("address {words[..2].join(" ")}") }
  if details.phone != "" { found.push("phone {details.phone.replace("-", "")}") }
  found.map(saved => Fingerprint.from_stand_in(saved) else panic("this release can read it"))
}

fn FirstRelease.record(edit self, household: Str) {
  for id in @db.residents(household) {
    var all = traces_of(@db, id)
    for fingerprint in early_fingerprints(@db.home_of(household)) {
      if all.has(Trace { fingerprint, household }) { continue }
      sources = all.filter(it => it.fingerprint == fingerprint)
      for other in sources.flat_map(it => @db.sharers(it.household, :everything)) {
        if @db.consents.has(other) and @household_of(other) != household {
          @db.says.put((household, other), Say { since: @now, reach: :everything })
        }
      }

      all.push(Trace { fingerprint, household })
    }

    @db.traces.put(id, Private(id, Traces { all }))
  }
}

fn FirstRelease.upgraded(self) -> State {
  var db = copy @db
  catch_up(edit db, @now + 1h)
  db
}

// Returns the details in the booklet after the upgrade.
fn FirstRelease.printed(self) -> List<Text> { printed_from(@upgraded()) }

fn printed_from(saved: State) -> List<Text> {
  var db = copy saved
  db.adults.insert("vi", Adult { name: name_from("Vi"), household: "vi", account: "vi" })
  booklet = entries.all(db, access.viewer(db, fake_user("vi")).narrowed_to(:booklet))
  booklet.flat_map(it => [it.address, it.phone, it.children].filter_map(detail => detail?.text))
}

// ## Set histories

// Bo has been moved out of Ann's home and retyped its details, and Cy has joined him.
fn retyped(has_ann_chosen: Bool = false) -> FirstRelease {
  var first = FirstRelease {}
  first.place("ann")
  if has_ann_chosen { first.choose("ann", Choices {}) }
  first.place("bo", beside: "ann")
  first.choose("bo", all_to(:booklet))
  first.save("bo", elm_street)
  first.place("bo")
  first.save("bo", elm_street)
  first.place("cy", beside: "bo")
  first.choose("cy", all_to(:booklet))
  first
}

type Sequel = bo_stays | bo_moves_on | bo_moves_back | cy_takes_them

fn FirstRelease.play(edit self, sequel: Sequel) {
  match sequel {
    :bo_stays => {}
    :bo_moves_on => @place("bo")
    :bo_moves_back => @place("bo", beside: "ann")
    :cy_takes_them => {
      @place("cy")
      @save("cy", elm_street)
      @save("bo", Home {})
    }
  }
}

test "an upgrade holds back retyped details, wherever whoever took them has gone" {
  var first = retyped()
  first.play(each(Sequel.all))
  if each(false, true) { first.choose("ann", Choices {}) }
  expect first.printed() == []
}

test "so it does if she chose after they were retyped, and he then came back and left again" {
  var first = retyped()
  first.choose("ann", Choices {})
  first.play(:bo_moves_back)
  first.play(each(:bo_moves_on, :cy_takes_them))
  expect first.printed() == []
}

test "a say that was given up stays given up, even if he has given up his own too" {
  var first = retyped(has_ann_chosen: true)
  first.play(each(Sequel.all))
  first.give_up("ann", first.household_of("cy"))
  if each(false, true) { first.give_up("bo", first.household_of("ann")) }
  expect first.printed() == ["12 Elm Street", "555-0100", "Mia"]
}

test "a say that an upgrade gave can be given up, and no restart brings it back" {
  var first = FirstRelease {}
  first.place("ann")
  first.place("bo", beside: "ann")
  first.choose("bo", all_to(:booklet))
  first.save("bo", elm_street)
  first.place("bo")
  first.save("bo", elm_street)
  expect printed_from(first.db) == ["12 Elm Street", "555-0100", "Mia"]
  expect first.printed() == []

  var db = first.upgraded(), tx = fake_tx("ann", first.now + 2h)
  _ = db.adults.update("ann", adult => { adult.account = "ann" })
  homes.give_up_say(edit db, edit tx, first.household_of("bo"), :everything)
  for _ in 0..2 { catch_up(edit db, first.now + 3h) }
  expect printed_from(db) == ["12 Elm Street", "555-0100", "Mia"]
  expect db.says_of("ann") == []
}

test "so it does in a household that's older than her choices, or if he respelled the address" {
  var first = FirstRelease {}
  for id in ["ann", "cy"] { first.place(id) }
  first.place("bo", beside: "ann")
  first.choose("ann", Choices {})
  first.choose("cy", all_to(:booklet))
  first.choose("bo", all_to(:booklet))
  first.save("bo", elm_street)
  first.place("bo", beside: "cy")
  address = each(elm_street.address, "Apt B-4, 12 Elm Street")
  first.save("bo", Home { ..elm_street, address })
  first.give_up("ann", first.household_of("cy"))
  first.play(each(:bo_stays, :bo_moves_on, :bo_moves_back))
  first.db.are_says_complete = each(false, true)  // as it is under each later release
  expect first.printed() == [address, "555-0100", "Mia"]
}

test "she gets a say where the details were cleared, or where her number is now someone's own" {
  var first = retyped()
  is_cleared = each(true, false)
  first.save("bo", if is_cleared { Home {} } else { Home { address: "9 Ash Way" } })
  if not is_cleared {
    first.db.phones.put("cy", Private("cy", SavedPhone { number: "555-0100" }))
  }

  expect first.upgraded().says_of("ann") == [first.household_of("cy")]
}

test "an upgrade doesn't hide a new address that was typed over hers" {
  var first = retyped()
  first.save("bo", Home { address: "9 Ash Way" })
  first.play(each(:bo_stays, :bo_moves_on))
  expect first.printed() == ["9 Ash Way"]
}

test "an upgrade holds back an address that was retyped in another order, whoever has it now" {
  (shared, typed) = each(
    ("12 Elm Street, Apt B-4", "Apt B-4, 12 Elm Street"),
    ("Apt B-4, 12 Elm Street", "12 Elm Street"),
    ("Rose Cottage, Box 44, 12 Elm Street", "12 Elm Street"),
    ("12 Elm Street, Box 44", "Rose Cottage, Box 44"),
  )

  var first = FirstRelease {}
  first.place("ann")
  first.place("bo", beside: "ann")
  first.save("bo", Home { address: shared })
  first.place("bo")
  first.save("bo", Home { address: typed })
  first.place("cy", beside: "bo")
  for id in ["bo", "cy"] { first.choose(id, all_to(:booklet)) }
  first.play(each(:bo_stays, :bo_moves_on))
  first.db.are_says_complete = each(false, true)
  expect first.printed() == []
}

test "an upgrade doesn't let someone who has left test a guess at what she has added since" {
  var first = FirstRelease {}
  first.place("ann")
  first.place("bo", beside: "ann")
  first.save("bo", Home { address: "Rose Cottage" })
  first.place("bo")
  first.save("ann", Home { address: "Rose Cottage, 9 Quiet Lane" })
  var db = first.upgraded()
  his = first.household_of("bo")
  db.homes.put(his, Private(his, SavedHome { details: Home { address: "9 Quiet Lane" } }))
  says.record(edit db, first.now, his, :home_saved(Home {}))
  catch_up(edit db, first.now)
  expect db.says_of("ann") == []
}

// ## Drawn histories

const movers: List<Text> = ["bo", "cy", "di"]

// Ann stays at home, and allows only clergy. Her details are only ever typed by those who have
// lived with them, so wherever they are, they came from her.
test "after any history, her details are held back unless she gave up a say, and that stays so" (
  seed: u32,
) {
  set_time_limit(2m)
  var rng = random.new(u64(seed))
  for _ in 0..50 {
    var first = FirstRelease {}, knowing = Set<Text>(), reached = Set<Text>()
    var given_up = Set<Text>(), returned = Set<Text>()
    first.place("ann")
    first.save("ann", elm_street)

    // She gives says up only if she chose at the start. Otherwise that can't always be told.
    chooses_at = if rng.below(2) == 0 { none } else { some(rng.below(32)) }
    if chooses_at is none { first.choose("ann", Choices {}) }
    for id in movers {
      first.place(id, beside: if id == "bo" { some("ann"[..]) } else { none })
      first.choose(id, all_to(:booklet))
    }

    for step in 0..24 {
      for id in movers {
        if first.db.home_of(first.household_of(id)) == elm_street { knowing.add(id) }
      }

      if chooses_at == step { first.choose("ann", Choices {}) }
      (id, other) = (movers[rng.below(3)], (movers + ["ann"])[rng.below(4)])
      household = first.household_of(id)
      is_with_ann = household == first.household_of("ann")
      match rng.below(8) {
        0 => first.place(id)
        1 | 2 => if first.household_of(other) != household {
          // Moving there and back again can erase the only sign of when she chose (README.md).
          if chooses_at is not none and first.db.says.has((first.household_of(other), id)) {
            if returned.has(id) { continue }
            returned.add(id)
          }

          first.place(id, beside: other)
        }
        3 => if not is_with_ann { first.save(id, Home {}) }
        4 => if chooses_at is none and first.db.says.has((household, "ann")) {
          first.give_up("ann", household)
          given_up.add(household)
        }
        else => if knowing.has(id) {
          first.save(id, elm_street)
          reached.add(household)
        }
      }
    }

    if given_up.is_empty() { expect first.printed() == [] }
    says = first.upgraded().says_of("ann")
    expect says.all(it => reached.has(it))
    expect says.all(it => not given_up.has(it) or first.db.says.has((it, "ann")))
  }
}

// ## Rows that are saved by hand

// Bo left Ann's household at hour 2 and typed these details into his own, where she has no say.
// Returns who has one there after the upgrade.
fn says_after_upgrade(his: Home, she_chose_at: Duration?) -> List<Text> {
  var db = State {}
  for (id, household, details) in [("ann", "hers", elm_street), ("bo", "his", his)] {
    db.adults.insert(id, Adult { name: name_from(id), household })
    db.homes.insert(household, Private(household, SavedHome { details }))
  }

  shared = Trace { fingerprint: :house("12 elm"), household: "hers" }
  typed = Trace { fingerprint: addresses.read(his.address)[0], household: "his" }

  db.traces.insert("ann", Private("ann", Traces { all: [shared] }))
  db.traces.insert("bo", Private("bo", Traces { all: [shared, typed] }))
  db.says.insert(("hers", "bo"), Say { since: Moment.epoch() + 2h, reach: :everything })
  if she_chose_at is some(time) {
    db.consents.insert("ann", Consent { choices: Choices {}, given_at: Moment.epoch() + time })
  }

  catch_up(edit db, Moment.epoch() + 4h)
  db.absent("his", :everything)
}

test "an upgrade gives a say that was missed, but not one that was given up or never due" {
  expect says_after_upgrade(elm_street, she_chose_at: none) == ["ann"]
  expect says_after_upgrade(elm_street, she_chose_at: 3h) == ["ann"]
  expect says_after_upgrade(elm_street, she_chose_at: 1h) == []
  expect says_after_upgrade(Home { address: "9 Ash Way" }, she_chose_at: none) == []
}

test "a start traces the children that an earlier release didn't, and a second changes nothing" {
  var db = State {}
  db.adults.insert("bo", Adult { name: name_from("Bo"), household: "lees" })
  db.homes.insert("lees", Private("lees", SavedHome { details: Home { children: "Mia" } }))
  for _ in 0..2 {
    catch_up(edit db, Moment.epoch())
    expect traces_of(db, "bo") == [Trace { fingerprint: :child("mia"), household: "lees" }]
  }
}

test "a start ends the requests that an earlier release left with no keeper, and no others" {
  var db = State {}
  adults: List<(Text, Text, state.Standing)> = [
    ("ann", "lees", :asking), ("cy", "foxes", :asking), ("di", "foxes", :keeper),
  ]
  for (id, household, standing) in adults {
    db.adults.insert(id, Adult { name: name_from(id), household, standing })
  }

  catch_up(edit db, Moment.epoch())
  expect db.adults.all().values().map(it => it.standing) == [:placed, :asking, :keeper]
}

test "a start recognizes a saved address that an earlier release knew only by its flat" {
  var db = State {}
  homes: List<(Text, Text, home.Address)> = [
    ("ann", "hers", "12 Elm Street, Apt B-4"),
    ("bo", "his", "Apt B-4, 12 Elm Street"),
  ]
  for (id, household, address) in homes {
    db.adults.insert(id, Adult { name: name_from(id), household })
    db.homes.insert(household, Private(household, SavedHome { details: Home { address } }))
  }

  shared = Trace { fingerprint: :house("12 elm"), household: "hers" }
  typed = Trace { fingerprint: :house("apt b"), household: "his" }
  db.traces.insert("ann", Private("ann", Traces { all: [shared] }))
  db.traces.insert("bo", Private("bo", Traces { all: [shared, typed] }))
  catch_up(edit db, Moment.epoch())
  expect db.absent("his", :everything) == ["ann"]
}

test "an upgrade adds a number to a box that was traced without one, and to no other" {
  var db = State {}
  details = Home { address: "PO Box 12" }
  db.homes.insert("hers", Private("hers", SavedHome { details }))
  bare = Trace { fingerprint: :house("po box"), household: "hers" }
  older_box = [bare, Trace { ..bare, fingerprint: :box("5") }]
  db.traces.insert("bo", Private("bo", Traces { all: [bare] }))
  db.traces.insert("cy", Private("cy", Traces { all: older_box }))
  db.left_traces.insert("hash", Private("hash", Traces { all: [bare] }))
  catch_up(edit db, Moment.epoch())
  expect traces_of(db, "bo") == [bare, Trace { ..bare, fingerprint: :box("12") }]
  expect traces_in(db.left_traces.get("hash")) == traces_of(db, "bo")
  expect traces_of(db, "cy") == older_box
}

test "an upgrade doesn't take one early box to have come from another" {
  var db = State {}
  boxes: List<(Text, Text, home.Address)> = [("ann", "hers", "Box 12"), ("bo", "his", "Box 97")]
  var all = List<Trace>()
  for (id, household, address) in boxes {
    db.adults.insert(id, Adult { name: name_from(id), household })
    db.homes.insert(household, Private(household, SavedHome { details: Home { address } }))
    all.push(Trace { fingerprint: :house("po box"), household })
    db.traces.insert(id, Private(id, Traces { all }))
  }

  catch_up(edit db, Moment.epoch())
  expect traces.origins_of(db, "his").is_empty() and db.absent("his", :children).is_empty()
}

test "an upgrade works out where details were taken, and not where they came from" {
  var db = State {}

  // Each adult's households, with the one that they live in last. Ed has come back home.
  journeys: List<(Text, List<Text>)> = [
    ("ann", ["hers", "away"]), ("al", ["first"]), ("bo", ["second", "third"]),
    ("cy", ["first", "hers"]), ("di", ["hers", "second"]), ("ed", ["visited", "hers"]),
  ]

  for (id, households) in journeys {
    household = households.last() else panic("they live somewhere")
    db.adults.insert(id, Adult { name: name_from(id), household })
    all = households.map(it => Trace { fingerprint: :house("12 elm"), household: it })
    db.traces.insert(id, Private(id, Traces { all }))
  }

  db.says.insert(("hers", "ed"), Say { since: Moment.epoch(), reach: :everything })
  note_earlier_origins(edit db)
  moving_back.give_back_says(edit db, Moment.epoch(), "ann", "hers")
  expect db.says_of("ann").sorted() == ["hers", "second", "third", "visited"]
}

// ## Restarts

test "a restart doesn't bring back a say that was given up" with scenarios {
  play(() => {
    ann = joined("Ann Lee")
    bo = bo_apart_from(ann.id)
    ann.client.send(Server.homes.give_up_say(person(bo.id).household, :everything))
    scenarios.kill()
    scenarios.start([])
    expect printed() == [in_full]
  })
}

test "a restart doesn't take an address that she shared for the box that she has now"
    with scenarios {
  shared = each("Post Office Cottage, Mill Lane", "P.O. Drawer 5")
  retyped = each(shared, "PO Box 43", "PO Box 44")
  play(() => {
    (ann, bo) = the_lees_without_details(her_name)
    bo.save_home(Home { address: shared })
    move(bo.id)
    ann.save_home(Home { address: "PO Box 44" })
    for _ in 0..2 {
      scenarios.kill()
      scenarios.start([])
    }

    bo.save_home(Home { address: retyped })
    expect printed() == [if retyped == shared { "Bo Lee" } else { "Bo Lee, {retyped}" }]
  })
}
