// Saves data as the first release did, and checks what the booklet has once this one has started.
import random
import text_search
import server/backend { fake_user }
import server/private_rows { Private }
import server/saved_state { fake_tx }
import ../share/choices { Choices }
import ../share/home { Home }
import ./access
import ./entries
import ./homes
import ./lees { elm_street }
import ./parish { all_to, name_from }
import ./state { Adult, Consent, SavedHome, SavedPhone, Say, State, Trace, Traces }
import ./traces

// ## The first release
// An adult's id is their first name. It knew an address by its first two words, and no children.

data FirstRelease { db: State = State {}, now: Moment = Moment.epoch() + 24h }

fn FirstRelease.household_of(self, id: Str) -> Text {
  @db.adults.get(id)?.household else panic("not on the roll")
}

// Adds or moves an adult, to the home of `beside` or to a new one.
fn FirstRelease.place(edit self, id: Str, beside: Str? = none) {
  @now += 1h
  var tx = fake_tx("vi", @now)
  household = if beside is some(other) { @household_of(other) } else { tx.new_id() }
  previous = @db.adults.get(id)?.household
  @db.adults.put(id, Adult { name: name_from(id), household })
  if previous is some(left) {
    @db.says.put((left, id), Say { since: @now, reach: :everything })
    if not @db.is_lived_in(left) { @db.homes.remove(left) }
  }

  @record(household)
}

fn FirstRelease.choose(edit self, id: Str, choices: Choices) {
  @now += 1h
  @db.consents.put(id, Consent { choices, given_at: @now })
}

fn FirstRelease.save(edit self, id: Str, details: Home) {
  @now += 1h
  household = @household_of(id)
  @db.homes.put(household, Private(household, SavedHome { details }))
  @record(household)
}

fn FirstRelease.give_up(edit self, id: Str, household: Str) { @db.says.remove((household, id)) }

fn early_fingerprints(details: Home) -> List<Text> {
  words = text_search.fold(details.address).replace(",", "").replace("-", " ").words().list()
  var found = List<Text>()
  if not words.is_empty() { found.push("address {words[..2].join(" ")}") }
  if details.phone != "" { found.push("phone {details.phone.replace("-", "")}") }
  found
}

fn FirstRelease.record(edit self, household: Str) {
  for id in @db.residents(household) {
    var all = traces.saved_for(@db, id)
    for fingerprint in early_fingerprints(@db.home_of(household)) {
      if all.has(Trace { fingerprint, household }) { continue }
      sources = all.filter(it => it.fingerprint == fingerprint)
      for other in sources.flat_map(it => @db.sharers(it.household, :everything)) {
        if @db.consents.has(other) and @household_of(other) != household {
          @db.says.put((household, other), Say { since: @now, reach: :everything })
        }
      }

      all.push(Trace { fingerprint, household })
    }

    @db.traces.put(id, Private(id, Traces { all }))
  }
}

fn FirstRelease.upgraded(self) -> State {
  var db = copy @db
  traces.catch_up(edit db, @now + 1h)
  db
}

// Returns the details in the booklet after the upgrade.
fn FirstRelease.printed(self) -> List<Text> { printed_from(@upgraded()) }

fn printed_from(saved: State) -> List<Text> {
  var db = copy saved
  db.adults.insert("vi", Adult { name: name_from("Vi"), household: "vi", account: "vi" })
  booklet = entries.all(db, access.viewer(db, fake_user("vi")).narrowed_to(:booklet))
  booklet.flat_map(it => [it.address, it.phone, it.children].filter_map(detail => detail?.text))
}

// ## Set histories

// Bo has been moved out of Ann's home and retyped its details, and Cy has joined him.
fn retyped(has_ann_chosen: Bool = false) -> FirstRelease {
  var first = FirstRelease {}
  first.place("ann")
  if has_ann_chosen { first.choose("ann", Choices {}) }
  first.place("bo", beside: "ann")
  first.choose("bo", all_to(:booklet))
  first.save("bo", elm_street)
  first.place("bo")
  first.save("bo", elm_street)
  first.place("cy", beside: "bo")
  first.choose("cy", all_to(:booklet))
  first
}

type Sequel = bo_stays | bo_moves_on | bo_moves_back | cy_takes_them

fn FirstRelease.play(edit self, sequel: Sequel) {
  match sequel {
    :bo_stays => {}
    :bo_moves_on => @place("bo")
    :bo_moves_back => @place("bo", beside: "ann")
    :cy_takes_them => {
      @place("cy")
      @save("cy", elm_street)
      @save("bo", Home {})
    }
  }
}

test "an upgrade holds back retyped details, wherever whoever took them has gone" {
  var first = retyped()
  first.play(each(Sequel.all))
  if each(false, true) { first.choose("ann", Choices {}) }
  expect first.printed() == []
}

test "so it does if she chose after they were retyped, and he then came back and left again" {
  var first = retyped()
  first.choose("ann", Choices {})
  first.play(:bo_moves_back)
  first.play(each(:bo_moves_on, :cy_takes_them))
  expect first.printed() == []
}

test "a say that was given up stays given up, even if he has given up his own too" {
  var first = retyped(has_ann_chosen: true)
  first.play(each(Sequel.all))
  first.give_up("ann", first.household_of("cy"))
  if each(false, true) { first.give_up("bo", first.household_of("ann")) }
  expect first.printed() == ["12 Elm Street", "555-0100", "Mia"]
}

test "a say that an upgrade gave can be given up, and no restart brings it back" {
  var first = FirstRelease {}
  first.place("ann")
  first.place("bo", beside: "ann")
  first.choose("bo", all_to(:booklet))
  first.save("bo", elm_street)
  first.place("bo")
  first.save("bo", elm_street)
  expect printed_from(first.db) == ["12 Elm Street", "555-0100", "Mia"]
  expect first.printed() == []

  var db = first.upgraded(), tx = fake_tx("ann", first.now + 2h)
  _ = db.adults.update("ann", adult => { adult.account = "ann" })
  homes.give_up_say(edit db, edit tx, first.household_of("bo"), :everything)
  for _ in 0..2 { traces.catch_up(edit db, first.now + 3h) }
  expect printed_from(db) == ["12 Elm Street", "555-0100", "Mia"]
  expect db.says_of("ann") == []
}

test "so it does in a household that's older than her choices, or if he respelled the address" {
  var first = FirstRelease {}
  for id in ["ann", "cy"] { first.place(id) }
  first.place("bo", beside: "ann")
  first.choose("ann", Choices {})
  first.choose("cy", all_to(:booklet))
  first.choose("bo", all_to(:booklet))
  first.save("bo", elm_street)
  first.place("bo", beside: "cy")
  address = each(elm_street.address, "Apt B-4, 12 Elm Street")
  first.save("bo", Home { ..elm_street, address })
  first.give_up("ann", first.household_of("cy"))
  first.play(each(:bo_stays, :bo_moves_on, :bo_moves_back))
  first.db.are_says_complete = each(false, true)  // as it is under each later release
  expect first.printed() == [address, "555-0100", "Mia"]
}

test "she gets a say where the details were cleared, or where her number is now someone's own" {
  var first = retyped()
  is_cleared = each(true, false)
  first.save("bo", if is_cleared { Home {} } else { Home { address: "9 Ash Way" } })
  if not is_cleared {
    first.db.phones.put("cy", Private("cy", SavedPhone { number: "555-0100" }))
  }

  expect first.upgraded().says_of("ann") == [first.household_of("cy")]
}

test "an upgrade doesn't hide a new address that was typed over hers" {
  var first = retyped()
  first.save("bo", Home { address: "9 Ash Way" })
  first.play(each(:bo_stays, :bo_moves_on))
  expect first.printed() == ["9 Ash Way"]
}

test "an upgrade holds back an address that was retyped in another order, whoever has it now" {
  (shared, typed) = each(
    ("12 Elm Street, Apt B-4", "Apt B-4, 12 Elm Street"),
    ("Apt B-4, 12 Elm Street", "12 Elm Street"),
    ("Rose Cottage, Box 44, 12 Elm Street", "12 Elm Street"),
    ("12 Elm Street, Box 44", "Rose Cottage, Box 44"),
  )

  var first = FirstRelease {}
  first.place("ann")
  first.place("bo", beside: "ann")
  first.save("bo", Home { address: shared })
  first.place("bo")
  first.save("bo", Home { address: typed })
  first.place("cy", beside: "bo")
  for id in ["bo", "cy"] { first.choose(id, all_to(:booklet)) }
  first.play(each(:bo_stays, :bo_moves_on))
  first.db.are_says_complete = each(false, true)
  expect first.printed() == []
}

test "an upgrade doesn't let someone who has left test a guess at what she has added since" {
  var first = FirstRelease {}
  first.place("ann")
  first.place("bo", beside: "ann")
  first.save("bo", Home { address: "Rose Cottage" })
  first.place("bo")
  first.save("ann", Home { address: "Rose Cottage, 9 Quiet Lane" })
  var db = first.upgraded()
  his = first.household_of("bo")
  db.homes.put(his, Private(his, SavedHome { details: Home { address: "9 Quiet Lane" } }))
  traces.record(edit db, first.now, his, :home_saved(Home {}))
  traces.catch_up(edit db, first.now)
  expect db.says_of("ann") == []
}

// ## Drawn histories

const movers: List<Text> = ["bo", "cy", "di"]

// Ann stays at home, and allows only clergy. Her details are only ever typed by those who have
// lived with them, so wherever they are, they came from her.
test "after any history, her details are held back unless she gave up a say, and that stays so" (
  seed: u32,
) {
  set_time_limit(2m)
  var rng = random.new(u64(seed))
  for _ in 0..50 {
    var first = FirstRelease {}, knowing = Set<Text>(), reached = Set<Text>()
    var given_up = Set<Text>(), returned = Set<Text>()
    first.place("ann")
    first.save("ann", elm_street)

    // She gives says up only if she chose at the start. Otherwise that can't always be told.
    chooses_at = if rng.below(2) == 0 { none } else { some(rng.below(32)) }
    if chooses_at is none { first.choose("ann", Choices {}) }
    for id in movers {
      first.place(id, beside: if id == "bo" { some("ann"[..]) } else { none })
      first.choose(id, all_to(:booklet))
    }

    for step in 0..24 {
      for id in movers {
        if first.db.home_of(first.household_of(id)) == elm_street { knowing.add(id) }
      }

      if chooses_at == step { first.choose("ann", Choices {}) }
      (id, other) = (movers[rng.below(3)], (movers + ["ann"])[rng.below(4)])
      household = first.household_of(id)
      is_with_ann = household == first.household_of("ann")
      match rng.below(8) {
        0 => first.place(id)
        1 | 2 => if first.household_of(other) != household {
          // Moving there and back again can erase the only sign of when she chose (README.md).
          if chooses_at is not none and first.db.says.has((first.household_of(other), id)) {
            if returned.has(id) { continue }
            returned.add(id)
          }

          first.place(id, beside: other)
        }
        3 => if not is_with_ann { first.save(id, Home {}) }
        4 => if chooses_at is none and first.db.says.has((household, "ann")) {
          first.give_up("ann", household)
          given_up.add(household)
        }
        else => if knowing.has(id) {
          first.save(id, elm_street)
          reached.add(household)
        }
      }
    }

    if given_up.is_empty() { expect first.printed() == [] }
    says = first.upgraded().says_of("ann")
    expect says.all(it => reached.has(it))
    expect says.all(it => not given_up.has(it) or first.db.says.has((it, "ann")))
  }
}
