import random
import server/backend { fake_user }
import server/private_rows { Private }
import server/saved_state { fake_tx }
import server/scenarios
import ../share/choices { Choices }
import ../share/home
import ../share/home { Home }
import ./access
import ./entries
import ./homes
import ./lees { bo_apart_from, elm_street, her_name, in_full, the_lees_without_details }
import ./main { play }
import ./moving_back
import ./old_data { FirstRelease, OldRows, living_apart }
import ./parish { all_to, joined, move, name_from, person, printed }
import ./says
import ./state { Adult, Consent, SavedHome, SavedPhone, Say, State, Trace, Traces }
import ./traces

fn upgraded(first: FirstRelease) -> State {
  var db = copy first.db
  catch_up(edit db, first.now + 1h)
  db
}

// Returns the details in the booklet after the upgrade.
fn printed_after_upgrade(first: FirstRelease) -> List<Text> { printed_from(upgraded(first)) }

fn printed_from(saved: State) -> List<Text> {
  var db = copy saved
  db.adults.insert("vi", Adult { name: name_from("Vi"), household: "vi", account: "vi" })
  booklet = entries.all(db, access.viewer(db, fake_user("vi")).narrowed_to(:booklet))
  booklet.flat_map(it => [it.address, it.phone, it.children].filter_map(detail => detail?.text))
}

// ## Set histories of the first release

// Bo has been moved out of Ann's home and retyped its details, and Cy has joined him.
fn retyped(has_ann_chosen: Bool = false) -> FirstRelease {
  var first = FirstRelease {}
  first.place("ann")
  if has_ann_chosen { first.choose("ann", Choices {}) }
  first.place("bo", beside: "ann")
  first.choose("bo", all_to(:booklet))
  first.save("bo", elm_street)
  first.place("bo")
  first.save("bo", elm_street)
  first.place("cy", beside: "bo")
  first.choose("cy", all_to(:booklet))
  first
}

type Sequel = bo_stays | bo_moves_on | bo_moves_back | cy_takes_them

fn go_on(edit first: FirstRelease, sequel: Sequel) {
  match sequel {
    :bo_stays => {}
    :bo_moves_on => first.place("bo")
    :bo_moves_back => first.place("bo", beside: "ann")
    :cy_takes_them => {
      first.place("cy")
      first.save("cy", elm_street)
      first.save("bo", Home {})
    }
  }
}

test "an upgrade holds back retyped details, wherever whoever took them has gone" {
  var first = retyped()
  go_on(edit first, each(Sequel.all))
  if each(false, true) { first.choose("ann", Choices {}) }
  expect printed_after_upgrade(first) == []
}

test "an upgrade holds back details that were retyped before their sharer chose, after any moves" {
  var first = retyped()
  first.choose("ann", Choices {})
  go_on(edit first, :bo_moves_back)
  go_on(edit first, each(:bo_moves_on, :cy_takes_them))
  expect printed_after_upgrade(first) == []
}

test "an upgrade brings back no say that was given up, even if the retyper gave up his own too" {
  var first = retyped(has_ann_chosen: true)
  go_on(edit first, each(Sequel.all))
  first.give_up("ann", first.household_of("cy"))
  if each(false, true) { first.give_up("bo", first.household_of("ann")) }
  expect printed_after_upgrade(first) == ["12 Elm Street", "555-0100", "Mia"]
}

test "a say that an upgrade gave can be given up, and no restart brings it back" {
  var first = FirstRelease {}
  first.place("ann")
  first.place("bo", beside: "ann")
  first.choose("bo", all_to(:booklet))
  first.save("bo", elm_street)
  first.place("bo")
  first.save("bo", elm_street)
  expect printed_from(first.db) == ["12 Elm Street", "555-0100", "Mia"]
  expect printed_after_upgrade(first) == []

  var db = upgraded(first), tx = fake_tx("ann", first.now + 2h)
  _ = db.adults.update("ann", adult => { adult.account = "ann" })
  homes.give_up_say(edit db, edit tx, first.household_of("bo"), :everything)
  for _ in 0..2 { catch_up(edit db, first.now + 3h) }
  expect printed_from(db) == ["12 Elm Street", "555-0100", "Mia"]
  expect db.says_of("ann") == []
}

test "an upgrade brings back no say that was given up in an older household, or if respelled" {
  var first = FirstRelease {}
  for id in ["ann", "cy"] { first.place(id) }
  first.place("bo", beside: "ann")
  first.choose("ann", Choices {})
  first.choose("cy", all_to(:booklet))
  first.choose("bo", all_to(:booklet))
  first.save("bo", elm_street)
  first.place("bo", beside: "cy")
  address = each(elm_street.address, "Apt B-4, 12 Elm Street")
  first.save("bo", Home { ..elm_street, address })
  first.give_up("ann", first.household_of("cy"))
  go_on(edit first, each(:bo_stays, :bo_moves_on, :bo_moves_back))
  first.db.are_says_complete = each(false, true)  // as it is under each later release
  expect printed_after_upgrade(first) == [address, "555-0100", "Mia"]
}

test "an upgrade gives a say where details were cleared, or a shared number is now someone's own" {
  var first = retyped()
  is_cleared = each(true, false)
  first.save("bo", if is_cleared { Home {} } else { Home { address: "9 Ash Way" } })
  if not is_cleared {
    first.db.phones.put("cy", Private("cy", SavedPhone { number: "555-0100" }))
  }

  expect upgraded(first).says_of("ann") == [first.household_of("cy")]
}

test "an upgrade doesn't hide a new address that was typed over a shared one" {
  var first = retyped()
  first.save("bo", Home { address: "9 Ash Way" })
  go_on(edit first, each(:bo_stays, :bo_moves_on))
  expect printed_after_upgrade(first) == ["9 Ash Way"]
}

test "an upgrade holds back an address that was retyped in another order, whoever has it now" {
  (shared, typed) = each(
    ("12 Elm Street, Apt B-4", "Apt B-4, 12 Elm Street"),
    ("Apt B-4, 12 Elm Street", "12 Elm Street"),
    ("Rose Cottage, Box 44, 12 Elm Street", "12 Elm Street"),
    ("12 Elm Street, Box 44", "Rose Cottage, Box 44"),
  )

  var first = FirstRelease {}
  first.place("ann")
  first.place("bo", beside: "ann")
  first.save("bo", Home { address: shared })
  first.place("bo")
  first.save("bo", Home { address: typed })
  first.place("cy", beside: "bo")
  for id in ["bo", "cy"] { first.choose(id, all_to(:booklet)) }
  go_on(edit first, each(:bo_stays, :bo_moves_on))
  first.db.are_says_complete = each(false, true)
  expect printed_after_upgrade(first) == []
}

test "an upgrade doesn't let someone who has left test a guess at what was added since" {
  var first = FirstRelease {}
  first.place("ann")
  first.place("bo", beside: "ann")
  first.save("bo", Home { address: "Rose Cottage" })
  first.place("bo")
  first.save("ann", Home { address: "Rose Cottage, 9 Quiet Lane" })
  var db = upgraded(first)
  his = first.household_of("bo")
  db.homes.put(his, Private(his, SavedHome { details: Home { address: "9 Quiet Lane" } }))
  says.record(edit db, first.now, his, :home_saved(Home {}))
  catch_up(edit db, first.now)
  expect db.says_of("ann") == []
}

// ## Drawn histories of the first release

const movers: List<Text> = ["bo", "cy", "di"]

// Ann stays at home, and allows only clergy. Her details are only ever typed by those who have
// lived with them, so wherever they are, they came from her.
test "after any history, an upgrade holds back Ann's details, and keeps given up what she gave up" (
  seed: u32,
) {
  set_time_limit(2m)
  var rng = random.new(u64(seed))
  for _ in 0..50 {
    var first = FirstRelease {}, knowing = Set<Text>(), reached = Set<Text>()
    var given_up = Set<Text>(), returned = Set<Text>()
    first.place("ann")
    first.save("ann", elm_street)

    // She gives says up only if she chose at the start. Otherwise that can't always be told.
    chooses_at = if rng.below(2) == 0 { none } else { some(rng.below(32)) }
    if chooses_at is none { first.choose("ann", Choices {}) }
    for id in movers {
      first.place(id, beside: if id == "bo" { some("ann"[..]) } else { none })
      first.choose(id, all_to(:booklet))
    }

    for step in 0..24 {
      for id in movers {
        if first.db.home_of(first.household_of(id)) == elm_street { knowing.add(id) }
      }

      if chooses_at == step { first.choose("ann", Choices {}) }
      (id, other) = (movers[rng.below(3)], (movers + ["ann"])[rng.below(4)])
      household = first.household_of(id)
      is_with_ann = household == first.household_of("ann")
      match rng.below(8) {
        0 => first.place(id)
        1 | 2 => if first.household_of(other) != household {
          // Moving there and back again can erase the only sign of when she chose (UPGRADING.md).
          if chooses_at is not none and first.db.says.has((first.household_of(other), id)) {
            if returned.has(id) { continue }
            returned.add(id)
          }

          first.place(id, beside: other)
        }
        3 => if not is_with_ann { first.save(id, Home {}) }
        4 => if chooses_at is none and first.db.says.has((household, "ann")) {
          first.give_up("ann", household)
          given_up.add(household)
        }
        else => if knowing.has(id) {
          first.save(id, elm_street)
          reached.add(household)
        }
      }
    }

    if given_up.is_empty() { expect printed_after_upgrade(first) == [] }
    says = upgraded(first).says_of("ann")
    expect says.all(it => reached.has(it))
    expect says.all(it => not given_up.has(it) or first.db.says.has((it, "ann")))
  }
}

// ## Rows that are saved by hand

// Bo left Ann's household at hour 2 and typed this into his own, which was traced by its first two
// words. Returns who has a say there after the upgrade.
fn says_after_upgrade(his: Home, opening: Str, she_chose_at: Duration?) -> List<Text> {
  var db = living_apart(elm_street, :house("12 elm"), his, :house(opening)).db
  db.says.insert(("hers", "bo"), Say { since: Moment.epoch() + 2h, reach: :everything })
  if she_chose_at is some(time) {
    db.consents.insert("ann", Consent { choices: Choices {}, given_at: Moment.epoch() + time })
  }

  catch_up(edit db, Moment.epoch() + 4h)
  db.absent("his", :everything)
}

test "an upgrade gives a say that was missed, but not one that was given up or never due" {
  expect says_after_upgrade(elm_street, "12 elm", she_chose_at: none) == ["ann"]
  expect says_after_upgrade(elm_street, "12 elm", she_chose_at: 3h) == ["ann"]
  expect says_after_upgrade(elm_street, "12 elm", she_chose_at: 1h) == []
  expect says_after_upgrade(Home { address: "9 Ash Way" }, "9 ash", she_chose_at: none) == []
}

test "a start traces the children that an earlier release didn't, and a second changes nothing" {
  var rows = OldRows {}
  rows.adult("bo", "lees")
  rows.home("lees", Home { children: "Mia" })
  for _ in 0..2 {
    catch_up(edit rows.db, Moment.epoch())
    expect traces_of(rows.db, "bo") == [Trace { fingerprint: :child("mia"), household: "lees" }]
  }
}

test "a start ends the requests that an earlier release left with no keeper, and no others" {
  var rows = OldRows {}
  rows.adult("ann", "lees", :asking)
  rows.adult("cy", "foxes", :asking)
  rows.adult("di", "foxes", :keeper)
  catch_up(edit rows.db, Moment.epoch())
  expect rows.db.adults.all().values().map(it => it.standing) == [:placed, :asking, :keeper]
}

test "a start recognizes a saved address that an earlier release knew only by its flat" {
  hers = Home { address: "12 Elm Street, Apt B-4" }
  his = Home { address: "Apt B-4, 12 Elm Street" }
  var db = living_apart(hers, :house("12 elm"), his, :house("apt b")).db
  catch_up(edit db, Moment.epoch())
  expect db.absent("his", :everything) == ["ann"]
}

test "an upgrade adds a number to a box that was traced without one, and to no other" {
  var rows = OldRows {}
  rows.home("hers", Home { address: "PO Box 12" })
  bare = Trace { fingerprint: :house("po box"), household: "hers" }
  for id in ["bo", "cy"] { rows.trace(id, bare.fingerprint, "hers") }
  rows.trace("cy", :box("5"), "hers")
  rows.db.left_traces.insert("hash", Private("hash", Traces { all: [bare] }))
  catch_up(edit rows.db, Moment.epoch())
  expect traces_of(rows.db, "bo") == [bare, Trace { ..bare, fingerprint: :box("12") }]
  expect traces_in(rows.db.left_traces.get("hash")) == traces_of(rows.db, "bo")
  expect traces_of(rows.db, "cy") == [bare, Trace { ..bare, fingerprint: :box("5") }]
}

test "an upgrade doesn't take one early box to have come from another" {
  bare = Fingerprint.house("po box")
  var db = living_apart(Home { address: "Box 12" }, bare, Home { address: "Box 97" }, bare).db
  catch_up(edit db, Moment.epoch())
  expect traces.origins_of(db, "his").is_empty() and db.absent("his", :children).is_empty()
}

test "an upgrade works out where details were taken, and not where they came from" {
  // Each adult's households, with the one that they live in last. Ed has come back home.
  journeys: List<(Text, List<Text>)> = [
    ("ann", ["hers", "away"]), ("al", ["first"]), ("bo", ["second", "third"]),
    ("cy", ["first", "hers"]), ("di", ["hers", "second"]), ("ed", ["visited", "hers"]),
  ]

  var rows = OldRows {}
  for (id, journey) in journeys {
    rows.adult(id, journey.last() else panic("they live somewhere"))
    for household in journey { rows.trace(id, :house("12 elm"), household) }
  }

  rows.db.says.insert(("hers", "ed"), Say { since: Moment.epoch(), reach: :everything })
  note_earlier_origins(edit rows.db)
  moving_back.give_back_says(edit rows.db, Moment.epoch(), "ann", "hers")
  expect rows.db.says_of("ann").sorted() == ["hers", "second", "third", "visited"]
}

// ## Restarts

test "a restart doesn't bring back a say that was given up" with scenarios {
  play(() => {
    ann = joined("Ann Lee")
    bo = bo_apart_from(ann.id)
    ann.client.send(Server.homes.give_up_say(person(bo.id).household, :everything))
    scenarios.kill()
    scenarios.start([])
    expect printed() == [in_full]
  })
}

test "a restart doesn't take a shared address for the box that its household has now"
    with scenarios {
  shared = each("Post Office Cottage, Mill Lane", "P.O. Drawer 5")
  retyped = each(shared, "PO Box 43", "PO Box 44")
  play(() => {
    (ann, bo) = the_lees_without_details(her_name)
    bo.save_home(Home { address: shared })
    move(bo.id)
    ann.save_home(Home { address: "PO Box 44" })
    for _ in 0..2 {
      scenarios.kill()
      scenarios.start([])
    }

    bo.save_home(Home { address: retyped })
    expect printed() == [if retyped == shared { "Bo Lee" } else { "Bo Lee, {retyped}" }]
  })
}
