// What the server does to its saved data as it starts. A new parish needs none of it. UPGRADING.md
// numbers the releases.
import server/private_rows { Private }
import ./addresses
import ./fingerprints
import ./fingerprints { Fingerprint }
import ./households
import ./says
import ./says { give_says, keeps_all, keeps_says, still_at_home }
import ./state { Adult, Reach, State, Trace, Traces }
import ./traces {
  has_traces_of, histories, keeps_origins, keeps_traces, note_origins, traces_in, traces_of,
}

// The releases that may have saved some data last, as far as its flags tell them apart. A new
// parish's data is taken for the first release's, and has nothing in it to mend.
type SavedBy = release_1 | releases_2_to_4 | releases_5_to_7 | release_8_or_later

fn who_saved(db: State) -> SavedBy {
  if not db.are_says_complete { return :release_1 }
  if not db.are_origins_complete { return :releases_2_to_4 }
  if not db.are_places_complete { return :releases_5_to_7 }
  :release_8_or_later
}

// Call this at each start.
pub fn catch_up(edit db: State, now: Moment) {
  // A start forgets nothing that anyone has shared, and ends no say.
  claim keeps_all(old db, db) and keeps_left_traces(old db, db) and keeps_roll(old db, db)

  saved_by = who_saved(db)

  // Once, for releases 1 to 4.
  if saved_by is :release_1 | :releases_2_to_4 {
    add_box_numbers(edit db)
    note_earlier_origins(edit db)
  }

  // These read the order of each adult's traces, which `record_all` changes.
  given_up = says_given_up(db, saved_by)
  to_follow = if saved_by is :release_8_or_later { none } else { some(whole_passages(db)) }

  // At every start. They change nothing that release 8 or a later one saved.
  record_all(edit db, now, given_up)
  lapse_unheard_requests(edit db)

  // Once, for releases 1 to 7.
  if to_follow is some(passages) { give_missing_says(edit db, now, passages, given_up) }

  db.are_says_complete = true
  db.are_origins_complete = true
  db.are_places_complete = true
}

spec fn keeps_left_traces(before: State, after: State) -> Bool {
  every key: Text {
    (before.left_traces.row(key) is none or after.left_traces.row(key) is not none)
      and every trace in traces_in(before.left_traces.row(key)) {
        traces_in(after.left_traces.row(key)).has(trace)
      }
  }
}

// Whether every adult is as they were, unless it's that their request to be a keeper has ended.
spec fn keeps_roll(before: State, after: State) -> Bool {
  every id: Text {
    after.adults.row(id) == before.adults.row(id)
      or (before.adults.row(id) is some(adult)
        and adult.standing is :asking
        and after.adults.row(id) == Adult { ..adult, standing: :placed })
  }
}

// ## At every start

// An earlier release may not have traced all that this one does.
fn record_all(edit db: State, now: Moment, given_up: GivenUp) {
  claim keeps_all(old db, db)

  for household in db.households() {
    record_again(edit db, now, household, given_up.get(household) else [])
  }
}

// This is `says.record`, except that it brings back no say that was given up.
fn record_again(edit db: State, now: Moment, household: Str, given_up: [Text]) {
  claim keeps_all(old db, db) and says.widens_no_say_for_a_child(old db, db, household)
  claim every id: Text {
    if db.lives_in(id, household) { has_traces_of(db, id, household) }
  }

  var findings = says.compare(db, household, :other)
  findings.owed.retain(it => not given_up.has(it.0))
  says.act_on(edit db, now, household, findings)
}

// Releases 1 to 5 let a request outlive the last keeper.
fn lapse_unheard_requests(edit db: State) {
  claim keeps_roll(old db, db)

  for household in db.households() {
    invariant keeps_roll(old db, db)

    households.lapse_requests(edit db, household)
  }
}

// ## Boxes and origins, for releases 1 to 4

const bare_boxes: List<Fingerprint> = [
  :house("po box"), :house("p o"), :house("post box"), :house("post office"),
]

// These releases may have traced a box by its first two words alone, which no longer match it.
// This takes such a trace to be also of the box that its household has now.
fn add_box_numbers(edit db: State) {
  claim keeps_traces(old db, db) and keeps_left_traces(old db, db)

  for id in db.traces.all().keys() {
    db.traces.put(id, Private(id, with_box_numbers(db, traces_of(db, id))))
  }

  for key in db.left_traces.all().keys() {
    db.left_traces.put(key, Private(key, with_box_numbers(db, traces_in(db.left_traces.get(key)))))
  }
}

// The first two words are kept, since they may have been of Post Office Cottage.
fn with_box_numbers(db: State, traces: [Trace]) -> Traces {
  claim every trace in traces { result.all.has(trace) }

  all = traces.flat_map(trace => {
    var kept: List<Trace> = [trace]
    if bare_boxes.has(trace.fingerprint)
        and not has_box_in(traces, trace.household)
        and addresses.opening_box(db.home_of(db.current_id(trace.household)).address)
          is some(fingerprint) {
      kept.push(Trace { ..trace, fingerprint })
    }

    kept
  })

  Traces { all }
}

fn has_box_in(traces: [Trace], household: Str) -> Bool {
  traces.any(it => it.household == household and it.fingerprint is :box(_))
}

// These releases didn't note origins. This works them out from the order in which each
// adult last shared each detail. Whoever has come back home may have shared it there first.
fn note_earlier_origins(edit db: State) {
  claim keeps_origins(old db, db)

  var journeys = histories(db)
  for (id, home) in db.adults.all().map(row => (row.key(), row.value().household)) {
    if not db.says.has((home, id)) { continue }
    own = traces_of(db, id)
    journeys.push(own.filter(it => it.household == home) + own.filter(it => it.household != home))
  }

  // Each round follows the details through at least one more pair of hands.
  var is_growing = true
  while is_growing {
    is_growing = false
    for journey in journeys {
      for (from, to) in steps_in(journey) {
        if note_origins(edit db, to.household, [from]) { is_growing = true }
      }
    }
  }
}

// ## Says that were missed, for releases 1 to 7

// Release 1 gave no say to those who hadn't chosen when a detail was retyped, and all of these
// missed some addresses. This follows each detail from its sharers' home through every pair of
// hands, but not past a say that they gave up.
fn give_missing_says(edit db: State, now: Moment, passages: [Passage], given_up: GivenUp) {
  claim keeps_says(old db, db)

  var owed = Map<Trace, List<Text>>(), is_growing = true
  while is_growing {
    is_growing = false
    for Passage { from, to, .. } in passages {
      for id in still_at_home(db, from) + (owed.get(from) else []) {
        if (owed.get(to) else []).has(id) or (given_up.get(to.household) else []).has(id) {
          continue
        }

        owed.get_or_insert(to, []).push(id)
        is_growing = true
      }
    }
  }

  for trace, ids in owed {
    if is_typed_over(db, trace) { continue }
    missed = ids.filter(id => not db.says.has((trace.household, id)))
    give_says(edit db, now, trace.household, missed.map(id => (id, Reach.everything)))
  }
}

// Returns whether a household now has only other details, which a say would hide for no reason.
fn is_typed_over(db: State, trace: Trace) -> Bool {
  listed = fingerprints.of_home(db.home_of(trace.household))
  own = db.sharers(trace.household, :everything)
    .filter_map(id => fingerprints.of_phone(db.phone_of(id)))
  not listed.is_empty() and not (listed + own).has(trace.fingerprint)
}

// ## Where details were taken
// No release has noted when a detail was retyped, so all that shows it is the order of the traces.

// The holder shared an address or a number in one household, and later in another.
data Passage { holder: Text, from: Trace, to: Trace }

fn traced_passages(db: State) -> List<Passage> { passages_in(db, id => traces_of(db, id)) }

fn whole_passages(db: State) -> List<Passage> {
  passages_in(db, id => with_whole_addresses(db, traces_of(db, id)))
}

fn passages_in(db: State, journey_of: fn(Str) -> List<Trace>) -> List<Passage> {
  db.traces.all().keys().flat_map(holder => {
    journey = journey_of(holder).filter(it => it.fingerprint.reach() is :everything)
    steps_in(journey).map(((from, to)) => Passage { holder, from, to })
  })
}

// Pairs each trace with each later one of the same detail.
fn steps_in(journey: [Trace]) -> List<(Trace, Trace)> {
  var steps = List<(Trace, Trace)>()
  for at, to in journey {
    // Boxes with different numbers begin alike.
    if bare_boxes.has(to.fingerprint) and has_box_in(journey, to.household) { continue }
    steps += journey[..at].filter(it => it.fingerprint == to.fingerprint).map(from => (from, to))
  }

  steps
}

// Releases 1 to 7 traced only the start of an address. If a household's still begins that way,
// this adds the rest of it. That isn't saved, since the rest may be new, and whoever has left could
// then test guesses at it.
fn with_whole_addresses(db: State, traces: [Trace]) -> List<Trace> {
  var journey = Set<Trace>()
  for trace in traces {
    journey.add(trace)
    whole = addresses.read(db.home_of(db.current_id(trace.household)).address)
    if not whole.has(trace.fingerprint) { continue }
    for fingerprint in whole {
      if not traces.has(Trace { ..trace, fingerprint }) {
        journey.add(Trace { ..trace, fingerprint })
      }
    }
  }

  journey.keys()
}

// ## Says that were given up
// No release has noted that a say was given up, so these find those that were given and are gone.

// By household, those who have given up a say there.
type GivenUp = Map<Text, List<Text>>

fn says_given_up(db: State, saved_by: SavedBy) -> GivenUp {
  given = if saved_by is :release_1 { given_by_release_1(db) } else { given_since_release_2(db) }
  var given_up = GivenUp()
  for (id, household) in given {
    if not db.sharers(household, :everything).has(id) {
      given_up.get_or_insert(household, []).push(id)
    }
  }

  given_up
}

// Returns each adult with a household where they were given a say. A retyped detail has brought
// one for everyone who still lived where it was shared.
fn given_since_release_2(db: State) -> List<(Text, Text)> {
  traced_passages(db).flat_map(passage => {
    still_at_home(db, passage.from).map(id => (id, passage.to.household))
  })
}

// The same for release 1, where a retyped detail brought one for only some of them.
fn given_by_release_1(db: State) -> List<(Text, Text)> {
  passages = traced_passages(db)
  by_retyping = passages.flat_map(passage => {
    still_at_home(db, passage.from)
      .filter(id => was_given_say(db, id, passage, passages))
      .map(id => (id, passage.to.household))
  })

  // A trace then meant having lived there. Later releases also copy them to someone who comes back
  // to the roll, who gets no say with them.
  by_living_there =
    db.traces.all().keys().flat_map(id => traces_of(db, id).map(it => (id, it.household)))
  by_retyping + by_living_there
}

// Release 1 passed a say on only if its owner had already chosen, and already had a say where the
// detail came from. If the data doesn't show both, the say counts as missed, which hides more.
fn was_given_say(db: State, id: Str, passage: Passage, all: [Passage]) -> Bool {
  chosen_at = db.consents.get(id)?.given_at else return false
  is_surely_before(db, chosen_at, passage, all) and had_say_already(db, id, chosen_at, passage, all)
}

fn had_say_already(
  db: State,
  id: Str,
  chosen_at: Moment,
  passage: Passage,
  all: [Passage],
) -> Bool {
  // With no saved say over the first household, they live in it.
  since = say_since(db, id, passage.from) else return true
  if is_surely_before(db, since, passage, all) { return true }

  // A say's time is renewed whenever a detail arrives, so a late one may be old. It is if they had
  // chosen before the detail went anywhere, since it then followed each passage as that happened.
  home = db.adults.get(id)?.household
  away = all.filter(it => it.to.fingerprint == passage.to.fingerprint and it.to.household != home)
  away.all(it => is_surely_before(db, chosen_at, it, all))
}

// A passage came after its second household was made, and after its holder had left the first.
fn is_surely_before(db: State, moment: Moment, passage: Passage, all: [Passage]) -> Bool {
  if made_at(passage.to.household) is some(made) and moment < made { return true }

  // The holder's say over the first household has the time that they left, unless it was renewed.
  left_at = say_since(db, passage.holder, passage.from) else return false
  moment < left_at
    and not has_left_again(db, passage, left_at)
    and not has_detail_come_back(db, passage, all)
}

// Returns whether the holder left the first household after the second, and so had gone back to it.
fn has_left_again(db: State, passage: Passage, left_first_at: Moment) -> Bool {
  say_since(db, passage.holder, passage.to) is some(left_second_at)
    and left_second_at < left_first_at
}

// Returns whether someone else has brought the first household a detail that the holder limits.
fn has_detail_come_back(db: State, passage: Passage, all: [Passage]) -> Bool {
  all.any(other => {
    other.to.household == passage.from.household
      and other.holder != passage.holder
      and db.sharers(other.from.household, :everything).has(passage.holder)
  })
}

fn say_since(db: State, id: Str, trace: Trace) -> Moment? {
  db.says.get((trace.household, id))?.since
}

// Stet documents that an id's first 14 hex digits show when it was made, but not their unit. That
// they count microseconds since 1970 was only observed, in data that release 1 saved.
fn made_at(household: Str) -> Moment? {
  microseconds = try household.first_bytes(14).parse_digits(16)
  Moment.checked_from_ms(microseconds / 1_000)
}
