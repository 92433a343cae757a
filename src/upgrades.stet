// Mends the data that an earlier release saved.
import server/private_rows { Private }
import ../share/home { Home }
import ./fingerprints { box_fingerprint, home_fingerprints, phone_fingerprint, reach_of }
import ./says
import ./says { give_says, keeps_all, keeps_says, still_at_home }
import ./state { Reach, State, Trace, Traces }
import ./traces {
  has_traces_of, histories, keeps_origins, keeps_traces, note_origins, traces_in, traces_of,
}

// Call this at each start.
pub fn catch_up(edit db: State, now: Moment) {
  // A start forgets nothing that anyone has shared, and ends no say.
  claim keeps_all(old db, db) and keeps_left_traces(old db, db)

  // Any release that noted origins had numbered the boxes too.
  if not db.are_origins_complete {
    add_box_numbers(edit db)
    note_earlier_origins(edit db)
    db.are_origins_complete = true
  }

  // These come first, since recording changes the order of an adult's traces.
  given_up = says_given_up(db, all_passages(db, id => traces_of(db, id)))
  if db.are_places_complete { return record_all(edit db, now, given_up) }
  passages = all_passages(db, id => with_whole_addresses(db, traces_of(db, id)))
  record_all(edit db, now, given_up)
  give_missing_says(edit db, now, passages, given_up)
  db.are_says_complete = true
  db.are_places_complete = true
}

spec fn keeps_left_traces(before: State, after: State) -> Bool {
  every key: Text {
    (before.left_traces.row(key) is none or after.left_traces.row(key) is not none)
      and every trace in traces_in(before.left_traces.row(key)) {
        traces_in(after.left_traces.row(key)).has(trace)
      }
  }
}

// By household, those who have given up a say there.
type GivenUp = Map<Text, List<Text>>

// An earlier release may not have traced all that this one does.
fn record_all(edit db: State, now: Moment, given_up: GivenUp) {
  claim keeps_all(old db, db)

  for household in db.households() {
    record_again(edit db, now, household, given_up.get(household) else [])
  }
}

// This is `says.record`, except that it brings back no say that was given up.
fn record_again(edit db: State, now: Moment, household: Str, given_up: [Text]) {
  claim keeps_all(old db, db) and says.widens_no_say_for_a_child(old db, db, household)
  claim every id: Text {
    if db.lives_in(id, household) { has_traces_of(db, id, household) }
  }

  var findings = says.compare(db, household, :other)
  findings.owed.retain(it => not given_up.has(it.0))
  says.act_on(edit db, now, household, findings)
}

const bare_boxes: List<Text> = [
  "address po box",
  "address p o",
  "address post box",
  "address post office",
]

// An early release may have traced a box by its first two words alone, which no longer match it.
// This takes such a trace to be also of the box that its household has now.
fn add_box_numbers(edit db: State) {
  claim keeps_traces(old db, db) and keeps_left_traces(old db, db)

  for id in db.traces.all().keys() {
    db.traces.put(id, Private(id, with_box_numbers(db, traces_of(db, id))))
  }

  for key in db.left_traces.all().keys() {
    db.left_traces.put(key, Private(key, with_box_numbers(db, traces_in(db.left_traces.get(key)))))
  }
}

// The first two words are kept, since they may have been of Post Office Cottage.
fn with_box_numbers(db: State, traces: [Trace]) -> Traces {
  claim every trace in traces { result.all.has(trace) }

  all = traces.flat_map(trace => {
    var kept: List<Trace> = [trace]
    if bare_boxes.has(trace.fingerprint)
        and not has_box_in(traces, trace.household)
        and box_fingerprint(db.home_of(db.current_id(trace.household)).address)
          is some(fingerprint) {
      kept.push(Trace { ..trace, fingerprint })
    }

    kept
  })

  Traces { all }
}

fn has_box_in(traces: [Trace], household: Str) -> Bool {
  traces.any(it => it.household == household and it.fingerprint.starts_with("address box "))
}

// An earlier release didn't note origins. This works them out from the order in which each
// adult last shared each detail. Whoever has come back home may have shared it there first.
fn note_earlier_origins(edit db: State) {
  claim keeps_origins(old db, db)

  var journeys = histories(db)
  for (id, home) in db.adults.all().map(row => (row.key(), row.value().household)) {
    if not db.says.has((home, id)) { continue }
    own = traces_of(db, id)
    journeys.push(own.filter(it => it.household == home) + own.filter(it => it.household != home))
  }

  // Each round follows the details through at least one more pair of hands.
  var is_growing = true
  while is_growing {
    is_growing = false
    for journey in journeys {
      for (from, to) in steps_in(journey) {
        if note_origins(edit db, to.household, [from]) { is_growing = true }
      }
    }
  }
}

// Pairs each trace with each later one of the same detail.
fn steps_in(journey: [Trace]) -> List<(Trace, Trace)> {
  var steps = List<(Trace, Trace)>()
  for at, to in journey {
    // Boxes with different numbers begin alike.
    if bare_boxes.has(to.fingerprint) and has_box_in(journey, to.household) { continue }
    steps += journey[..at].filter(it => it.fingerprint == to.fingerprint).map(from => (from, to))
  }

  steps
}

// The holder shared an address or a number in one household, and later in another.
data Passage { holder: Text, from: Trace, to: Trace }

fn all_passages(db: State, journey_of: fn(Str) -> List<Trace>) -> List<Passage> {
  db.traces.all().keys().flat_map(holder => {
    journey = journey_of(holder).filter(it => reach_of(it.fingerprint) is :everything)
    steps_in(journey).map(((from, to)) => Passage { holder, from, to })
  })
}

// An earlier release traced only the start of an address. If a household's still begins that way,
// this adds the rest of it. That isn't saved, since the rest may be new, and whoever has left could
// then test guesses at it.
fn with_whole_addresses(db: State, traces: [Trace]) -> List<Trace> {
  var journey = Set<Trace>()
  for trace in traces {
    journey.add(trace)
    whole = home_fingerprints(Home { address: db.home_of(db.current_id(trace.household)).address })
    if not whole.has(trace.fingerprint) { continue }
    for fingerprint in whole {
      if not traces.has(Trace { ..trace, fingerprint }) {
        journey.add(Trace { ..trace, fingerprint })
      }
    }
  }

  journey.keys()
}

// No release has noted that a say was given up, so this finds those that were given and are gone.
fn says_given_up(db: State, passages: [Passage]) -> GivenUp {
  var given = passages.flat_map(passage => {
    still_at_home(db, passage.from)
      .filter(id => db.are_says_complete or was_given_say(db, id, passage, passages))
      .map(id => (id, passage.to.household))
  })

  // Since the first release, someone who comes back to the roll has had traces without says.
  if not db.are_says_complete {
    given += db.traces.all().keys().flat_map(id => traces_of(db, id).map(it => (id, it.household)))
  }

  var given_up = GivenUp()
  for (id, household) in given {
    if not db.sharers(household, :everything).has(id) {
      given_up.get_or_insert(household, []).push(id)
    }
  }

  given_up
}

// The first release passed a say on only if its owner had chosen, and had one where the detail was.
fn was_given_say(db: State, id: Str, passage: Passage, all: [Passage]) -> Bool {
  chosen_at = db.consents.get(id)?.given_at else return false
  if not is_before(db, chosen_at, passage, all) { return false }
  since = say_since(db, id, passage.from) else return true

  // A say's time is renewed whenever a detail arrives, so they may have had it all along.
  home = db.adults.get(id)?.household
  away = all.filter(it => it.to.fingerprint == passage.to.fingerprint and it.to.household != home)
  is_before(db, since, passage, all) or away.all(it => is_before(db, chosen_at, it, all))
}

// A passage's time wasn't noted. But it came after its second household was made, and after its
// holder had left the first.
fn is_before(db: State, moment: Moment, passage: Passage, all: [Passage]) -> Bool {
  if made_at(passage.to.household) is some(made) and moment < made { return true }

  // Their say has the time that they left, unless they came back, or a detail of theirs did.
  (holder, home) = (passage.holder, passage.from.household)
  left_at = say_since(db, holder, passage.from) else return false
  moment < left_at <= (say_since(db, holder, passage.to) else left_at) and not all.any(it => {
    it.to.household == home
      and it.holder != holder
      and db.sharers(it.from.household, :everything).has(holder)
  })
}

fn say_since(db: State, id: Str, trace: Trace) -> Moment? {
  db.says.get((trace.household, id))?.since
}

// The store's ids begin with 14 hex digits, which count microseconds.
fn made_at(household: Str) -> Moment? {
  Moment.checked_from_ms(try household.first_bytes(14).parse_digits(16) / 1_000)
}

// The first release gave no say to those who hadn't chosen when a detail was retyped, and later
// ones missed some addresses. This follows each detail from its sharers' home through every pair of
// hands, but not past a say that they gave up.
fn give_missing_says(edit db: State, now: Moment, passages: [Passage], given_up: GivenUp) {
  claim keeps_says(old db, db)

  var owed = Map<Trace, List<Text>>(), is_growing = true
  while is_growing {
    is_growing = false
    for Passage { from, to, .. } in passages {
      for id in still_at_home(db, from) + (owed.get(from) else []) {
        if (owed.get(to) else []).has(id) or (given_up.get(to.household) else []).has(id) {
          continue
        }

        owed.get_or_insert(to, []).push(id)
        is_growing = true
      }
    }
  }

  for trace, ids in owed {
    if is_typed_over(db, trace) { continue }
    missed = ids.filter(id => not db.says.has((trace.household, id)))
    give_says(edit db, now, trace.household, missed.map(id => (id, Reach.everything)))
  }
}

// Returns whether a household now has only other details, which a say would hide for no reason.
fn is_typed_over(db: State, trace: Trace) -> Bool {
  listed = home_fingerprints(db.home_of(trace.household))
  own = db.sharers(trace.household, :everything)
    .filter_map(id => phone_fingerprint(db.phone_of(id)))
  not listed.is_empty() and not (listed + own).has(trace.fingerprint)
}
