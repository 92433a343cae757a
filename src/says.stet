// An adult with a say over a household limits what it shows. This decides who gets one when a
// detail that was shared elsewhere turns up there. Otherwise someone could get round a housemate's
// choice by entering the same address in a new household.
//
// A say also comes from leaving a household (households.stet), and from being moved back into one
// (moving_back.stet).
import ../share/home { Home }
import ./fingerprints
import ./fingerprints { Fingerprint }
import ./state { Reach, Say, State, Trace }
import ./traces {
  add_traces, has_noted, has_traces_of, is_latest, keeps_origins, keeps_traces, note_origins,
  origins_of_detail, saved_fingerprints, shared_fingerprints, traces_of,
}

// ## The rule, as the claims state it

// Whether the holder, by entering this detail in this household, owes the other a say there. They
// do if they shared it somewhere that the other still lives. The first time, they also do if the
// other has a say over it there, is on the roll, and has chosen.
pub spec fn brings_say(db: State, holder: Str, other: Str, entered: Trace) -> Bool {
  is_first = not traces_of(db, holder).has(entered)
  any earlier in traces_of(db, holder) {
    earlier.fingerprint == entered.fingerprint
      and earlier.household != entered.household
      and (db.still_lives_in(other, earlier.household)
        or (is_first and has_chosen_say(db, other, earlier)))
  }
}

spec fn has_chosen_say(db: State, id: Str, trace: Trace) -> Bool {
  db.has_say(id, trace.household, trace.fingerprint.reach())
    and db.adults.row(id) is not none
    and db.consents.row(id) is not none
}

// Whether this adult, in coming to share these details in a household, was left with a trace of
// each, and brought along everyone who is owed a say.
pub spec fn is_followed(
  before: State,
  after: State,
  holder: Str,
  household: Str,
  fingerprint: Fingerprint,
) -> Bool {
  traces_of(after, holder).has(Trace { fingerprint, household }) and every other: Text {
    if brings_say(before, holder, other, Trace { fingerprint, household }) {
      after.has_say(other, household, fingerprint.reach())
    }
  }
}

// Whether nobody has come to limit a household's address or number because of a child's name.
pub spec fn widens_no_say_for_a_child(before: State, after: State, household: Str) -> Bool {
  every other: Text {
    if after.has_say(other, household, :everything)
        and not before.has_say(other, household, :everything) {
      has_address_or_number_in(before, other, household, shared_fingerprints(before, household))
    }
  }
}

// Whether a resident has brought one of these details from where this adult limits it, and it
// isn't a child's name.
spec fn has_address_or_number_in(
  db: State,
  id: Str,
  household: Str,
  details: [Fingerprint],
) -> Bool {
  any holder: Text {
    db.lives_in(holder, household) and any earlier in traces_of(db, holder) {
      details.has(earlier.fingerprint)
        and earlier.fingerprint is not :child(_)
        and has_stake_in(db, id, earlier)
    }
  }
}

spec fn has_stake_in(db: State, id: Str, trace: Trace) -> Bool {
  db.lives_in(id, db.current_id(trace.household))
    or db.has_say(id, trace.household, trace.fingerprint.reach())
}

pub spec fn keeps_all(before: State, after: State) -> Bool {
  keeps_says(before, after) and keeps_traces(before, after) and keeps_origins(before, after)
}

pub spec fn keeps_says(before: State, after: State) -> Bool {
  every key: (Text, Text) {
    if before.says.row(key) is some(was) {
      after.says.row(key) is some(now) and now.reach.covers(was.reach)
    }
  }
}

// ## Who is owed a say

// Returns the says that a detail brings along from where it was shared.
fn owed_for(db: State, earlier: Trace, is_first: Bool) -> List<(Text, Reach)> {
  claim every id: Text {
    if db.still_lives_in(id, earlier.household) or (is_first and has_chosen_say(db, id, earlier)) {
      result.has((id, earlier.fingerprint.reach()))
    }
  }

  claim every it in result {
    it.1 == earlier.fingerprint.reach() and has_stake_in(db, it.0, earlier)
  }

  owed = still_at_home(db, earlier) + if is_first { able_to_give_up(db, earlier) } else { [] }
  owed.map(id => (id, earlier.fingerprint.reach()))
}

// Returns those who still live where a detail was shared, whether or not they have chosen. That's
// in the trace's own household, or in the one that the detail was brought there from.
pub fn still_at_home(db: State, trace: Trace) -> List<Text> {
  claim every id: Text {
    if db.still_lives_in(id, trace.household) { result.has(id) }
  }

  claim every id in result { has_stake_in(db, id, trace) }

  upstream = db.absent(trace.household, trace.fingerprint.reach()).filter(id => {
    adult = db.adults.get(id) else return false
    own = traces_of(db, id).filter(it => it.fingerprint == trace.fingerprint)

    // Having lived there too makes no difference, if the detail came from their present home.
    was_moved_out = own.has(trace)
    is_from_their_home = not was_moved_out
      or origins_of_detail(db, trace).any(it => db.current_id(it.household) == adult.household)
    is_from_their_home and own.any(it => db.current_id(it.household) == adult.household)
  })

  db.residents(db.current_id(trace.household)) + upstream
}

// Returns those with a say over a detail who are on the roll and have chosen. The others might
// never be able to give a say up, so theirs follows a detail only while they're still at home.
fn able_to_give_up(db: State, trace: Trace) -> List<Text> {
  claim every id: Text { result.has(id) == has_chosen_say(db, id, trace) }

  db.sharers(trace.household, trace.fingerprint.reach())
    .filter(id => db.adults.has(id) and db.consents.has(id))
}

// Returns who gets a say in a household because of what one resident has shared elsewhere.
fn owed_a_say(
  db: State,
  holder: Str,
  household: Str,
  shared: [Fingerprint],
  entered: [Fingerprint],
) -> List<(Text, Reach)> {
  claim every other: Text {
    every fingerprint in entered {
      if shared.has(fingerprint)
          and brings_say(db, holder, other, Trace { fingerprint, household }) {
        result.has((other, fingerprint.reach()))
      }
    }
  }

  claim every other: Text {
    if result.has((other, :everything)) and db.lives_in(holder, household) {
      has_address_or_number_in(db, other, household, shared)
    }
  }

  traces = traces_of(db, holder)
  brought_by(db, holder, household, shared, entered).flat_map(earlier => {
    owed_for(db, earlier, is_first: not is_latest(traces, Trace { ..earlier, household }))
  })
}

// Returns a resident's traces, from other households, of the details that have just come to this
// one. Saving a detail that's unchanged mustn't bring back a say that was given up.
fn brought_by(
  db: State,
  holder: Str,
  household: Str,
  shared: [Fingerprint],
  entered: [Fingerprint],
) -> List<Trace> {
  traces = traces_of(db, holder)
  traces.filter(it => {
    it.household != household
      and shared.has(it.fingerprint)
      and (entered.has(it.fingerprint) or not is_latest(traces, Trace { ..it, household }))
  })
}

// ## Giving it

// What has just happened in a household. `before` is what the form had in it.
pub type Event = arrived(adult: Text) | home_saved(before: Home) | other

spec fn Event.enters(self, holder: Str, fingerprint: Fingerprint) -> Bool {
  match self {
    :arrived(id) => id == holder
    :home_saved(before) => not fingerprints.of_home(before).has(fingerprint)
    :other => false
  }
}

// Call this whenever a household gains an adult or a detail.
pub fn record(edit db: State, now: Moment, household: Str, event: Event) {
  claim keeps_says(old db, db) and keeps_traces(old db, db) and keeps_origins(old db, db)
  claim every id: Text {
    if db.lives_in(id, household) { has_traces_of(db, id, household) }
  }

  claim every holder: Text, other: Text {
    every fingerprint in saved_fingerprints(old db, household) {
      if db.lives_in(holder, household)
          and event.enters(holder, fingerprint)
          and brings_say(old db, holder, other, Trace { fingerprint, household }) {
        db.has_say(other, household, fingerprint.reach())
      }
    }
  }

  claim every holder: Text {
    every earlier in traces_of(old db, holder) {
      if db.lives_in(holder, household)
          and earlier.household != household
          and saved_fingerprints(old db, household).has(earlier.fingerprint)
          and event.enters(holder, earlier.fingerprint) {
        has_noted(old db, db, household, earlier)
      }
    }
  }

  claim widens_no_say_for_a_child(old db, db, household)

  findings = compare(db, household, event)
  act_on(edit db, now, household, findings)
}

// `shared` is all that a household's adults share, and `brought` has their traces of whichever of
// that has just come from elsewhere.
pub data Findings { shared: List<Fingerprint>, brought: List<Trace>, owed: List<(Text, Reach)> }

// Compares a household's details with what each of its adults has shared before.
pub fn compare(db: State, household: Str, event: Event) -> Findings {
  claim every fingerprint in saved_fingerprints(db, household) { result.shared.has(fingerprint) }
  claim every holder: Text, other: Text {
    every fingerprint in saved_fingerprints(db, household) {
      if db.lives_in(holder, household)
          and event.enters(holder, fingerprint)
          and brings_say(db, holder, other, Trace { fingerprint, household }) {
        result.owed.has((other, fingerprint.reach()))
      }
    }
  }

  claim every holder: Text {
    every earlier in traces_of(db, holder) {
      if db.lives_in(holder, household)
          and earlier.household != household
          and saved_fingerprints(db, household).has(earlier.fingerprint)
          and event.enters(holder, earlier.fingerprint) {
        result.brought.has(earlier)
      }
    }
  }

  claim every other: Text {
    if result.owed.has((other, :everything)) {
      has_address_or_number_in(db, other, household, shared_fingerprints(db, household))
    }
  }

  shared = shared_fingerprints(db, household)
  typed = if event is :home_saved(before) {
    fingerprints.of_home(db.home_of(household))
      .filter(it => not fingerprints.of_home(before).has(it))
  } else {
    []
  }

  residents = db.residents(household)
  var owed = List<(Text, Reach)>(), brought = List<Trace>()
  for at, holder in residents {
    invariant every done in residents[..at] {
      every fingerprint in saved_fingerprints(db, household) {
        every other: Text {
          if event.enters(done, fingerprint)
              and brings_say(db, done, other, Trace { fingerprint, household }) {
            owed.has((other, fingerprint.reach()))
          }
        }
      }
    }

    invariant every done in residents[..at] {
      every earlier in traces_of(db, done) {
        if earlier.household != household
            and saved_fingerprints(db, household).has(earlier.fingerprint)
            and event.enters(done, earlier.fingerprint) {
          brought.has(earlier)
        }
      }
    }

    invariant every other: Text {
      if owed.has((other, :everything)) { has_address_or_number_in(db, other, household, shared) }
    }

    entered = if event == :arrived(holder) { shared } else { typed }
    prove every fingerprint in saved_fingerprints(db, household) {
      shared.has(fingerprint)
        and (not event.enters(holder, fingerprint) or entered.has(fingerprint))
    }

    owed += owed_a_say(db, holder, household, shared, entered)
    brought += brought_by(db, holder, household, shared, entered)
  }

  Findings { shared, brought, owed }
}

pub fn act_on(edit db: State, now: Moment, household: Str, findings: Findings) {
  claim keeps_all(old db, db)
  claim every it in findings.owed { db.has_say(it.0, household, it.1) }
  claim every id: Text {
    if db.has_say(id, household, :everything) {
      (old db).has_say(id, household, :everything) or findings.owed.has((id, :everything))
    }
  }

  claim every earlier in findings.brought { has_noted(old db, db, household, earlier) }
  claim every id: Text {
    every fingerprint in findings.shared {
      if db.lives_in(id, household) { traces_of(db, id).has(Trace { fingerprint, household }) }
    }
  }

  Findings { shared, brought, owed } = findings
  residents = db.residents(household)
  _ = note_origins(edit db, household, brought)
  give_says(edit db, now, household, owed)
  add_traces(edit db, residents, shared.map(fingerprint => Trace { fingerprint, household }))
}

// A say that someone has already is never narrowed.
pub fn give_says(edit db: State, now: Moment, household: Str, owed: [(Text, Reach)]) {
  claim keeps_says(old db, db)
  claim every it in owed { db.has_say(it.0, household, it.1) }
  claim every id: Text {
    if db.has_say(id, household, :everything) {
      (old db).has_say(id, household, :everything) or owed.has((id, :everything))
    }
  }

  for (id, reach) in owed {
    if db.adults.get(id)?.household == household { continue }
    has_all = db.says.get((household, id))?.reach is some(:everything)
    db.says.put((household, id), Say {
      since: now,
      reach: if has_all { :everything } else { reach },
    })
  }
}
