// The record of who has shared which detail in which household, and of where each was taken.
// says.stet uses it to recognize a shared detail when it's typed in somewhere else.
//
// An adult's traces cover only the time that they lived in a household. So someone who has left
// can't test guesses at its new address.
import server/private_rows { Private }
import ../share/home { Home }
import ./fingerprints
import ./fingerprints { Fingerprint }
import ./state { State, Trace, Traces }

// ## What each adult has shared

pub fn traces_of(db: State, id: Str) -> List<Trace> { traces_in(db.traces.get(id)) }

pub fn traces_in(row: Private<Traces>?) -> List<Trace> {
  saved = row else return []
  copy (saved.read(private_rows.read_as(saved.owner)) else panic("its owner can read a row")).all
}

// Returns the traces of each adult, on the roll or off it.
pub fn histories(db: State) -> List<List<Trace>> {
  (db.traces.all().values() + db.left_traces.all().values()).map(row => traces_in(row))
}

// Returns whether a detail was last shared in this trace's household, and not brought in since from
// another.
pub fn is_latest(traces: [Trace], trace: Trace) -> Bool {
  traces.last_where(it => it.fingerprint == trace.fingerprint) == trace
}

pub fn shared_fingerprints(db: State, household: Str) -> List<Fingerprint> {
  own = db.residents(household).filter_map(id => fingerprints.of_phone(db.phone_of(id)))
  own.filter(number => own.count(it => it == number) > 1)
    + fingerprints.of_home(db.home_of(household))
}

pub spec fn saved_fingerprints(db: State, household: Str) -> [Fingerprint] {
  fingerprints.of_home(db.home_row(household) else Home {})
}

pub spec fn has_trace(db: State, id: Str, household: Str, fingerprint: Fingerprint) -> Bool {
  traces_of(db, id).has(Trace { fingerprint, household })
}

pub spec fn has_traces_of(db: State, id: Str, household: Str) -> Bool {
  every fingerprint in saved_fingerprints(db, household) {
    traces_of(db, id).has(Trace { fingerprint, household })
  }
}

pub spec fn keeps_traces(before: State, after: State) -> Bool {
  every id: Text {
    (before.traces.row(id) is none or after.traces.row(id) is not none)
      and every trace in traces_of(before, id) { traces_of(after, id).has(trace) }
  }
}

pub fn add_traces(edit db: State, ids: [Text], shared: [Trace]) {
  claim keeps_traces(old db, db)
  claim every id in ids {
    every trace in shared { traces_of(db, id).has(trace) }
  }

  for at, id in ids {
    invariant every done in ids[..at] {
      every trace in shared { traces_of(db, done).has(trace) }
    }

    traces = traces_of(db, id)
    if shared.all(it => is_latest(traces, it)) { continue }
    db.traces.put(id, Private(id, Traces { all: ending_with(traces, shared) }))
  }
}

pub fn ending_with(traces: [Trace], latest: [Trace]) -> List<Trace> {
  traces.filter(it => not latest.has(it)) + latest
}

// Returns whether everyone in a household has a trace of each of its details.
pub fn are_recorded(db: State, household: Str) -> Bool {
  saved =
    fingerprints.of_home(db.home_of(household)).map(fingerprint => Trace { fingerprint, household })
  db.residents(household).all(id => saved.all(it => traces_of(db, id).has(it)))
}

pub spec fn has_shared_number(db: State, id: Str, phone: Str, household: Str) -> Bool {
  fingerprints.of_phone(phone) is some(fingerprint) and any trace in traces_of(db, id) {
    trace.fingerprint == fingerprint and trace.household == household
  }
}

// Returns the households in which this adult has shared this number.
pub fn households_sharing(db: State, id: Str, phone: Str) -> List<Text> {
  claim every household: Text {
    result.has(household) == has_shared_number(db, id, phone, household)
  }

  fingerprint = fingerprints.of_phone(phone) else return []
  traces_of(db, id).filter(it => it.fingerprint == fingerprint).map(it => it.household)
}

// Returns whether another adult has shared a detail in this household. If so, a say there still
// counts once nobody lives there.
pub fn is_traced_by_others(db: State, id: Str, household: Str) -> Bool {
  claim every other: Text, phone: Text {
    if other != id and has_shared_number(db, other, phone, household) { result }
  }

  db.traces.all()
    .keys()
    .any(other => other != id and traces_of(db, other).any(it => it.household == household))
}

// ## Where a household's details came from

pub fn origins_of(db: State, household: Str) -> List<Trace> { traces_in(db.origins.get(household)) }

pub fn origins_of_detail(db: State, trace: Trace) -> List<Trace> {
  origins_of(db, trace.household).filter(it => it.fingerprint == trace.fingerprint)
}

// Whether a household's origins have where a detail was brought from, and where it was before that.
pub spec fn has_noted(before: State, after: State, household: Str, earlier: Trace) -> Bool {
  every origin: Trace {
    if (origin == earlier
          or (origins_of(before, earlier.household).has(origin)
            and origin.fingerprint == earlier.fingerprint))
        and is_another_home(before, origin.household, household) {
      origins_of(after, household).has(origin)
    }
  }
}

pub spec fn keeps_origins(before: State, after: State) -> Bool {
  every place: Text {
    (before.origins.row(place) is none or after.origins.row(place) is not none)
      and every origin in origins_of(before, place) { origins_of(after, place).has(origin) }
  }
}

// Notes where these details came to a household from, at any remove, and returns whether any of
// that is new.
pub fn note_origins(edit db: State, household: Str, brought: [Trace]) -> Bool {
  claim every earlier in brought { has_noted(old db, db, household, earlier) }
  claim keeps_origins(old db, db)

  known = origins_of(db, household)
  passed = brought + brought.flat_map(earlier => origins_of_detail(db, earlier))
  prove every earlier in brought {
    every origin in origins_of(db, earlier.household) {
      if origin.fingerprint == earlier.fingerprint { passed.has(origin) }
    }
  }

  found = passed.filter(it => not known.has(it) and is_another_home(db, it.household, household))
  prove every origin in passed {
    if is_another_home(db, origin.household, household) { known.has(origin) or found.has(origin) }
  }

  if found.is_empty() { return false }
  all = known + Set.of(found).keys()
  prove every origin in found { all.has(origin) }
  db.origins.put(household, Private(household, Traces { all }))
  prove every origin: Trace {
    if origins_of(old db, household).has(origin) or found.has(origin) {
      origins_of(db, household).has(origin)
    }
  }

  true
}

// Nobody can be moved back into a household once it's empty.
fn is_another_home(db: State, origin: Str, household: Str) -> Bool {
  db.is_lived_in(db.current_id(origin)) and db.current_id(origin) != db.current_id(household)
}
