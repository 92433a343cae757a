// Keeps the traces of someone who is taken off the roll. Otherwise they could be added again as a
// stranger, and retype what they had shared.
import server/private_rows { Private }
import ./logins { KnownAs }
import ./moving_back { give_says_for }
import ./says { keeps_says, record }
import ./state { State, Traces }
import ./traces {
  ending_with, keeps_origins, keeps_traces, origins_of_detail, traces_in, traces_of,
}

pub spec fn has_set_aside(before: State, after: State, id: Str, known_as: KnownAs) -> Bool {
  every other: Text {
    every trace in traces_of(before, id) {
      if other != id
          and (before.has_say(other, trace.household, :children)
            or before.still_lives_in(other, trace.household)) {
        traces_in(after.left_traces.row(known_as.key())).has(trace)
      }
    }
  }
}

// Call this before an adult is taken off the roll. What they shared with nobody is forgotten.
pub fn set_aside(edit db: State, id: Str, known_as: KnownAs) {
  claim has_set_aside(old db, db, id, known_as)

  shared = traces_of(db, id).filter(it => {
    concerns_others(db, id, it.household) or not origins_of_detail(db, it).is_empty()
  })

  if shared.is_empty() { return }
  key = known_as.key()
  kept = ending_with(traces_in(db.left_traces.get(key)), shared)
  db.left_traces.put(key, Private(key, Traces { all: kept }))
  prove every trace in shared { traces_in(db.left_traces.row(key)).has(trace) }
}

fn concerns_others(db: State, id: Str, household: Str) -> Bool {
  claim every other: Text {
    if other != id
        and (db.has_say(other, household, :children) or db.still_lives_in(other, household)) {
      result
    }
  }

  (db.sharers(household, :children) + db.residents(db.current_id(household))).any(
    other => other != id
  )
}

pub spec fn has_restored(before: State, after: State, id: Str, known_as: KnownAs) -> Bool {
  every trace in traces_in(before.left_traces.row(known_as.key())) {
    traces_of(after, id).has(trace)
  }
}

// Call this whenever an adult is given an email address or a slip. It copies what was set aside
// under that, and doesn't move it, since an invitation can still be sent elsewhere.
pub fn restore(edit db: State, now: Moment, id: Str, known_as: KnownAs) {
  claim has_restored(old db, db, id, known_as)
  claim keeps_says(old db, db) and keeps_traces(old db, db) and keeps_origins(old db, db)

  household = db.adults.get(id)?.household
    else panic("only someone on the roll is given an address or a slip")
  own = traces_of(db, id)
  restored = traces_in(db.left_traces.get(known_as.key()))
  db.traces.put(id, Private(id, Traces { all: own + restored.filter(it => not own.has(it)) }))
  prove every trace in restored { traces_of(db, id).has(trace) }
  prove keeps_traces(old db, db)
  give_says_for(edit db, now, id, household, restored)
  record(edit db, now, household, :other)
}
