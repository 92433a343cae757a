// Someone who is moved back into a household gets a say wherever the details that they shared there
// have gone meanwhile.
import ./says { give_says, keeps_says }
import ./state { State, Trace }
import ./traces { histories, origins_of, traces_of }

// Whether an adult has a say wherever a detail that they shared in this household has been taken.
pub spec fn has_says_back(before: State, after: State, id: Str, household: Str) -> Bool {
  has_says_for(before, after, id, household, traces_of(before, id))
}

spec fn has_says_for(before: State, after: State, id: Str, household: Str, own: [Trace]) -> Bool {
  every place: Text {
    every origin in origins_of(before, place) {
      if was_shared_at_home(before, own, household, origin) {
        after.has_say(id, place, origin.fingerprint.reach())
      }
    }
  }
}

spec fn was_shared_at_home(db: State, own: [Trace], household: Str, origin: Trace) -> Bool {
  db.current_id(origin.household) == household and any trace in own {
    trace.fingerprint == origin.fingerprint and db.current_id(trace.household) == household
  }
}

// Call this just before an adult is moved into any household.
pub fn give_back_says(edit db: State, now: Moment, id: Str, household: Str) {
  claim keeps_says(old db, db) and has_says_back(old db, db, id, household)

  give_says_for(edit db, now, id, household, traces_of(db, id))
}

// `own` are the adult's traces from before they came back.
pub fn give_says_for(edit db: State, now: Moment, id: Str, household: Str, own: [Trace]) {
  claim keeps_says(old db, db) and has_says_for(old db, db, id, household, own)

  if not own.any(it => db.current_id(it.household) == household) { return }

  // The household's earlier ids count too, since a say there limits a housemate's own number.
  at_home = histories(db).flat_map(all => all.filter(it => is_from_home(db, own, household, it)))
  places = db.origins.all().keys()
  prove every place: Text { origins_of(db, place).is_empty() or places.has(place) }
  taken = places.flat_map(place => taken_to(db, own, household, place))
  prove every place: Text {
    every origin in origins_of(db, place) {
      if was_shared_at_home(db, own, household, origin) {
        taken.has(Trace { ..origin, household: place })
      }
    }
  }

  owed = at_home + taken
  for at, trace in owed {
    invariant keeps_says(old db, db)
    invariant every done in owed[..at] { db.has_say(id, done.household, done.fingerprint.reach()) }

    give_says(edit db, now, trace.household, [(Text(id), trace.fingerprint.reach())])
  }
}

// Returns those of the adult's details that have been taken to this place, as traces there.
fn taken_to(db: State, own: [Trace], household: Str, place: Str) -> List<Trace> {
  claim every origin in origins_of(db, place) {
    if was_shared_at_home(db, own, household, origin) {
      result.has(Trace { ..origin, household: place })
    }
  }

  origins_of(db, place)
    .filter(it => is_from_home(db, own, household, it))
    .map(it => Trace { ..it, household: place })
}

// Returns whether a trace is from this household, under any of its ids, and is of a detail that
// the owner of `own` has shared there.
fn is_from_home(db: State, own: [Trace], household: Str, trace: Trace) -> Bool {
  db.current_id(trace.household) == household
    and own.any(
      it => it.fingerprint == trace.fingerprint and db.current_id(it.household) == household
    )
}
