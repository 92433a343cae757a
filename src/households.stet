// Moving adults between households. However someone leaves one, their choices go on limiting what
// it shares, so that regrouping can never widen them.
import calls
import server/backend { Tx }
import ./logins { KnownAs }
import ./moving_back
import ./returning
import ./says
import ./state { Adult, Say, State, Trace }
import ./traces

// Returns an id for a new household. The proofs don't know that the store's ids are unused.
pub fn new_id(db: State, edit tx: Tx) -> Text {
  id = tx.new_id()
  if db.is_lived_in(id) or db.homes.has(id) { panic("a new id isn't in use") }
  id
}

pub fn existing_or_new(db: State, edit tx: Tx, household: Str?) -> Text {
  existing = household else return new_id(db, edit tx)
  if not db.is_lived_in(existing) {
    fail calls.invalid("Nobody lives in that household any more. Choose another.")
  }

  existing
}

// `email` is none for someone who isn't being invited.
pub fn add(edit db: State, now: Moment, id: Str, adult: Adult, email: Str?) {
  claim every fingerprint in traces.saved_fingerprints(old db, adult.household) {
    traces.has_trace(db, id, adult.household, fingerprint)
  }

  claim if email is some(address) { returning.has_restored(old db, db, id, :email(address)) }

  db.adults.insert(id, adult)
  says.record(edit db, now, adult.household, :arrived(id))
  if email is some(address) { returning.restore(edit db, now, id, :email(address)) }
}

pub fn move(edit db: State, now: Moment, id: Str, household: Str) {
  claim db.lives_in(id, household)
  claim every other: Text { other == id or is_same_or_lapsed(old db, db, other) }
  claim (old db).adults.row(id) is some(adult)
    and db.adults.row(id) == Adult { ..adult, household, standing: :placed }
    and (db.has_keeper(adult.household) or not db.has_asker(adult.household))

  claim every fingerprint in traces.saved_fingerprints(old db, household) {
    says.is_followed(old db, db, id, household, fingerprint)
  }

  claim moving_back.has_says_back(old db, db, id, household)

  adult = db.adults.get(id) else panic("only someone on the roll is moved")
  moving_back.give_back_says(edit db, now, id, household)
  prove every other: Text, trace: Trace {
    if says.brings_say(old db, id, other, trace) { says.brings_say(db, id, other, trace) }
  }

  rehouse(edit db, now, id, household)
  erase_if_empty(edit db, adult.household)
  lapse_requests(edit db, adult.household)
}

// Moves everyone to a new household, which has no details.
pub fn start_afresh(edit db: State, now: Moment, household: Str, fresh: Str) {
  proved require not db.is_lived_in(fresh) and db.homes.row(fresh) is none
  claim db.homes.row(fresh) is none
  claim every id: Text {
    db.adults.row(id)?.account == (old db).adults.row(id)?.account
  }

  claim every id: Text {
    if (old db).lives_in(id, household) {
      db.lives_in(id, fresh) and db.successors.row(household) == fresh
    } else {
      db.adults.row(id) == (old db).adults.row(id)
    }
  }

  // An empty household may have been started afresh already.
  if not db.is_lived_in(household) { return }
  db.successors.insert(household, fresh)
  residents = db.residents(household)
  for at, id in residents {
    invariant every other: Text {
      if residents[..at].has(other) {
        db.lives_in(other, fresh) and db.adults.row(other)?.standing is some(:placed)
      } else {
        db.adults.row(other) == (old db).adults.row(other)
      }
    }

    rehouse(edit db, now, id, fresh)
  }

  erase_if_empty(edit db, household)
}

// `known_as` has whatever they would be recognized by if they came back.
pub fn remove(edit db: State, now: Moment, id: Str, known_as: [KnownAs]) {
  claim every it in known_as { returning.has_set_aside(old db, db, id, it) }

  adult = db.adults.get(id) else panic("only someone on the roll is removed")
  for it in known_as { returning.set_aside(edit db, id, it) }
  db.adults.remove(id)
  db.phones.remove(id)
  db.traces.remove(id)
  db.says.put((adult.household, id), Say { since: now, reach: :everything })
  erase_if_empty(edit db, adult.household)
  lapse_requests(edit db, adult.household)
}

fn rehouse(edit db: State, now: Moment, id: Str, household: Str) {
  claim every fingerprint in traces.saved_fingerprints(old db, household) {
    says.is_followed(old db, db, id, household, fingerprint)
  }

  adult = db.adults.get(id) else panic("only someone on the roll is moved")
  db.adults.put(id, Adult { ..adult, household, standing: :placed })
  db.says.put((adult.household, id), Say { since: now, reach: :everything })
  prove every other: Text, place: Text {
    if other != id and (old db).still_lives_in(other, place) { db.still_lives_in(other, place) }
  }

  prove every other: Text, trace: Trace {
    if other != id and says.brings_say(old db, id, other, trace) {
      says.brings_say(db, id, other, trace)
    }
  }

  says.record(edit db, now, household, :arrived(id))
}

fn erase_if_empty(edit db: State, household: Str) {
  if not db.is_lived_in(household) { db.homes.remove(household) }
}

// A request is made to a household's keepers. With none left, it would be read by whoever next
// entered the details, who may be a stranger.
pub fn lapse_requests(edit db: State, household: Str) {
  claim every id: Text { is_same_or_lapsed(old db, db, id) }
  claim every id: Text, place: Text { db.lives_in(id, place) == (old db).lives_in(id, place) }
  claim db.has_keeper(household) or not db.has_asker(household)

  if db.has_keeper(household) { return }
  residents = db.residents(household)
  for at, id in residents {
    invariant every other: Text {
      if residents[..at].has(other)
          and (old db).adults.row(other) is some(adult)
          and adult.standing is :asking {
        db.adults.row(other) == Adult { ..adult, standing: :placed }
      } else {
        db.adults.row(other) == (old db).adults.row(other)
      }
    }

    adult = db.adults.get(id) else panic("a resident is on the roll")
    if adult.standing is :asking { db.adults.put(id, Adult { ..adult, standing: :placed }) }
  }
}

// Whether nothing about an adult has changed, unless it's that a request with no keeper has lapsed.
spec fn is_same_or_lapsed(before: State, after: State, id: Str) -> Bool {
  after.adults.row(id) == before.adults.row(id)
    or (before.adults.row(id) is some(adult)
      and adult.standing is :asking
      and not after.has_keeper(adult.household)
      and after.adults.row(id) == Adult { ..adult, standing: :placed })
}
