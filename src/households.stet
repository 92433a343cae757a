// Moving adults between households. However someone leaves one, their choices go on limiting what
// it shares, so that regrouping can never widen them.
import calls
import server/backend { Tx }
import ./state { Adult, State }
import ./traces

pub fn existing_or_new(db: State, edit tx: Tx, household: Str?) -> Text {
  existing = household else return tx.new_id()
  if not db.is_lived_in(existing) {
    fail calls.invalid("Nobody lives in that household any more. Choose another.")
  }

  existing
}

// `email` is none for someone who isn't being invited.
pub fn add(edit db: State, now: Moment, id: Str, adult: Adult, email: Str?) {
  db.adults.insert(id, adult)
  traces.record(edit db, now, adult.household, :arrived(id))
  if email is some(address) { traces.restore(edit db, now, id, address) }
}

pub fn move(edit db: State, now: Moment, id: Str, household: Str) {
  adult = db.adults.get(id) else panic("only someone on the roll is moved")
  db.adults.put(id, Adult { ..adult, household, standing: :placed })
  leave(edit db, now, id, adult.household)
  traces.record(edit db, now, household, :arrived(id))
}

// Moves everyone to a new household, which has no details, and over which nobody else has a say.
pub fn start_afresh(edit db: State, now: Moment, household: Str, fresh: Str) {
  // An empty household may have been started afresh already.
  if not db.is_lived_in(household) { return }
  db.successors.insert(household, fresh)
  for id in db.residents(household) { move(edit db, now, id, fresh) }
}

// `email` is none for someone who was never invited.
pub fn remove(edit db: State, now: Moment, id: Str, email: Str?) {
  adult = db.adults.get(id) else panic("only someone on the roll is removed")
  if email is some(address) { traces.set_aside(edit db, id, address) }
  db.adults.remove(id)
  db.phones.remove(id)
  db.traces.remove(id)
  leave(edit db, now, id, adult.household)
}

fn leave(edit db: State, now: Moment, id: Str, household: Str) {
  db.says.put((household, id), now)
  if not db.is_lived_in(household) { db.homes.remove(household) }
}
