// Makes data as earlier releases saved it. Nothing here calls the code that upgrades it, or that
// gives says, so a slip there can't change this too.
import text_search
import server/private_rows { Private }
import server/saved_state { fake_tx }
import ../share/choices { Choices }
import ../share/home { Home }
import ./fingerprints { Fingerprint }
import ./parish { name_from }
import ./state { Adult, Consent, SavedHome, Say, Standing, State, Trace, Traces }
import ./traces { traces_of }

// ## The first release
// An adult's id is their first name. It knew an address by its first two words, and no children.

pub data FirstRelease { db: State = State {}, now: Moment = Moment.epoch() + 24h }

pub fn FirstRelease.household_of(self, id: Str) -> Text {
  @db.adults.get(id)?.household else panic("not on the roll")
}

// Adds or moves an adult, to the home of `beside` or to a new one.
pub fn FirstRelease.place(edit self, id: Str, beside: Str? = none) {
  @now += 1h
  var tx = fake_tx("vi", @now)
  household = if beside is some(other) { @household_of(other) } else { tx.new_id() }
  previous = @db.adults.get(id)?.household
  @db.adults.put(id, Adult { name: name_from(id), household })
  if previous is some(left) {
    @db.says.put((left, id), Say { since: @now, reach: :everything })
    if not @db.is_lived_in(left) { @db.homes.remove(left) }
  }

  @record(household)
}

pub fn FirstRelease.choose(edit self, id: Str, choices: Choices) {
  @now += 1h
  @db.consents.put(id, Consent { choices, given_at: @now })
}

pub fn FirstRelease.save(edit self, id: Str, details: Home) {
  @now += 1h
  household = @household_of(id)
  @db.homes.put(household, Private(household, SavedHome { details }))
  @record(household)
}

pub fn FirstRelease.give_up(edit self, id: Str, household: Str) { @db.says.remove((household, id)) }

fn early_fingerprints(details: Home) -> List<Fingerprint> {
  words = text_search.fold(details.address).replace(",", "").replace("-", " ").words().list()
  var found = List<Text>()
  if not words.is_empty() { found.push("address {words[..2].join(" ")}") }
  if details.phone != "" { found.push("phone {details.phone.replace("-", "")}") }
  found.map(saved => Fingerprint.from_stand_in(saved) else panic("this release can read it"))
}

fn FirstRelease.record(edit self, household: Str) {
  for id in @db.residents(household) {
    var all = traces_of(@db, id)
    for fingerprint in early_fingerprints(@db.home_of(household)) {
      if all.has(Trace { fingerprint, household }) { continue }
      sources = all.filter(it => it.fingerprint == fingerprint)
      for other in sources.flat_map(it => @db.sharers(it.household, :everything)) {
        if @db.consents.has(other) and @household_of(other) != household {
          @db.says.put((household, other), Say { since: @now, reach: :everything })
        }
      }

      all.push(Trace { fingerprint, household })
    }

    @db.traces.put(id, Private(id, Traces { all }))
  }
}

// ## Rows by hand
// These are for what no history of the first release would save.

pub data OldRows { db: State = State {} }

pub fn OldRows.adult(edit self, id: Str, household: Str, standing: Standing = :placed) {
  @db.adults.insert(id, Adult { name: name_from(id), household, standing })
}

pub fn OldRows.home(edit self, household: Str, details: Home) {
  @db.homes.insert(household, Private(household, SavedHome { details }))
}

// Adds to an adult's traces.
pub fn OldRows.trace(edit self, id: Str, fingerprint: Fingerprint, household: Str) {
  all = traces_of(@db, id) + [Trace { fingerprint, household }]
  @db.traces.put(id, Private(id, Traces { all }))
}

// Ann lives in "hers", where she and Bo shared an address. He has typed one into "his", where she
// has no say. Each home comes with what its address was traced as.
pub fn living_apart(hers: Home, shared: Fingerprint, his: Home, typed: Fingerprint) -> OldRows {
  var rows = OldRows {}
  for (id, household, details) in [("ann", "hers", hers), ("bo", "his", his)] {
    rows.adult(id, household)
    rows.home(household, details)
    rows.trace(id, shared, "hers")
  }

  rows.trace("bo", typed, "his")
  rows
}
