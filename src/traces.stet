// Recognizes a shared detail when it's typed in somewhere else. Otherwise someone could get round a
// housemate's choice by calling the home phone their own, or by entering the same address in a new
// household.
//
// An adult's traces cover only the time that they lived in a household. So someone who has left
// can't test guesses at its new address.
import text_search
import unicode
import server/private_rows { Private }
import ../share/home
import ./state { State, Trace, Traces }

// This ignores punctuation, and a country or area code.
fn phone_fingerprint(phone: Str) -> Text? {
  digits = home.digits(phone)
  if digits.size < 7 { none } else { "phone {digits[digits.size - 7..]}" }
}

// The first two words are usually the number and the street, however the rest is spelled.
fn address_fingerprint(address: Str) -> Text? {
  folded = text_search.fold(address)
  words = unicode.split_where(folded, c => not unicode.is_word_char(c)).filter(it => it != "")
  if words.is_empty() { none } else { "address {words[..min(2, words.size)].join(" ")}" }
}

// Call this whenever a household gains an adult or a detail.
pub fn record(edit db: State, now: Moment, household: Str) {
  shared = shared_fingerprints(db, household)
  for id in db.residents(household) {
    var traces = traces_of(db, id)
    for fingerprint in shared {
      trace = Trace { fingerprint, household }
      if traces.has(trace) { continue }
      for earlier in traces.filter(it => it.fingerprint == fingerprint) {
        carry_says(edit db, now, earlier.household, household)
      }

      traces.push(trace)
    }

    db.traces.put(id, Private(id, Traces { all: traces }))
  }
}

// Returns the households in which this adult has shared this number.
pub fn households_sharing(db: State, id: Str, phone: Str) -> List<Text> {
  fingerprint = phone_fingerprint(phone) else return []
  traces_of(db, id).filter(it => it.fingerprint == fingerprint).map(it => it.household)
}

// Those who have left the roll or have never chosen are left behind, since they might never be able
// to give the say up.
fn carry_says(edit db: State, now: Moment, source: Str, target: Str) {
  for id in db.sharers(source) {
    adult = db.adults.get(id) else continue
    if db.consents.has(id) and adult.household != target { db.says.put((target, id), now) }
  }
}

fn shared_fingerprints(db: State, household: Str) -> List<Text> {
  own = db.residents(household).filter_map(id => phone_fingerprint(db.phone_of(id)))
  details = db.home_of(household)
  own.filter(number => own.count(it => it == number) > 1)
    + [address_fingerprint(details.address), phone_fingerprint(details.phone)].filter_map(it => it)
}

fn traces_of(db: State, id: Str) -> List<Trace> {
  saved = db.traces.get(id) else return []
  copy (saved.read(private_rows.read_as(id)) else panic("an adult owns their traces")).all
}
