// Gathers a household's saved rows, and has compose.stet make its entry from them.
import ../share/choices { Audience }
import ../share/entry { Entry, Listed }
import ../share/home { Home }
import ./access { Viewer }
import ./compose
import ./compose { Absent, Household, Resident, permits }
import ./promise
import ./state { State }
import ./traces

pub fn all(db: State, viewer: Viewer) -> List<Entry> {
  claim promise.is_directory(db, viewer.audience, result)

  var entries = List<Entry>()
  households = db.households()
  for household in households {
    invariant every entry in entries { promise.is_an_entry(db, viewer.audience, entry) }
    invariant every done: Text {
      _rest.has(done)
        or promise.names_nobody(db, done, viewer.audience)
        or any entry in entries { promise.is_entry_of(db, done, viewer.audience, entry) }
    }

    if of_household(db, viewer, household) is some(entry) { entries.push(entry) }
  }

  entries.sort_by(it => it.sort_key())
  entries
}

pub fn of_household(db: State, viewer: Viewer, id: Str) -> Entry? {
  claim promise.is_preview(db, id, viewer.audience, result)

  (household, reader) = (gather(db, id), viewer.audience)
  entry = try compose.entry(household, reader)
  spec at_home = household.residents.map(it => it.choices)
  spec everyone =
    at_home + household.absent.filter(it => it.reach is :everything).map(it => it.choices)
  spec with_any_say = at_home + household.absent.map(it => it.choices)
  prove every adult: Text {
    if db.has_say(adult, id, :everything) { everyone.has(db.choices_of(adult)) }
  }

  prove every choices in everyone {
    any adult: Text {
      db.has_say(adult, id, :everything) and db.choices_of(adult) == choices
    }
  }

  prove everyone.all(it => permits(it.address, reader))
    == promise.all_allow(db, id, :everything, it => it.address, reader)
  prove everyone.all(it => permits(it.phone, reader))
    == promise.all_allow(db, id, :everything, it => it.phone, reader)
  prove every adult: Text {
    if db.has_say(adult, id, :children) { with_any_say.has(db.choices_of(adult)) }
  }

  prove every choices in with_any_say {
    any adult: Text {
      db.has_say(adult, id, :children) and db.choices_of(adult) == choices
    }
  }

  prove with_any_say.all(it => permits(it.children, reader))
    == promise.all_allow(db, id, :children, it => it.children, reader)
  prove promise.has_right_details(db, id, reader, entry)
  prove every adult: Text, resident: Resident, listed: Listed {
    if describes(db, adult, resident) and compose.lists(resident, reader, listed) {
      promise.is_listing_of(db, adult, reader, listed)
    }
  }

  prove every listed in entry.adults {
    any adult: Text {
      promise.is_named(db, adult, id, reader) and promise.is_listing_of(db, adult, reader, listed)
    }
  }

  prove promise.has_right_adults(db, id, reader, entry)
  prove promise.is_entry_of(db, id, reader, entry)
  entry
}

// Returns an adult as their household's entry lists them. An entry has no ids, and housemates may
// have the same name, so this composes one for them alone.
pub fn of_adult(db: State, viewer: Viewer, id: Str) -> Listed? {
  claim (result is none) == not permits(db.choices_of(id).name, viewer.audience)
  claim if result is some(listed) { promise.is_listing_of(db, id, viewer.audience, listed) }

  alone = Household { residents: [resident_from(db, id)] }
  copy (try compose.entry(alone, viewer.audience)).adults[0]
}

fn gather(db: State, id: Str) -> Household {
  claim result.home == (db.home_row(id) else Home {})
  claim every resident in result.residents {
    any adult: Text { db.lives_in(adult, id) and describes(db, adult, resident) }
  }

  claim every adult: Text {
    if db.lives_in(adult, id) {
      any resident in result.residents { describes(db, adult, resident) }
    }
  }

  claim every absent in result.absent {
    any adult: Text {
      db.has_say(adult, id, :children) and is_say_of(db, adult, id, absent)
    }
  }

  claim every adult: Text {
    if db.has_say(adult, id, :children) and not db.lives_in(adult, id) {
      any absent in result.absent { is_say_of(db, adult, id, absent) }
    }
  }

  var residents = List<Resident>()
  ids = db.residents(id)
  for at, adult in ids {
    invariant residents.size == at and every i in 0..at { describes(db, ids[i], residents[i]) }

    residents.push(resident_from(db, adult))
  }

  absent = db.absent(id, :children).map(adult => absent_from(db, adult, id))
  Household { residents, absent, home: db.home_of(id) }
}

spec fn is_say_of(db: State, id: Str, household: Str, absent: Absent) -> Bool {
  not db.lives_in(id, household)
    and absent.choices == db.choices_of(id)
    and (absent.reach is :everything) == db.has_say(id, household, :everything)
}

fn absent_from(db: State, id: Str, household: Str) -> Absent {
  say = db.says.get((household, id)) else panic("someone who is absent has a saved say")
  Absent { choices: db.choices_of(id), reach: say.reach }
}

spec fn describes(db: State, id: Str, resident: Resident) -> Bool {
  db.adults.row(id) is some(adult)
    and resident.name == adult.name
    and resident.is_clergy == adult.is_clergy
    and resident.choices == db.choices_of(id)
    and resident.phone == db.phone_row(id)
    and every reader: Audience {
      resident.phone_sharers.all(it => permits(it.phone, reader)) == every household: Text {
        if traces.has_shared_number(db, id, db.phone_row(id), household) {
          promise.all_allow(db, household, :everything, it => it.phone, reader)
        }
      }
    }
}

fn resident_from(db: State, id: Str) -> Resident {
  claim describes(db, id, result)

  adult = db.adults.get(id) else panic("a resident is on the roll")
  phone = db.phone_of(id)
  sharers = traces.households_sharing(db, id, phone).flat_map(it => db.sharers(it, :everything))
  prove every other in sharers {
    any household: Text {
      traces.has_shared_number(db, id, phone, household)
        and db.has_say(other, household, :everything)
    }
  }

  prove every household: Text, other: Text {
    if traces.has_shared_number(db, id, phone, household)
        and db.has_say(other, household, :everything) {
      sharers.has(other)
    }
  }

  Resident {
    name: adult.name,
    is_clergy: adult.is_clergy,
    choices: db.choices_of(id),
    phone,
    phone_sharers: sharers.map(it => db.choices_of(it)),
  }
}
