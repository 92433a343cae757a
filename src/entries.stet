// Gathers a household's saved rows, and has compose.stet make its entry from them.
import ../share/entry { Entry }
import ./access { Viewer }
import ./compose
import ./compose { Household, Resident }
import ./state { Adult, State }
import ./traces

pub fn all(db: State, viewer: Viewer) -> List<Entry> {
  var entries = List<Entry>()
  for household in db.households() {
    if of_household(db, viewer, household) is some(entry) { entries.push(entry) }
  }

  entries.sort_by(it => it.sort_key())
  entries
}

pub fn of_household(db: State, viewer: Viewer, id: Str) -> Entry? {
  household = Household {
    residents: db.adults
      .all_with_key(it => it.household, id)
      .map(row => resident(db, row.key(), row.value())),
    absent: db.absent(id).map(adult => db.choices_of(adult)),
    home: db.home_of(id),
  }

  compose.entry(household, viewer.audience)
}

fn resident(db: State, id: Str, adult: Adult) -> Resident {
  phone = db.phone_of(id)
  sharers = traces.households_sharing(db, id, phone).flat_map(it => db.sharers(it))
  Resident {
    name: adult.name,
    is_clergy: adult.is_clergy,
    choices: db.choices_of(id),
    phone,
    phone_sharers: sharers.map(it => db.choices_of(it)),
  }
}
