// Gathers a household's saved rows, and has compose.stet make its entry from them.
import server/private_rows
import ../share/entry { Entry }
import ../share/home { Home }
import ./access { Viewer }
import ./compose
import ./compose { Household, Resident }
import ./state { State }

pub fn all(db: State, viewer: Viewer) -> List<Entry> {
  var entries = List<Entry>()
  for household in Set.of(db.adults.all().map(row => row.value().household)) {
    if of_household(db, viewer, household) is some(entry) { entries.push(entry) }
  }

  entries.sort_by(it => it.sort_key())
  entries
}

pub fn of_household(db: State, viewer: Viewer, id: Str) -> Entry? {
  residents = db.adults.all_with_key(it => it.household, id).map(row => {
    adult = row.value()
    Resident { name: adult.name, is_clergy: adult.is_clergy, choices: db.choices_of(row.key()) }
  })

  absent = db.absent(id).map(adult => db.choices_of(adult))
  compose.entry(Household { residents, absent, home: saved_home(db, id) }, viewer.audience)
}

fn saved_home(db: State, household: Str) -> Home {
  saved = db.homes.get(household) else return Home {}
  copy (saved.read(private_rows.read_as(household)) else panic("a household owns its home")).details
}
