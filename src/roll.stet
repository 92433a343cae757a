// The roll that volunteers keep: who is in the parish, and who lives with whom.
import server/backend { Staff, Tx }
import ../share/names { Name }
import ./access
import ./access { Enrolled }
import ./state { Adult, database, State }

// A person as the volunteer saw them. The page passes this back with a decision, which is refused
// if any of it has changed since.
pub data Person { key id: Text, name: Name, household: Text, is_clergy: Bool }

pub type Stage = not_invited | invited | joined
pub data Resident { person: Person, email: Text?, stage: Stage }
pub data Household { key id: Text, heading: Text, residents: List<Resident> }

fn Person.new(id: Str, adult: Adult) -> Person {
  Person { id, name: adult.name, household: adult.household, is_clergy: adult.is_clergy }
}

fn describe(enrolled: Enrolled) -> Resident {
  person = Person(enrolled.id, enrolled.adult)
  account = database.members().get(enrolled.adult.account else "")
    else return Resident { person, email: none, stage: :not_invited }
  Resident { person, email: account.name, stage: if account.invited { :invited } else { :joined } }
}

export query households(volunteer: Staff) -> List<Household> {
  roll = access.roll(database.state(), volunteer)
  var by_household = Map<Text, List<Resident>>()
  for enrolled in roll.sorted_by(it => it.adult.name.sort_key()) {
    by_household.get_or_insert(enrolled.adult.household, []).push(describe(enrolled))
  }

  by_household.map((id, residents) => {
    Household { id, heading: names.heading(residents.map(it => it.person.name)), residents }
  })
}

// Adds an adult to a household, or to a new one of their own, and returns their id.
export mutation add(
  volunteer: Staff,
  edit db: State,
  edit tx: Tx,
  name: Name,
  household: Text?,
) -> Text {
  if household is some(existing) { access.check_may_place(db, volunteer, existing) }
  id = tx.new_id()
  db.adults.insert(id, Adult { name, household: household else tx.new_id() })
  id
}
