// Composes a household's entry from what everyone in it allows. Every entry that anyone is shown,
// on a screen or in the booklet, comes from `entry`.
import ../share/choices { Audience, Choices }
import ../share/entry { Detail, Entry, Listed }
import ../share/home { Home }
import ../share/names { Name }
import ./state { Reach }

// `phone` is their own number. If it turns out to be shared, `phone_sharers` has the choices of
// those who share it.
pub data Resident {
  name: Name,
  is_clergy: Bool = false,
  choices: Choices,
  phone: Text = "",
  phone_sharers: List<Choices> = [],
}

// Someone who lives elsewhere, and has a say over that much of a household.
pub data Absent { choices: Choices, reach: Reach }

pub data Household { residents: List<Resident>, absent: List<Absent> = [], home: Home = Home {} }

// The claims use this in place of `Audience.allows`, so that a slip in that can't hide from them.
pub spec fn permits(choice: Audience, reader: Audience) -> Bool {
  reader is :clergy or choice is :booklet or (reader is :members and choice is :members)
}

pub spec fn shows(shown: Detail?, text: Str, is_allowed: Bool) -> Bool {
  if is_allowed and not text.is_blank() { shown?.text == text } else { shown is none }
}

spec fn marks(shown: Detail?, is_for_members: Bool) -> Bool {
  if shown is some(it) { it.is_confidential == not is_for_members }
}

// Returns none if the reader may see nobody's name, since even a bare address would show that
// somebody there belongs to the parish.
pub fn entry(household: Household, reader: Audience) -> Entry? {
  claim (result is none) == every it in household.residents { not permits(it.choices.name, reader) }

  // The adults are exactly those who allow their names to be shown.
  claim if result is some(shown) {
    is_permutation(
      shown.adults,
      household.residents
        .filter(it => permits(it.choices.name, reader))
        .map(it => listed(it, reader)),
    )
  }

  claim if result is some(shown) {
    every adult in shown.adults {
      any it in household.residents {
        permits(it.choices.name, reader) and lists(it, reader, adult)
      }
    }
  }

  claim if result is some(shown) {
    every it in household.residents {
      if permits(it.choices.name, reader) {
        any adult in shown.adults { lists(it, reader, adult) }
      }
    }
  }

  // Each shared detail is shown exactly when everyone who shares it allows that.
  spec at_home = household.residents.map(it => it.choices)
  spec everyone =
    at_home + household.absent.filter(it => it.reach is :everything).map(it => it.choices)
  spec with_any_say = at_home + household.absent.map(it => it.choices)
  claim if result is some(shown) {
    shows(shown.address, household.home.address, everyone.all(it => permits(it.address, reader)))
      and shows(shown.phone, household.home.phone, everyone.all(it => permits(it.phone, reader)))
      and shows(
        shown.children,
        household.home.children,
        with_any_say.all(it => permits(it.children, reader)),
      )
  }

  // It's marked as confidential exactly when members aren't shown it.
  spec is_listed = household.residents.any(it => permits(it.choices.name, :members))
  claim if result is some(shown) {
    marks(shown.address, is_listed and everyone.all(it => permits(it.address, :members)))
      and marks(shown.phone, is_listed and everyone.all(it => permits(it.phone, :members)))
      and marks(
        shown.children,
        is_listed and with_any_say.all(it => permits(it.children, :members)),
      )
  }

  var adults =
    household.residents.filter(it => it.choices.name.allows(reader)).map(it => listed(it, reader))
  if adults.is_empty() { return none }
  adults.sort_by(it => it.name.sort_key())

  // The details reach members only if somebody's name does.
  is_unlisted = adults.all(it => it.is_confidential)
  prove is_unlisted == not is_listed
  (home, sharers) = (household.home, household.sharers())
  children_limits = household.children_limits()
  prove sharers == everyone
  prove sharers.map(it => it.address).has(:clergy)
    == not everyone.all(it => permits(it.address, :members))
  prove sharers.map(it => it.phone).has(:clergy)
    == not everyone.all(it => permits(it.phone, :members))
  prove children_limits.has(:clergy) == not with_any_say.all(it => permits(it.children, :members))
  Entry {
    adults,
    address: detail(home.address, sharers.map(it => it.address), reader, is_unlisted),
    phone: detail(home.phone, sharers.map(it => it.phone), reader, is_unlisted),
    children: detail(home.children, children_limits, reader, is_unlisted),
  }
}

// Returns the choices of those who limit the address and the home phone.
fn Household.sharers(self) -> List<Choices> {
  @residents.map(it => it.choices)
    + @absent.filter(it => it.reach is :everything).map(it => it.choices)
}

// Every say covers the children's names.
fn Household.children_limits(self) -> List<Audience> {
  (@residents.map(it => it.choices) + @absent.map(it => it.choices)).map(it => it.children)
}

pub spec fn lists(resident: Resident, reader: Audience, shown: Listed) -> Bool {
  shown.name == resident.name
    and shown.is_clergy == resident.is_clergy
    and shows(
      shown.phone,
      resident.phone,
      permits(resident.choices.phone, reader)
        and resident.phone_sharers.all(it => permits(it.phone, reader)),
    )
}

fn listed(resident: Resident, reader: Audience) -> Listed {
  claim lists(resident, reader, result)
  spec is_listed = permits(resident.choices.name, :members)
  claim result.is_confidential == not is_listed
  claim marks(
    result.phone,
    is_listed
      and permits(resident.choices.phone, :members)
      and resident.phone_sharers.all(it => permits(it.phone, :members)),
  )

  own = resident.choices
  limits = [own.phone] + resident.phone_sharers.map(it => it.phone)
  Listed {
    name: resident.name,
    is_clergy: resident.is_clergy,
    is_confidential: own.name is :clergy,
    phone: detail(resident.phone, limits, reader, is_unlisted: own.name is :clergy),
  }
}

fn detail(text: Str, limits: [Audience], reader: Audience, is_unlisted: Bool) -> Detail? {
  if text.is_blank() or not limits.all(it => it.allows(reader)) { return none }
  Detail { text, is_confidential: is_unlisted or limits.has(:clergy) }
}

// The harm to rule out is that a reader learns something from a housemate's entry. So two
// households that differ only in the hidden adults' names and numbers get the same entry.
pub proof fn hidden_adults_leave_no_trace(one: Household, other: Household, reader: Audience) {
  require one.home == other.home and one.sharers() == other.sharers()
  require one.children_limits() == other.children_limits()
  require identical(
    one.residents.filter(it => permits(it.choices.name, reader)),
    other.residents.filter(it => permits(it.choices.name, reader)),
  )

  claim entry(one, reader) == entry(other, reader)
}
