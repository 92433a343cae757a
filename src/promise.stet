// What each audience is to be shown, in terms of the saved rows. Only claims use this.
import ../share/choices { Audience, Choices }
import ../share/entry { Entry, Listed }
import ../share/home { Home }
import ./compose { permits, shows }
import ./state { Reach, State }
import ./traces

// Whether everyone who has a say of that reach over a household lets this part go to this reader.
pub spec fn all_allow(
  db: State,
  household: Str,
  reach: Reach,
  part: fn(Choices) -> Audience,
  reader: Audience,
) -> Bool {
  every id: Text {
    if db.has_say(id, household, reach) { permits(part(db.choices_of(id)), reader) }
  }
}

pub spec fn is_named(db: State, id: Str, household: Str, reader: Audience) -> Bool {
  db.lives_in(id, household) and permits(db.choices_of(id).name, reader)
}

pub spec fn names_nobody(db: State, household: Str, reader: Audience) -> Bool {
  every id: Text { not is_named(db, id, household, reader) }
}

// An adult's own number needs their consent, and that of each household where they've shared it.
pub spec fn may_show_number(db: State, id: Str, reader: Audience) -> Bool {
  permits(db.choices_of(id).phone, reader) and every household: Text {
    if traces.has_shared_number(db, id, db.phone_row(id), household) {
      all_allow(db, household, :everything, it => it.phone, reader)
    }
  }
}

pub spec fn is_listing_of(db: State, id: Str, reader: Audience, listed: Listed) -> Bool {
  opaque

  db.adults.row(id) is some(adult)
    and listed.name == adult.name
    and listed.is_clergy == adult.is_clergy
    and shows(listed.phone, db.phone_row(id), may_show_number(db, id, reader))
}

pub spec fn has_right_adults(db: State, household: Str, reader: Audience, entry: Entry) -> Bool {
  not entry.adults.is_empty()
    and (every listed in entry.adults {
      any id: Text {
        is_named(db, id, household, reader) and is_listing_of(db, id, reader, listed)
      }
    })
    and (every id: Text {
      if is_named(db, id, household, reader) {
        any listed in entry.adults { is_listing_of(db, id, reader, listed) }
      }
    })
}

pub spec fn has_right_details(db: State, household: Str, reader: Audience, entry: Entry) -> Bool {
  home = db.home_row(household) else Home {}
  shows(
    entry.address,
    home.address,
    all_allow(db, household, :everything, it => it.address, reader),
  )
    and shows(
      entry.phone,
      home.phone,
      all_allow(db, household, :everything, it => it.phone, reader),
    )
    and shows(
      entry.children,
      home.children,
      all_allow(db, household, :children, it => it.children, reader),
    )
}

pub spec fn is_entry_of(db: State, household: Str, reader: Audience, entry: Entry) -> Bool {
  opaque

  has_right_adults(db, household, reader, entry) and has_right_details(db, household, reader, entry)
}

pub spec fn is_preview(db: State, household: Str, reader: Audience, shown: Entry?) -> Bool {
  if shown is some(entry) {
    is_entry_of(db, household, reader, entry)
  } else {
    names_nobody(db, household, reader)
  }
}

pub spec fn is_an_entry(db: State, reader: Audience, entry: Entry) -> Bool {
  any household: Text { is_entry_of(db, household, reader, entry) }
}

// Whether these are the entries of all the households that have a name to show, and no others.
pub spec fn is_directory(db: State, reader: Audience, entries: [Entry]) -> Bool {
  (every entry in entries { is_an_entry(db, reader, entry) })
    and (every household: Text {
      names_nobody(db, household, reader)
        or any entry in entries { is_entry_of(db, household, reader, entry) }
    })
}

// No role, however high, reads as clergy.
pub spec fn audience_of(db: State, account: Str) -> Audience {
  is_clergy = any id: Text {
    db.adults.row(id) is some(adult) and adult.account == account and adult.is_clergy
  }

  if is_clergy { :clergy } else { :members }
}
