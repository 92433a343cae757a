// The notices that tell an adult of their says over other households, and giving one up. It's a
// part of homes.stet, since the page calls `homes/give_up_say`.
part of homes

// What an adult's says over one household cover. In the last case, one of them covers everything
// that it had before a fresh start.
pub type Extent = everything | children | children_and_earlier

// Returns whether a notice about `household` covers an adult's say over `place`, which is one of
// that household's ids. This decides both what a notice says, and what an answer to it gives up.
fn Extent.covers(self, db: State, id: Str, place: Str, household: Str) -> Bool {
  if db.says.get((place, id))?.reach is not some(:everything) { return true }
  match self {
    :everything => true
    :children => false
    :children_and_earlier => place != household and db.current_id(place) == household
  }
}

// Nothing here says who lives there now, or where it is.
pub data FormerHome { key household: Text, since: Moment, extent: Extent }

// Whether this adult's say over a household limits the other's home, or the other's own number.
spec fn limits_other(db: State, id: Str, household: Str, other: Str) -> Bool {
  other != id
    and db.says.row((household, id)) is not none
    and (db.lives_in(other, household)
      or traces.has_shared_number(db, other, db.phone_row(other), household))
}

fn is_in_force(db: State, id: Str, household: Str) -> Bool {
  db.is_lived_in(household) or traces.is_traced_by_others(db, id, household)
}

// A household is listed once, by the id that it has now, however often it was started afresh.
fn former_homes(db: State, id: Str, own_household: Str) -> List<FormerHome> {
  claim every household: Text, other: Text {
    if limits_other(db, id, household, other) and db.current_id(household) != own_household {
      result.any(it => it.household == db.current_id(household))
    }
  }

  in_force = db.says_of(id).filter(it => is_in_force(db, id, it))
  var former = List<FormerHome>()
  for at, earlier in in_force {
    invariant every done in in_force[..at] {
      db.current_id(done) == own_household or former.any(it => it.household == db.current_id(done))
    }

    household = db.current_id(earlier)
    if household == own_household or former.any(it => it.household == household) { continue }
    since = db.says.get((earlier, id))?.since else panic("the index has only saved says")
    places = in_force.filter(it => db.current_id(it) == household)
    former.push(FormerHome { household, since, extent: extent_of(db, id, places, household) })
  }

  former
}

// Returns an extent that covers an adult's says over these ids of a household.
fn extent_of(db: State, id: Str, places: [Text], household: Str) -> Extent {
  if places.all(it => Extent.children.covers(db, id, it, household)) { return :children }

  // The notice for `:children_and_earlier` tells of a say over the present children's names.
  is_over_children = db.says.get((household, id))?.reach is some(:children)
  if is_over_children { :children_and_earlier } else { :everything }
}

// From then on, that household's details go as far as those who are left allow. `household` and
// `asked` are from the notice that the adult was answering.
export mutation give_up_say(edit db: State, edit tx: Tx, household: Text, asked: Extent) {
  // Nobody loses a say over an address or a number unless they were asked about it.
  claim if succeeds {
    every id: Text, place: Text {
      if (old db).says.row((place, id))?.reach is some(:everything)
          and db.says.row((place, id))?.reach is not some(:everything) {
        match asked {
          :everything => true
          :children => false
          :children_and_earlier => place != household and (old db).current_id(place) == household
        }
      }
    }
  }

  // It ends under every id that the household has had, unless they live there, and no other does.
  // A part that they weren't asked about may be left, but only if it limits nobody.
  claim if succeeds {
    any id: Text {
      db.is_user(id, (old tx).user_id) and every earlier: Text {
        if (old db).current_id(earlier) == (old db).current_id(household)
            and not db.lives_in(id, (old db).current_id(household)) {
          db.says.row((earlier, id)) is none
            or (not asked.covers(old db, id, earlier, household)
              and every other: Text { not limits_other(old db, id, earlier, other) })
        } else {
          db.says.row((earlier, id)) == (old db).says.row((earlier, id))
        }
      }
    }
  }

  own = access.own_place(db, tx.user_id)
  current = db.current_id(household)
  if current == own.adult.household { return }
  held = db.says_of(own.id).filter(it => db.current_id(it) == current)
  if held.any(it => not asked.covers(db, own.id, it, household) and is_in_force(db, own.id, it)) {
    fail calls.invalid(
      "Your say has changed, and now covers more than you were asked about, so nothing was given up."
    ).with_code("say_has_grown")
  }

  ended = held.filter(it => asked.covers(db, own.id, it, household))
  for at, earlier in ended {
    invariant every place: Text {
      if ended[..at].has(place) {
        db.says.row((place, own.id)) is none
      } else {
        db.says.row((place, own.id)) == (old db).says.row((place, own.id))
      }
    }

    db.says.remove((earlier, own.id))
  }
}
