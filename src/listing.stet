// An adult's own listing. No mutation here takes an adult's id, so none can be aimed at another's.
import calls { Edit }
import server/backend { Tx, User }
import server/private_rows { Private }
import ../share/choices { Audience, Choices }
import ../share/entry { Entry }
import ../share/home { Phone }
import ../share/names { Name }
import ./access
import ./entries
import ./promise
import ./says
import ./state { Adult, Consent, Reach, SavedPhone, State }
import ./stray_numbers
import ./tries

pub data Personal { name: Name, phone: Phone }

// How far everyone else who shares the home lets each of its details go.
pub data Limits { address: Audience, phone: Audience, children: Audience }

pub data OwnListing {
  personal: Personal,
  choices: Choices,
  chosen_at: Moment?,
  limits: Limits,
  for_members: Entry?,
  for_booklet: Entry?,
}

export query mine(user: User, db: State) -> OwnListing {
  claim if db.is_waiting(user.id) { fails }

  // The previews are for those audiences, even if the user is clergy.
  claim if succeeds {
    any id: Text {
      db.adults.row(id) is some(adult)
        and adult.account == user.id
        and result.personal.name == adult.name
        and result.personal.phone == db.phone_row(id)
        and result.choices == db.choices_of(id)
        and promise.is_preview(db, adult.household, :members, result.for_members)
        and promise.is_preview(db, adult.household, :booklet, result.for_booklet)
    }
  }

  (own, viewer) = (access.own_place(db, user.id), access.viewer(db, user))
  household = own.adult.household
  others = others_choices(db, own, :everything)
  OwnListing {
    personal: Personal { name: own.adult.name, phone: access.own_phone(db, user.id) },
    choices: db.choices_of(own.id),
    chosen_at: db.consents.get(own.id)?.given_at,
    limits: Limits {
      address: narrowest(others.map(it => it.address)),
      phone: narrowest(others.map(it => it.phone)),
      children: narrowest(others_choices(db, own, :children).map(it => it.children)),
    },
    for_members: entries.of_household(db, viewer.narrowed_to(:members), household),
    for_booklet: entries.of_household(db, viewer.narrowed_to(:booklet), household),
  }
}

fn others_choices(db: State, own: access.Enrolled, reach: Reach) -> List<Choices> {
  db.sharers(own.adult.household, reach).filter(id => id != own.id).map(id => db.choices_of(id))
}

fn narrowest(audiences: [Audience]) -> Audience { audiences.min_by(it => Int(it)) else :booklet }

// An Edit is refused if the choices have changed since the form was drawn, so a tab that was left
// open can't widen what has since been narrowed.
export mutation choose(edit db: State, edit tx: Tx, change: Edit<Choices>) -> Choices {
  claim if (old db).is_waiting((old tx).user_id) { fails }

  own = access.own_place(db, tx.user_id)
  chosen = change.over(db.choices_of(own.id))
  db.consents.put(own.id, Consent { choices: chosen, given_at: tx.now })
  chosen
}

export mutation save(edit db: State, edit tx: Tx, change: Edit<Personal>) -> Personal {
  own = access.own_place(db, tx.user_id)
  before = Personal { name: own.adult.name, phone: access.own_phone(db, tx.user_id) }
  personal = change.over(before)
  stray_numbers.check_phone(before.phone, personal.phone)
  if tries.is_new(before.phone, personal.phone) { tries.use_one(edit db, tx.now, tx.user_id) }
  db.adults.put(own.id, Adult { ..own.adult, name: personal.name })
  db.phones.put(own.id, Private(own.id, SavedPhone { number: personal.phone }))
  says.record(edit db, tx.now, own.adult.household, :other)
  personal
}
