// An adult's own listing. No mutation here takes an adult's id, so none can be aimed at another's.
import calls { Edit }
import server/backend { Tx, User }
import ../share/choices { Choices }
import ../share/names { Name }
import ./access
import ./state { Adult, Consent, State }

pub data OwnListing { name: Name, choices: Choices, chosen_at: Moment? }

export query mine(user: User, db: State) -> OwnListing {
  own = access.own_place(db, user.id)
  OwnListing {
    name: own.adult.name,
    choices: db.choices_of(own.id),
    chosen_at: db.consents.get(own.id)?.given_at,
  }
}

// An Edit is refused if the choices have changed since the form was drawn, so a tab that was left
// open can't widen what has since been narrowed.
export mutation choose(edit db: State, edit tx: Tx, change: Edit<Choices>) -> Choices {
  own = access.own_place(db, tx.user_id)
  chosen = change.over(db.choices_of(own.id))
  db.consents.put(own.id, Consent { choices: chosen, given_at: tx.now })
  chosen
}

export mutation rename(edit db: State, edit tx: Tx, change: Edit<Name>) -> Name {
  own = access.own_place(db, tx.user_id)
  name = change.over(own.adult.name)
  db.adults.put(own.id, Adult { ..own.adult, name })
  name
}
