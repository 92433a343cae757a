// The details that an adult shares with their household, and who keeps them.
part notices

import calls { Edit }
import server/backend { Tx, User }
import server/http
import server/members { Members }
import server/private_rows { Private }
import ../share/home { Home }
import ./access
import ./access { Enrolled }
import ./fingerprints
import ./says
import ./state { Adult, database, SavedHome, Standing, State, Trace }
import ./stray_numbers
import ./traces
import ./tries

// Anyone can take any name, so it comes with the address that they sign in with.
pub data Housemate { key id: Text, name: Text, email: Text }

// `details` is none for someone who has to ask a keeper first.
pub data OwnHome {
  household: Text,
  details: Home?,
  is_keeper: Bool,
  has_asked: Bool,
  askers: List<Housemate>,
  other_keepers: List<Housemate>,
  former: List<FormerHome>,
}

export query mine(user: User, request: http.Request) -> OwnHome {
  // The reply is what own_home made for the caller's own account, so its claims are about them.
  claim if succeeds {
    any own_home(_, _, account) returned home { account == user.id and identical(home, result) }
  }

  // These are read first, so that they have anyone who is being taken off the roll meanwhile.
  accounts = database.members()
  database.read(request, db => own_home(db, accounts, user.id))
}

fn own_home(db: State, accounts: Members, account: Str) -> OwnHome {
  claim if succeeds {
    db.is_home_of(account, result.household) and not db.is_waiting(account)
  }

  // Being placed in a household shows neither its details nor who else is in it.
  claim if succeeds and not db.is_keeper(account, result.household) {
    (result.details else Home {}) == (Home {})
      and result.askers.is_empty()
      and result.other_keepers.is_empty()
  }

  claim if succeeds {
    are_all_known(db, account, :asking, result.askers)
      and are_all_known(db, account, :keeper, result.other_keepers)
  }

  claim if succeeds and db.is_keeper(account, result.household) {
    result.details == (db.home_row(result.household) else Home {})
  }

  // Any say that limits someone else can be given up, unless it's over one's own home.
  claim if succeeds {
    any id: Text {
      db.is_user(id, account) and every household: Text, other: Text {
        if limits_other(db, id, household, other) and db.current_id(household) != result.household {
          result.former.any(it => it.household == db.current_id(household))
        }
      }
    }
  }

  own = access.own_place(db, account)
  OwnHome {
    household: own.adult.household,
    details: access.editable_home(db, account),
    is_keeper: own.adult.standing is :keeper,
    has_asked: own.adult.standing is :asking,
    askers: access.askers(db, account).map(it => introduce(it, accounts)),
    other_keepers: access.other_keepers(db, account).map(it => introduce(it, accounts)),
    former: former_homes(db, own.id, own.adult.household),
  }
}

fn introduce(housemate: Enrolled, accounts: Members) -> Housemate {
  account = accounts.get(housemate.adult.account else "")
    else panic("only someone with an account keeps or asks")
  Housemate { id: housemate.id, name: housemate.adult.name.full(), email: account.name }
}

// Whether these are all who are known to this account with that standing, and no others.
spec fn are_all_known(db: State, account: Str, standing: Standing, shown: [Housemate]) -> Bool {
  every id: Text {
    shown.any(it => it.id == id) == access.is_known_to(db, account, id, standing)
  }
}

// `household` is the one that the form was drawn for.
export mutation save(edit db: State, edit tx: Tx, household: Text, change: Edit<Home>) -> Home {
  claim if succeeds { db.home_row(household) == result }

  // Each detail that wasn't in the form already brings the says that go with it.
  spec shown = if (old db).is_keeper((old tx).user_id, household) {
    (old db).home_row(household) else Home {}
  } else {
    Home {}
  }

  claim if succeeds {
    every holder: Text {
      every fingerprint in traces.saved_fingerprints(db, household) {
        if db.lives_in(holder, household) and not fingerprints.of_home(shown).has(fingerprint) {
          says.is_followed(old db, db, holder, household, fingerprint)
        }
      }
    }
  }

  own = access.own_place_in(db, tx.user_id, household)
  before = access.editable_home(db, tx.user_id) else fail calls.forbidden(
    "Someone else in your household keeps these details. Ask them to let you in."
  )
  details = change.over(before)
  stray_numbers.check_home(before, details)
  if tries.has_anything_new(before, details) { tries.use_one(edit db, tx.now, tx.user_id) }
  db.adults.put(own.id, Adult { ..own.adult, standing: :keeper })
  db.homes.put(household, Private(household, SavedHome { details }))
  prove every id: Text, place: Text { db.lives_in(id, place) == (old db).lives_in(id, place) }
  prove every id: Text, place: Text {
    if (old db).still_lives_in(id, place) { db.still_lives_in(id, place) }
  }

  prove every holder: Text, other: Text, trace: Trace {
    if says.brings_say(old db, holder, other, trace) { says.brings_say(db, holder, other, trace) }
  }

  prove before == shown
  says.record(edit db, tx.now, household, :home_saved(before))
  details
}

// Tells the keepers this adult's name and email address, so that they can let them in. If the last
// keeper has left since the page was drawn, the request lapses at once.
export mutation ask(edit db: State, edit tx: Tx, household: Text) {
  own = access.own_place_in(db, tx.user_id, household)
  if own.adult.standing is :placed and db.has_keeper(household) {
    db.adults.put(own.id, Adult { ..own.adult, standing: :asking })
  }
}

export mutation answer(edit db: State, edit tx: Tx, id: Text, is_let_in: Bool) {
  asker = access.askers(db, tx.user_id).first_where(it => it.id == id)
    else fail calls.not_found("They're no longer waiting for an answer.")
  adult = db.adults.get(asker.id) else panic("an asker is on the roll")
  db.adults.put(id, Adult { ..adult, standing: if is_let_in { :keeper } else { :placed } })
}
