// Vouching for a slip. Anyone who holds one can use it, so a second person has to hear its check
// number from the adult whose slip it is.
import calls
import server/backend { Tx, User }
import server/members
import ../share/check_number { TypedNumber }
import ../share/home
import ./access
import ./access { Objection }
import ./logins
import ./state { Adult, Progress, Slip, State }

const most_wrong_numbers = 5

// Returns none if the caller isn't waiting.
export query own_number(user: User, db: State) -> Text? { access.own_check_number(db, user.id) }

// Each slip has its own `account`, so a number that's meant for one can't count against the next.
// `housemates` tell namesakes apart, and `objection` is why the reader can't vouch.
pub data Waiting { key account: Text, name: Text, housemates: List<Text>, objection: Objection? }

export query waiting(user: User, db: State) -> List<Waiting> {
  claim succeeds == access.is_witness(db, user.id, user.role)

  access.check_witness(db, user.id, user.role)
  found = db.slips.all_by(it => it.waiting).map(row => (row.key(), row.value()))
  found.sorted_by(((id, _)) => adult_with_slip(db, id).name.sort_key()).filter_map(((id, slip)) => {
    :waiting(account, _) = slip.progress else return none
    adult = adult_with_slip(db, id)
    others = db.residents(adult.household).filter(it => it != id)
    Waiting {
      account,
      name: adult.name.full(),
      housemates: others.filter_map(it => db.adults.get(it)?.name.full()),
      objection: access.objection(db, user.id, adult, slip),
    }
  })
}

fn adult_with_slip(db: State, id: Str) -> Adult {
  db.adults.get(id) else panic("a slip goes with its adult")
}

// A wrong number has to be saved, so it isn't a failure.
pub type Outcome = joined | wrong(tries_left: Int) | ended

export mutation vouch(edit db: State, edit tx: Tx, account: Text, number: TypedNumber) -> Outcome {
  // Only the right number lets anyone in, and then only the account that it was shown to.
  spec is_right = access.is_check_number(old db, account, home.digits(number))
  claim if succeeds { (result is :joined) == is_right }
  claim if succeeds {
    every id: Text {
      db.adults.row(id) == (old db).adults.row(id) or (is_right and db.is_user(id, account))
    }
  }

  // Each wrong one is counted, and the fifth ends the slip.
  claim if succeeds and not is_right {
    any id: Text {
      (old db).slips.row(id)?.progress is some(:waiting(_, count))
        and db.slips.row(id)?.progress
          == if count >= 4 { Progress.ended } else { Progress.waiting(account, count + 1) }
    }
  }

  access.check_witness(db, tx.user_id, tx.role)
  (id, slip) = db.slips.find(it => it.waiting, account)
    else fail calls.not_found("They're no longer waiting on that slip.")
  :waiting(_, wrong_count) = slip.progress else panic("the index has only waiting slips")
  adult = adult_with_slip(db, id)
  if adult.account is not none or adult.standing is not :placed or db.consents.has(id) {
    panic("nobody waits once they've joined")
  }

  if access.objection(db, tx.user_id, adult, slip) is some(objection) {
    fail calls.forbidden(objection.reason)
  }

  if access.is_check_number(db, account, home.digits(number)) {
    db.check_numbers.remove(account)
    db.slips.put(id, Slip { ..slip, progress: :vouched })
    db.adults.put(id, Adult { ..adult, account })
    return :joined
  }

  if wrong_count + 1 < most_wrong_numbers {
    db.slips.put(id, Slip { ..slip, progress: :waiting(account, wrong_count: wrong_count + 1) })
    return :wrong(most_wrong_numbers - wrong_count - 1)
  }

  // Clergy aren't staff, so they have no right of their own to remove an account.
  logins.remove_account(edit db, edit tx, account, members.allowed_by_app())
  db.slips.put(id, Slip { ..slip, progress: :ended })
  :ended
}

// Call this just before a volunteer moves someone out of a household. Otherwise one who lives there
// could part from a housemate on the roll, and then vouch for their slip.
pub fn note_parting(edit db: State, mover: Str, household: Str) {
  claim every id: Text { is_same_but_parted(old db, db, id) }

  if not db.is_home_of(mover, household) { return }
  for id in db.residents(household) {
    invariant every any_id: Text { is_same_but_parted(old db, db, any_id) }

    slip = db.slips.get(id) else continue
    if slip.progress is :vouched | :ended or slip.parted_by.has(mover) { continue }
    db.slips.put(id, Slip { ..slip, parted_by: slip.parted_by + [Text(mover)] })
  }
}

spec fn is_same_but_parted(before: State, after: State, id: Str) -> Bool {
  after.slips.row(id) == before.slips.row(id)
    or (before.slips.row(id) is some(was)
      and was.progress is not :vouched
      and after.slips.row(id) is some(now)
      and now == Slip { ..was, parted_by: now.parted_by })
}
