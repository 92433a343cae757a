// The roll that volunteers keep: who is in the parish, and who lives with whom.
import calls { Edit, Seen }
import server/backend { After, Now, Staff, Tx }
import ../share/names { Name }
import ./access
import ./account_mail
import ./households
import ./invitations
import ./logins
import ./returning
import ./roles { Role }
import ./slips
import ./state { Adult, database, Progress, State }
import ./witnesses

// A person as the volunteer saw them. The page passes this back with a decision, which is refused
// if any of it has changed since.
pub data Person { key id: Text, name: Name, household: Text, is_clergy: Bool }

// The same for who is in a household.
pub data Members { household: Text, ids: List<Text> }

// A volunteer is told whether someone has chosen, but not what.
pub type Stage = not_invited | invited | slip_unused | waiting | needs_slip | joined | chosen

// Someone with a slip in force has its sign-in name, in place of an email address.
pub data Resident { person: Person, email: Text?, sign_in_name: Text?, stage: Stage, is_self: Bool }

// `absent_count` is how many have moved out and still have a say.
pub data Household {
  key id: Text,
  heading: Text,
  residents: List<Resident>,
  members: Members,
  absent_count: Int,
}

fn Person.new(id: Str, adult: Adult) -> Person {
  Person { id, name: adult.name, household: adult.household, is_clergy: adult.is_clergy }
}

export query list(volunteer: Staff, now: Now) -> List<Household> {
  db = database.state()
  var by_household = Map<Text, List<Resident>>()
  for enrolled in access.roll(db, volunteer).sorted_by(it => it.adult.name.sort_key()) {
    account = database.members().get(enrolled.adult.account else "")
    slip = db.slips.get(enrolled.id)
    progress = slip.map(it => if it.is_in_force(now) { it.progress } else { Progress.ended })
    by_household.get_or_insert(enrolled.adult.household, []).push(Resident {
      person: Person(enrolled.id, enrolled.adult),
      email: if slip is none { account?.name } else { none },
      sign_in_name: if progress is some(:ended) { none } else { slip?.sign_in_name },
      stage: stage(account?.invited, progress, has_chosen: db.consents.has(enrolled.id)),
      is_self: enrolled.adult.account == volunteer.id,
    })
  }

  by_household.map((id, residents) => Household {
    id,
    heading: names.heading(residents.map(it => it.person.name)),
    residents,
    members: Members { household: id, ids: db.residents(id) },
    absent_count: db.absent(id, :children).size,
  })
}

table stage(is_invitation_open: Bool?, slip: Progress?, has_chosen: Bool) -> Stage {
  _           | _                    | true  => :chosen
  some(false) | _                    | false => :joined
  some(true)  | _                    | false => :invited
  none        | none                 | false => :not_invited
  none        | some(:unused(_))     | false => :slip_unused
  none        | some(:waiting(_, _)) | false => :waiting
  none        | _                    | false => :needs_slip
}

// Adds an adult to a household, or to a new one of their own, and returns their id. If there's an
// email address, they're invited too.
export mutation add(_: Staff, name: Name, email: Text?, household: Text?) -> After<Newcomer, Text> {
  if email is not none { account_mail.check_can_send() }
  After(Newcomer { name, email, household })
}

data Newcomer { name: Name, email: Text?, household: Text? }

Newcomer is backend.Change {
  fn save(self, volunteer: Staff, edit db: State, edit tx: Tx) -> Text {
    household = households.existing_or_new(db, edit tx, @household)
    var adult = Adult { name: @name, household }
    if @email is some(email) {
      adult.account = invitations.new_account(volunteer, edit tx, email)
    }

    access.check_not_self(adult, tx.user_id, "add you")
    id = tx.new_id()
    households.add(edit db, tx.now, id, adult, @email)
    id
  }
}

// This is for an admin, whose account comes from the server's settings.
export mutation add_self(_: Staff, edit db: State, edit tx: Tx, name: Name) {
  if access.find_self(db, tx.user_id) is not none {
    fail calls.invalid("You're already on the roll.")
  }

  adult = Adult { name, household: households.new_id(db, edit tx), account: tx.user_id }
  households.add(edit db, tx.now, tx.new_id(), adult, tx.members.get(tx.user_id)?.name)
}

export mutation correct_name(
  volunteer: Staff,
  edit db: State,
  id: Text,
  change: Edit<Name>,
) -> Name {
  adult = access.on_roll(db, volunteer, id)
  if db.consents.has(id) {
    fail calls.forbidden("They have made their choices, so only they can change their name.")
  }

  name = change.over(adult.name)
  db.adults.put(id, Adult { ..adult, name })
  name
}

export mutation set_clergy(
  volunteer: Staff,
  edit db: State,
  edit tx: Tx,
  seen: Seen<Person>,
  is_clergy: Bool,
) {
  adult = unchanged(db, volunteer, seen)
  if is_clergy {
    access.check_not_self(adult, tx.user_id, "mark you as clergy")
  }

  db.adults.put(seen.value.id, Adult { ..adult, is_clergy })
}

// Moves an adult to another household, or to a new one of their own.
export mutation move(
  volunteer: Staff,
  edit db: State,
  edit tx: Tx,
  seen: Seen<Person>,
  household: Text?,
) {
  adult = unchanged(db, volunteer, seen)
  if household == adult.household { return }
  if household is some(existing) {
    access.check_not_self(adult, tx.user_id, "move you in with others")
    access.check_not_own_home(db, tx.user_id, existing)
  }

  witnesses.note_parting(edit db, tx.user_id, adult.household)
  households.move(
    edit db,
    tx.now,
    seen.value.id,
    households.existing_or_new(db, edit tx, household),
  )
}

export mutation start_afresh(_: Staff, edit db: State, edit tx: Tx, seen: Seen<Members>) {
  residents = db.residents(seen.value.household)
  seen.check_unchanged(Members { household: seen.value.household, ids: residents })
  fresh = households.new_id(db, edit tx)
  households.start_afresh(edit db, tx.now, seen.value.household, fresh)
}

export mutation remove(volunteer: Staff, edit db: State, edit tx: Tx, seen: Seen<Person>) {
  (id, adult) = (seen.value.id, unchanged(db, volunteer, seen))
  if adult.account is some(account) and tx.members.get(account)?.role != Role.member.rank() {
    fail calls.forbidden("They help to keep the roll. An admin has to make them a member first.")
  }

  known_as = logins.known_as(db, tx.members, id, adult.name)
  logins.end_all(volunteer, edit db, edit tx, id)
  households.remove(edit db, tx.now, id, known_as)
}

// `seen` comes from the browser, so it's only compared with the saved row.
fn unchanged(db: State, volunteer: Staff, seen: Seen<Person>) -> Adult {
  adult = access.on_roll(db, volunteer, seen.value.id)
  seen.check_unchanged(Person(seen.value.id, adult))
  adult
}
