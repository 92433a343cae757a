// Giving an adult on the roll an account. They choose their own password, by a mailed link, since
// whoever could set it could also choose for them.
import calls
import server/backend { After, Staff, Tx }
import server/members
import server/password_reset
import ./access
import ./account_mail
import ./logins
import ./returning
import ./slips
import ./state { Adult, database, Logins, State }

// Mails an adult a link. Until they've used it, this can send a new one, or correct the address.
// Checking the mail settings needs a port, so the transaction is Invitation's `save`.
export mutation send(_: Staff, id: Text, email: Text) -> After<Invitation, ()> {
  account_mail.check_can_send()
  After(Invitation { id, email })
}

data Invitation { id: Text, email: Text }

Invitation is backend.Change {
  fn save(self, volunteer: Staff, edit db: State, edit tx: Tx) {
    adult = access.on_roll(db, volunteer, @id)
    withdraw(volunteer, edit db, edit tx, @id)
    account = new_account(volunteer, edit tx, @email)
    db.adults.put(@id, Adult { ..adult, account })
    returning.restore(edit db, tx.now, @id, @email)
  }
}

// Makes an account that has no password yet, queues its mail, and returns its id.
pub fn new_account(volunteer: Staff, edit tx: Tx, email: Str) -> Text {
  logins.check_email(email.trim())
  if tx.members.by_name(email.trim()) is not none {
    fail calls.invalid("Someone else has that address. Each adult needs their own.", field: "email")
  }

  password_reset.invite(edit tx, email.trim(), members.as_staff(volunteer), database).id
}

// Ends this adult's invitation or slip, to make way for another. It fails if they have joined.
pub fn withdraw(volunteer: Staff, edit db: State, edit tx: Tx, id: Str) {
  adult = access.on_roll(db, volunteer, id)
  if db.consents.has(id) or db.slips.get(id)?.progress is some(:vouched) { fail already_joined() }
  replaced = logins.last_of(db, tx.members, id)
  if replaced != (Logins {}) { db.earlier_logins.put(id, replaced) }
  if adult.account is some(account) {
    if tx.members.get(account)?.invited != true { fail already_joined() }
    members.withdraw_invitation(edit tx, account, members.as_staff(volunteer), database)
    db.adults.put(id, Adult { ..adult, account: none })
  }

  if adult.standing is not :placed { panic("only someone who has joined keeps or asks") }
  slips.end(volunteer, edit db, edit tx, id)
}

fn already_joined() -> calls.CallError {
  calls.forbidden("They have already joined, so they can't be given an invitation or a slip.")
}
