// Giving an adult on the roll an account. They choose their own password, by a mailed link, since
// whoever could set it could also choose for them.
import calls
import server/backend { After, Staff, Tx }
import server/members
import server/password_reset
import ./access
import ./account_mail
import ./state { Adult, database, State }
import ./traces

// Mails an adult a link. Until they've used it, this can send a new one, or correct the address.
// Checking the mail settings needs a port, so the transaction is Invitation's `save`.
export mutation send(_: Staff, id: Text, email: Text) -> After<Invitation, ()> {
  account_mail.check_can_send()
  After(Invitation { id, email })
}

data Invitation { id: Text, email: Text }

Invitation is backend.Change {
  fn save(self, volunteer: Staff, edit db: State, edit tx: Tx) {
    adult = access.on_roll(db, volunteer, @id)
    if db.consents.has(@id) { fail already_joined() }
    if adult.account is some(earlier) { withdraw(volunteer, edit tx, earlier) }
    account = new_account(volunteer, edit tx, @email)
    db.adults.put(@id, Adult { ..adult, account, standing: :placed })
    traces.restore(edit db, tx.now, @id, @email)
  }
}

// Makes an account that has no password yet, queues its mail, and returns its id.
pub fn new_account(volunteer: Staff, edit tx: Tx, email: Str) -> Text {
  if tx.members.by_name(email.trim()) is not none {
    fail calls.invalid("Someone else has that address. Each adult needs their own.", field: "email")
  }

  password_reset.invite(edit tx, email.trim(), members.as_staff(volunteer), database).id
}

fn withdraw(volunteer: Staff, edit tx: Tx, account: Str) {
  if tx.members.get(account)?.invited != true { fail already_joined() }
  members.withdraw_invitation(edit tx, account, members.as_staff(volunteer), database)
}

fn already_joined() -> calls.CallError {
  calls.forbidden("They have already joined, so their address can't be changed.")
}
