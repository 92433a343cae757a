// Giving an adult on the roll an account. They choose their own password, by a mailed link, since
// whoever could set it could also choose for them.
import calls
import server/backend { After, Staff, Tx }
import server/members
import server/password_reset
import ./access
import ./account_mail
import ./logins
import ./returning
import ./slips
import ./state { Adult, database, State }

// Mails an adult a link. Until they've used it, this can send a new one, or correct the address.
// Checking the mail settings needs a port, so the transaction is Invitation's `save`.
export mutation send(_: Staff, id: Text, email: Text) -> After<Invitation, ()> {
  account_mail.check_can_send()
  After(Invitation { id, email })
}

data Invitation { id: Text, email: Text }

Invitation is backend.Change {
  fn save(self, volunteer: Staff, edit db: State, edit tx: Tx) {
    adult = access.on_roll(db, volunteer, @id)
    logins.withdraw(volunteer, edit db, edit tx, @id)
    account = new_account(volunteer, edit tx, @email)
    db.adults.put(@id, Adult { ..adult, account })
    returning.restore(edit db, tx.now, @id, :email(@email))
  }
}

// Makes an account that has no password yet, queues its mail, and returns its id.
pub fn new_account(volunteer: Staff, edit tx: Tx, email: Str) -> Text {
  logins.check_email(email.trim())
  if tx.members.by_name(email.trim()) is not none {
    fail calls.invalid("Someone else has that address. Each adult needs their own.", field: "email")
  }

  password_reset.invite(edit tx, email.trim(), members.as_staff(volunteer), database).id
}
