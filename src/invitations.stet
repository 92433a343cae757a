// Giving an adult on the roll an account. They choose their own password, by a mailed link, since
// whoever could set it could also choose for them.
import calls
import server/backend { After, Staff, Tx }
import server/members
import server/password_reset
import ./access
import ./account_mail
import ./state { Adult, database, State }

// Mails an adult a link. Until they've used it, this can send a new one, or correct the address.
// Checking the mail settings needs a port, so the transaction is Invitation's `save`.
export mutation send(_: Staff, id: Text, email: Text) -> After<Invitation, ()> {
  account_mail.check_can_send()
  After(Invitation { id, email: email.trim() })
}

data Invitation { id: Text, email: Text }

Invitation is backend.Change {
  fn save(self, volunteer: Staff, edit db: State, edit tx: Tx) {
    adult = access.on_roll(db, volunteer, @id)
    if db.consents.has(@id) { fail already_joined() }
    if adult.account is some(earlier) { withdraw(volunteer, edit tx, earlier) }
    if tx.members.by_name(@email) is not none {
      fail calls.invalid(
        "Someone else has that address. Each adult needs their own.",
        field: "email",
      )
    }

    account = password_reset.invite(edit tx, @email, members.as_staff(volunteer), database)
    db.adults.put(@id, Adult { ..adult, account: account.id })
  }
}

fn withdraw(volunteer: Staff, edit tx: Tx, account: Str) {
  if tx.members.get(account)?.invited != true { fail already_joined() }
  members.withdraw_invitation(edit tx, account, members.as_staff(volunteer), database)
}

fn already_joined() -> calls.CallError {
  calls.forbidden("They have already joined, so their address can't be changed.")
}
