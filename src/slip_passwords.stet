// Choosing a password without mail, by a slip's code or by a recovery code.
import calls
import unicode
import server/backend { After, Now, Password, Tx, User }
import server/members { Members, PasswordHash }
import server/private_rows { Private }
import ./codes
import ./state { CheckNumber, database, Slip, State }

// What to write down. The code is shown only this once.
pub data Keys { sign_in_name: Text, recovery_code: Text }

// This makes an account that is nobody's on the roll until a witness vouches for it.
export mutation set_first(
  now: Now,
  code: Text,
  password: Password,
) -> After<FirstPassword, Keys> by anyone {
  code_hash = codes.hash(code)
  _ = unused_slip(database.state(), now, code_hash)  // so that a stranger can't set off a hash
  After(FirstPassword { code_hash, password: backend.hash_password(password, database) })
}

data FirstPassword { code_hash: Text, password: PasswordHash }

FirstPassword is backend.Change {
  fn save(self, _caller: User?, edit db: State, edit tx: Tx) -> Keys {
    // It takes a code that's unused and in date, which then can't be used again.
    claim if succeeds {
      any id: Text {
        (old db).slips.row(id) is some(slip)
          and slip.progress == :unused(@code_hash)
          and (old tx).now < slip.expires_at
          and db.slips.row(id)?.progress is some(:waiting(account, 0))
          and db.is_waiting(account)
      }
    }

    (id, slip) = unused_slip(db, tx.now, @code_hash)
    account = members.add_account(edit tx, slip.sign_in_name, @password, database).id
    digits = Random.below(1_000_000).zero_pad(6)
    db.check_numbers.put(account, Private(account, CheckNumber { digits }))
    db.slips.put(id, Slip { ..slip, progress: :waiting(account, wrong_count: 0) })
    new_keys(edit db, edit tx, account, slip.sign_in_name)
  }
}

// Returns the slip that this code is for, with its adult's id.
fn unused_slip(db: State, now: Moment, code_hash: Str) -> (Text, Slip) {
  if db.slips.find(it => it.code, code_hash) is some((id, slip)) and slip.is_in_force(now) {
    return (id, slip)
  }

  fail calls.invalid(
    "That code doesn't work. It may be mistyped, used or out of date. You can ask for a new slip.",
    field: "code",
  )
}

// This signs the account out everywhere, and doesn't sign it in. One that's waiting goes on
// waiting.
export mutation recover(
  sign_in_name: Text,
  code: Text,
  password: Password,
) -> After<Recovery, Keys> by anyone {
  (name, code_hash) = (Text(unicode.trim(sign_in_name)), codes.hash(code))
  _ = recoverable(database.state(), database.members(), name, code_hash)
  After(Recovery { name, code_hash, password: backend.hash_password(password, database) })
}

pub data Recovery { name: Text, code_hash: Text, password: PasswordHash }

pub Recovery is backend.Change {
  fn save(self, _caller: User?, edit db: State, edit tx: Tx) -> Keys {
    claim before members.set_password(_, id, _, _, _) {
      (old db).recovery_codes.row(id) == @code_hash
    }

    member = recoverable(db, tx.members, @name, @code_hash)
    members.set_password(edit tx, member.id, @password, members.allowed_by_app(), database)
    new_keys(edit db, edit tx, member.id, member.name)
  }
}

// Every refusal is the same, so that this can't be used to look for members.
fn recoverable(db: State, accounts: Members, name: Str, code_hash: Str) -> members.Member {
  if accounts.by_name(name) is some(member)
      and not member.disabled
      and db.recovery_codes.get(member.id) == code_hash {
    return member
  }

  fail calls.invalid("That sign-in name and recovery code don't match an account.")
}

// Gives an account a recovery code, in place of any that it had.
fn new_keys(edit db: State, edit tx: Tx, account: Str, sign_in_name: Str) -> Keys {
  recovery_code = codes.new_code()
  db.recovery_codes.put(account, codes.hash(recovery_code))
  tx.mark_response_secret()  // or the code would be saved with the reply
  Keys { sign_in_name, recovery_code }
}
