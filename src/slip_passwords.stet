// Choosing a password without mail, by a slip's code.
import calls
import server/backend { After, Now, Password, Tx, User }
import server/members { PasswordHash }
import server/private_rows { Private }
import ./codes
import ./state { CheckNumber, database, Slip, State }

// What to keep for signing in.
pub data Keys { sign_in_name: Text }

// This makes an account that is nobody's on the roll until a witness vouches for it.
export mutation set_first(
  now: Now,
  code: Text,
  password: Password,
) -> After<FirstPassword, Keys> by anyone {
  code_hash = codes.hash(code)
  _ = unused_slip(database.state(), now, code_hash)  // so that a stranger can't set off a hash
  After(FirstPassword { code_hash, password: backend.hash_password(password, database) })
}

data FirstPassword { code_hash: Text, password: PasswordHash }

FirstPassword is backend.Change {
  fn save(self, _caller: User?, edit db: State, edit tx: Tx) -> Keys {
    (id, slip) = unused_slip(db, tx.now, @code_hash)
    account = members.add_account(edit tx, slip.sign_in_name, @password, database).id
    digits = Random.below(1_000_000).zero_pad(6)
    db.check_numbers.put(account, Private(account, CheckNumber { digits }))
    db.slips.put(id, Slip { ..slip, progress: :waiting(account, wrong_count: 0) })
    Keys { sign_in_name: slip.sign_in_name }
  }
}

// Returns the slip that this code is for, with its adult's id.
fn unused_slip(db: State, now: Moment, code_hash: Str) -> (Text, Slip) {
  claim if succeeds {
    db.slips.row(result.0) == result.1
      and result.1.progress == :unused(code_hash)
      and now < result.1.expires_at
  }

  if db.slips.find(it => it.code, code_hash) is some((id, slip)) and slip.is_in_force(now) {
    return (id, slip)
  }

  fail calls.invalid(
    "That code doesn't work. It may be mistyped, used or out of date. You can ask for a new slip.",
    field: "code",
  )
}
