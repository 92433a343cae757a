// Limits how often someone enters a new detail. One that they have shared is held back and any
// other is shown, so each new one tells them whether it's one that a housemate has hidden.
// Without a limit, they could try them all.
//
// A try is used whether or not it matches anything, so a refusal gives nothing away.
import calls
import ../share/home { Home }
import ./state { State }

const most_at_once = 10
const time_to_earn_one = 720h

// Uses one of this account's tries, or fails if it has none left.
pub fn use_one(edit db: State, now: Moment, account: Str) {
  all_back_at = max(db.tries_back_at.get(account) else now, now) + time_to_earn_one
  too_soon_by = all_back_at - (now + time_to_earn_one * most_at_once)
  if too_soon_by > 0s { fail none_left(too_soon_by) }
  db.tries_back_at.put(account, all_back_at)
}

fn none_left(wait: Duration) -> calls.CallError {
  days = wait.ms().ceil_div(24h.ms()).with_noun("day", "days")
  calls.forbidden(
    "You can enter more details in {days}. The limit is there so that nobody can find someone else's by trying them all. You can still clear one, and change your choices."
  ).with_code("no_tries_left")
}

pub fn is_new(before: Str, after: Str) -> Bool { after != before and not after.is_blank() }

pub fn has_anything_new(before: Home, after: Home) -> Bool {
  is_new(before.address, after.address)
    or is_new(before.phone, after.phone)
    or is_new(before.children, after.children)
}
