// The rules that every change has to follow, whichever mutation makes it. Each `proved require` has
// the prover show that no mutation ever breaks that rule. `was` and `now` are a row before and
// after the change, and are none where it doesn't exist.
part of state

pub State is saved_state.Stored {
  keeps_members = true
  keeps_jobs = true
  staff_role = Role.volunteer.rank()

  // This runs after every change. If a rule is broken, nothing is saved.
  fn rules(before: State, after: State, edit tx: saved_state.Tx) {
    State {
      parish,
      foreword,
      adults,
      consents,
      says,
      successors,
      homes,
      phones,
      traces,
      left_traces,
      origins,
      tries_back_at,
      slips,
      earlier_logins: _,
      check_numbers,
      recovery_codes,
      are_says_complete: _,
      are_origins_complete: _,
      are_places_complete: _,
    } = after

    // ## The roll

    is_volunteer = tx.role >= Role.volunteer.rank()
    is_same_cover = parish == before.parish and foreword == before.foreword
    kept_cover = tx.keeps_rule("only a volunteer changes the cover", is_same_cover or is_volunteer)
    proved require kept_cover

    // Clergy who vouch for a slip give its adult an account, which has its own rules below.
    roll_is_unchanged = adults.all_changes(before.adults, (id, was, now) => {
      (was?.household, was?.is_clergy) == (now?.household, now?.is_clergy)
        and (was?.account == now?.account or is_vouched_for(before, after, id))
    })

    kept_roll = tx.keeps_rule(
      "only a volunteer adds, moves or removes people, or marks clergy",
      roll_is_unchanged or is_volunteer,
    )
    proved require kept_roll

    not_self_marked = adults.all_changes(before.adults, (_, was, now) => {
      now?.account != tx.user_id or now?.is_clergy == false or was?.is_clergy == true
    })

    kept_marks = tx.keeps_rule("nobody marks themself as clergy", not_self_marked)
    proved require kept_marks

    not_self_placed = adults.all_changes(before.adults, (_, was, now) => {
      adult = now else return true
      adult.account != tx.user_id
        or was?.household == adult.household
        or not before.is_lived_in(adult.household)
    })

    kept_places =
      tx.keeps_rule("nobody puts themself into someone else's household", not_self_placed)
    proved require kept_places

    // A housemate learns more than the roll shows, whichever of the two was moved.
    no_new_housemates = adults.all_changes(before.adults, (_, was, now) => {
      previous = was else return true
      adult = now else return true
      previous.household == adult.household
        or before.is_home_of(tx.user_id, previous.household)
        or not after.is_home_of(tx.user_id, adult.household)
    })

    kept_housemates = tx.keeps_rule("nobody moves someone else in with themself", no_new_housemates)
    proved require kept_housemates

    // ## An adult's own listing

    only_own_choices =
      consents.all_changes(before.consents, (id, _, _) => before.is_user(id, tx.user_id))
    kept_choices = tx.keeps_rule("only an adult can change their choices", only_own_choices)
    proved require kept_choices

    only_own_phone = phones.all_changes(before.phones, (id, _, now) => {
      before.is_user(id, tx.user_id) or (now is none and not adults.has(id))
    })

    kept_phones = tx.keeps_rule("only an adult can change their own number", only_own_phone)
    proved require kept_phones

    // Otherwise a volunteer could answer for someone, or put a hidden name on a public listing.
    listings_stay_own = adults.all_changes(before.adults, (id, was, now) => {
      was is none
        or now is none
        or not before.consents.has(id)
        or (was?.account == now?.account
          and (was?.name == now?.name or before.is_user(id, tx.user_id)))
    })

    kept_listings =
      tx.keeps_rule("an adult who has chosen keeps their account and their name", listings_stay_own)
    proved require kept_listings

    // ## Joining by slip

    printers_are_noted = slips.all_changes(before.slips, (id, was, now) => {
      slip = now else return true
      if slip.progress is not :unused(_) {
        return was?.printed_by == slip.printed_by and was?.sign_in_name == slip.sign_in_name
      }

      was?.progress == slip.progress and was?.printed_by == slip.printed_by
        or (is_volunteer
          and slip.printed_by == tx.user_id
          and adults.get(id)?.account is none
          and not consents.has(id))
    })

    kept_printers = tx.keeps_rule(
      "a slip is printed in a volunteer's own name, for an adult with no account",
      printers_are_noted,
    )
    proved require kept_printers

    witnesses_are_fair = slips.all_changes(before.slips, (id, was, now) => {
      if now?.progress is not some(:vouched) or was?.progress is some(:vouched) { return true }
      slip = was else return false
      adult = before.adults.get(id) else return false
      slip.progress is :waiting(_, _)
        and (is_volunteer or before.is_clergy(tx.user_id))
        and not before.is_waiting(tx.user_id)
        and slip.printed_by != tx.user_id
        and not slip.parted_by.has(tx.user_id)
        and not before.is_home_of(tx.user_id, adult.household)
    })

    kept_witnesses = tx.keeps_rule(
      "a witness is a volunteer or clergy, who neither printed the slip nor lives with its adult",
      witnesses_are_fair,
    )
    proved require kept_witnesses

    accounts_need_witnesses = adults.all_changes(before.adults, (id, was, now) => {
      was is none
        or was?.account == now?.account
        or now?.account is none
        or not slips.has(id)
        or is_vouched_for(before, after, id)
    })

    kept_accounts = tx.keeps_rule(
      "an adult with a slip gets an account only from a witness",
      accounts_need_witnesses,
    )
    proved require kept_accounts

    vouched_slips_last = slips.all_changes(before.slips, (id, was, now) => {
      was?.progress is not some(:vouched) or was == now or not adults.has(id)
    })

    joiners_keep_accounts = adults.all_changes(before.adults, (id, was, now) => {
      was is none
        or now is none
        or was?.account == now?.account
        or before.slips.get(id)?.progress is not some(:vouched)
    })

    kept_joiners = tx.keeps_rule(
      "an adult who has joined by slip keeps their account",
      vouched_slips_last and joiners_keep_accounts,
    )
    proved require kept_joiners

    codes_come_with_slips = recovery_codes.all_changes(before.recovery_codes, (account, was, _) => {
      was is not none or check_numbers.has(account)
    })

    kept_codes = tx.keeps_rule(
      "an account gets its first recovery code before it's vouched for",
      codes_come_with_slips,
    )
    proved require kept_codes

    // These two are checked, and not proved.
    waits_end_properly = check_numbers.all_changes(before.check_numbers, (account, _, now) => {
      now is not none
        or tx.members.get(account) is none
        or (adults.find(it => it.account, account) is some((id, _))
          and is_vouched_for(before, after, id))
    })

    tx.guard_rule("an account waits until it's vouched for or removed", waits_end_properly)

    no_early_roles = tx.members.new_roles().all(it => not check_numbers.has(it.id))
    tx.guard_rule("nobody who is waiting is given a role", no_early_roles)

    // ## Regrouping never takes a limit off what was shared

    leavers_have_says = adults.all_changes(before.adults, (id, was, now) => {
      previous = was else return true
      now?.household == previous.household
        or says.get((previous.household, id))?.reach is some(:everything)
    })

    kept_leavers = tx.keeps_rule("whoever leaves a household keeps a say there", leavers_have_says)
    proved require kept_leavers

    only_own_says = says.all_changes(before.says, (key, was, now) => {
      is_kept =
        now is some(say) and (say.reach is :everything or was?.reach is not some(:everything))
      is_kept or before.is_user(key.1, tx.user_id)
    })

    kept_says = tx.keeps_rule("only an adult can give up their say", only_own_says)
    proved require kept_says

    traces_last =
      traces.all_changes(before.traces, (id, _, now) => now is not none or not adults.has(id))
    kept_traces =
      tx.keeps_rule("an adult has traces for as long as they're on the roll", traces_last)
    proved require kept_traces

    left_traces_last = left_traces.all_changes(before.left_traces, (_, _, now) => now is not none)
    kept_left_traces =
      tx.keeps_rule("the traces of someone who has left the roll are kept", left_traces_last)
    proved require kept_left_traces

    origins_last = origins.all_changes(before.origins, (_, _, now) => now is not none)
    kept_origins = tx.keeps_rule("a household's origins are kept", origins_last)
    proved require kept_origins

    successors_are_fixed = successors.all_old_rows(before.successors, _ => false)
    kept_successors = tx.keeps_rule("a fresh start is never forgotten", successors_are_fixed)
    proved require kept_successors

    // ## Being placed in a household doesn't open its details

    only_by_keepers = homes.all_changes(before.homes, (household, _, now) => {
      if now is none {
        not after.is_lived_in(household)
      } else {
        after.is_keeper(tx.user_id, household)
      }
    })

    kept_homes = tx.keeps_rule(
      "only a keeper changes a home's details, until nobody lives there",
      only_by_keepers,
    )
    proved require kept_homes

    keepers_are_let_in = adults.all_changes(before.adults, (_, was, now) => {
      adult = now else return true
      was_keeper = was is some(previous)
        and previous.standing is :keeper
        and (previous.household, previous.account) == (adult.household, adult.account)
      if adult.standing is not :keeper or was_keeper { return true }

      is_first = adult.account == tx.user_id and not before.has_keeper(adult.household)
      is_first or before.is_keeper(tx.user_id, adult.household)
    })

    kept_keepers =
      tx.keeps_rule("only a keeper lets another adult see a home's details", keepers_are_let_in)
    proved require kept_keepers

    requests_have_keepers = adults.all_changes(before.adults, (_, was, now) => {
      is_heard = now?.standing is not some(:asking)
        or (was?.standing, was?.household) == (now?.standing, now?.household)
        or after.has_keeper(now?.household else "")
      previous = was else return is_heard
      is_heard
        and (previous.standing is not :keeper
          or after.has_keeper(previous.household)
          or not after.has_asker(previous.household))
    })

    kept_requests =
      tx.keeps_rule("a request lapses when the last keeper leaves", requests_have_keepers)
    proved require kept_requests

    // ## Nor can its details be found by trying them all

    // These spell the limits out, so that a slip in tries.stet can't change them too.
    earliest = max(before.tries_back_at.get(tx.user_id) else tx.now, tx.now) + 720h
    uses_try = tries_back_at.get(tx.user_id) is some(at) and earliest <= at <= tx.now + 7_200h
    tries_are_limited =
      tries_back_at.all_changes(before.tries_back_at, (id, _, _) => id == tx.user_id and uses_try)
    kept_tries =
      tx.keeps_rule("an account has ten tries, and earns one back in 30 days", tries_are_limited)
    proved require kept_tries

    no_new_number = phones.all_changes(before.phones, (id, _, _) => {
      is_kept_or_cleared(before.phone_of(id), after.phone_of(id))
    })

    no_new_details = homes.all_changes(before.homes, (household, _, _) => {
      (was, now) = (before.home_of(household), after.home_of(household))
      is_kept_or_cleared(was.address, now.address)
        and is_kept_or_cleared(was.phone, now.phone)
        and is_kept_or_cleared(was.children, now.children)
    })

    kept_guesses = tx.keeps_rule(
      "entering a new detail uses a try",
      uses_try or (no_new_number and no_new_details),
    )
    proved require kept_guesses

    // ## Retyping is noticed

    numbers_end_plainly = phones.all_changes(before.phones, (id, _, _) => {
      is_kept_or_cleared(before.phone_of(id), after.phone_of(id))
        or not has_extension(after.phone_of(id))
    })

    numbers_are_in_place = homes.all_changes(before.homes, (household, _, _) => {
      (was, now) = (before.home_of(household), after.home_of(household))
      (is_kept_or_cleared(was.address, now.address) or not holds_number(now.address))
        and (is_kept_or_cleared(was.phone, now.phone) or not has_extension(now.phone))
        and (is_kept_or_cleared(was.children, now.children) or not holds_number(now.children))
    })

    kept_numbers = tx.keeps_rule(
      "a phone number is only entered where it will be recognized",
      numbers_end_plainly and numbers_are_in_place,
    )
    proved require kept_numbers

    // This stops a mutation that forgets `says.record`. It's checked, and not proved.
    homes_are_traced =
      homes.all_changes(before.homes, (household, _, _) => retyping.are_recorded(after, household))
    arrivals_are_traced = adults.all_new_values(
      before.adults,
      it => it.household,
      id => retyping.are_recorded(after, id),
    )
    tx.guard_rule(
      "whoever comes to share a home's details has a trace of them",
      homes_are_traced and arrivals_are_traced,
    )
  }
}

// Whether this change gives an adult who had no account the one that was waiting on their slip.
fn is_vouched_for(before: State, after: State, id: Str) -> Bool {
  before.slips.get(id)?.progress is some(:waiting(account, _))
    and after.slips.get(id)?.progress is some(:vouched)
    and before.adults.get(id)?.account is none
    and after.adults.get(id)?.account == account
}

fn is_kept_or_cleared(was: Str, now: Str) -> Bool { now == was or now.is_blank() }
