// Printing a slip, by which an adult with no email address can join.
import calls
import settings
import server/backend { After, Staff, Tx }
import server/members
import server/members { Members }
import ./access
import ./codes
import ./contacts
import ./contacts { Candidate, Contact }
import ./logins
import ./returning
import ./says
import ./state { Adult, Slip, State }

const lifetime = 720h

// What one slip says. Nothing here is about its adult's household.
pub data Sheet {
  name: Text,
  key sign_in_name: Text,
  code: Text,
  expires_at: Moment,
  contacts: List<Contact>,
}

// `site` is none if SITE_URL isn't set, and the page then gives its own address.
pub data Printout { parish: Text, site: Text?, sheets: List<Sheet> }

// Reading a setting needs a port, so the transaction is Printing's `save`.
export mutation print(_: Staff, id: Text) -> After<Printing, Printout> {
  After(Printing { id, site: site_url() })
}

// Prints one for each adult who has neither an email address nor a slip in force, by surname.
export mutation print_all(_: Staff) -> After<Printing, Printout> {
  After(Printing { id: none, site: site_url() })
}

fn site_url() -> Text? {
  (settings.url("SITE_URL") catch _ { none }).map(url => Text(Str(url)))
}

data Printing { id: Text?, site: Text? }

Printing is backend.Change {
  fn save(self, volunteer: Staff, edit db: State, edit tx: Tx) -> Printout {
    claim if succeeds {
      every sheet in result.sheets { has_right_contacts(db, tx.members, sheet) }
    }

    tx.mark_response_secret()  // or the codes would be saved with the reply
    ids: List<Text> = if @id is some(id) { [id] } else { lacking_slips(volunteer, db, tx.now) }
    var issued = List<(Text, Text)>()
    for id in ids {
      invariant every adult: Text { is_same_or_issued(old db, db, adult, tx.user_id) }

      invariant says.keeps_all(old db, db) and gives_no_recovery_code(old db, db)

      issued.push((id, issue(volunteer, edit db, edit tx, id)))
    }

    // These come last, since a slip can give its adult back a say that hides someone's number.
    candidates = contacts.candidates(db, tx.members, volunteer)
    sheets = issued.map(((id, code)) => sheet_for(db, candidates, id, code))
    Printout { parish: db.parish, site: @site, sheets }
  }
}

fn sheet_for(db: State, candidates: [Candidate], id: Str, code: Str) -> Sheet {
  slip = db.slips.get(id) else panic("they have just been given a slip")
  Sheet {
    name: slip.name.full(),
    sign_in_name: slip.sign_in_name,
    code,
    expires_at: slip.expires_at,
    contacts: contacts.for_slip(db, candidates, id),
  }
}

spec fn has_right_contacts(db: State, accounts: Members, sheet: Sheet) -> Bool {
  any id: Text {
    db.slips.row(id)?.sign_in_name == sheet.sign_in_name
      and contacts.is_list_for(db, accounts, id, sheet.contacts)
  }
}

fn lacking_slips(volunteer: Staff, db: State, now: Moment) -> List<Text> {
  access.roll(db, volunteer)
    .filter(it => it.adult.account is none and db.slips.get(it.id)?.is_in_force(now) != true)
    .sorted_by(it => it.adult.name.sort_key())
    .map(it => it.id)
}

// Returns the new slip's code.
fn issue(volunteer: Staff, edit db: State, edit tx: Tx, id: Str) -> Text {
  claim if succeeds {
    says.keeps_all(old db, db) and gives_no_recovery_code(old db, db)
  }

  claim if succeeds {
    every adult: Text { is_same_or_issued(old db, db, adult, tx.user_id) }
  }

  name = access.on_roll(db, volunteer, id).name
  sign_in_name = codes.new_sign_in_name(
    name,
    it => db.slips.find(index => index.sign_in_name, it) is not none,
  ) else fail calls.invalid("Too many people are called {name.full()}.")
  logins.withdraw(volunteer, edit db, edit tx, id)
  (code, expires_at) = (codes.new_code(), tx.now + lifetime)
  db.slips.put(id, Slip {
    name,
    sign_in_name,
    printed_by: tx.user_id,
    expires_at,
    progress: :unused(codes.hash(code)),
  })

  returning.restore(edit db, tx.now, id, :slip(name))
  code
}

// Whether an adult is as they were, or else hadn't joined, and now has a new slip and no account.
spec fn is_same_or_issued(before: State, after: State, id: Str, printer: Str) -> Bool {
  (after.adults.row(id) == before.adults.row(id) and after.slips.row(id) == before.slips.row(id))
    or (before.adults.row(id) is some(adult)
      and adult.standing is :placed
      and before.consents.row(id) is none
      and before.slips.row(id)?.progress is not some(:vouched)
      and after.adults.row(id) == Adult { ..adult, account: none }
      and after.slips.row(id) is some(slip)
      and slip.progress is :unused(_)
      and slip.printed_by == printer)
}

spec fn gives_no_recovery_code(before: State, after: State) -> Bool {
  every account: Text {
    after.recovery_codes.row(account) is none or before.recovery_codes.row(account) is not none
  }
}
