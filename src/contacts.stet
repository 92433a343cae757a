// Whom a slip says to call. A slip is paper, and its adult hasn't joined, so it has only the names
// and numbers that the booklet would.
import server/backend { Staff }
import server/members { Members }
import ../share/entry { Listed }
import ../share/home { Home }
import ../share/names { Name }
import ./access
import ./access { Viewer }
import ./entries
import ./promise
import ./roles { Role }
import ./state { State }

const most_contacts = 3

pub data Contact { name: Text, phone: Text? }

// Someone whom a slip names, unless they can't vouch for that one or three others come first.
pub data Candidate { account: Text, name: Name, is_clergy: Bool, phone: Text? }

// Returns them in the order that a slip has them.
pub fn candidates(db: State, accounts: Members, volunteer: Staff) -> List<Candidate> {
  claim every it in result { is_candidate(db, accounts, it) }

  viewer = access.booklet_viewer(volunteer)
  found = access.roll(db, volunteer).filter_map(it => as_candidate(db, accounts, viewer, it.id))

  // The number breaks a tie, so that nothing hidden is left to.
  found.sorted_by(it => (not it.is_clergy, it.name.sort_key(), it.phone else ""))
}

fn as_candidate(db: State, accounts: Members, viewer: Viewer, id: Str) -> Candidate? {
  proved require viewer.audience is :booklet
  claim if result is some(it) { is_candidate(db, accounts, it) }

  adult = try db.adults.get(id)
  account = try adult.account
  member = try accounts.get(account)
  if member.disabled or member.invited or not access.is_witness(db, account, member.role) {
    return none
  }

  listed = try entries.of_adult(db, viewer, id)
  home_phone = entries.of_household(db, viewer, adult.household)?.phone
  phone = if listed.phone is some(own) { some(own.text) } else { home_phone?.text }
  prove can_witness(db, accounts, account, adult.is_clergy)
  prove promise.is_named(db, id, adult.household, :booklet)
  prove is_number_for(db, listed, adult.household, phone)
  Candidate { account, name: listed.name, is_clergy: listed.is_clergy, phone }
}

// Returns whom to call about this adult's slip.
pub fn for_slip(db: State, candidates: [Candidate], id: Str) -> List<Contact> {
  claim result.size <= 3
  claim every contact in result {
    any it in candidates { names(contact, it) and is_impartial(db, it.account, id) }
  }

  adult = db.adults.get(id) else panic("a slip goes with its adult")
  slip = db.slips.get(id) else panic("they have just been given a slip")
  var contacts = List<Contact>()
  for candidate in candidates {
    invariant contacts.size <= 3 and every contact in contacts {
      any it in candidates { names(contact, it) and is_impartial(db, it.account, id) }
    }

    if contacts.size == most_contacts { break }
    if access.objection(db, candidate.account, adult, slip) is none {
      contacts.push(Contact { name: candidate.name.full(), phone: candidate.phone })
    }
  }

  contacts
}

// ## What's claimed

// Whether everyone here could vouch for that adult's slip, and is given as the booklet allows.
pub spec fn is_list_for(db: State, accounts: Members, id: Str, contacts: [Contact]) -> Bool {
  contacts.size <= 3 and every contact in contacts {
    any it: Candidate {
      names(contact, it) and is_candidate(db, accounts, it) and is_impartial(db, it.account, id)
    }
  }
}

spec fn names(contact: Contact, candidate: Candidate) -> Bool {
  contact.name == candidate.name.full() and contact.phone == candidate.phone
}

spec fn is_candidate(db: State, accounts: Members, candidate: Candidate) -> Bool {
  opaque

  any id: Text, listed: Listed {
    db.adults.row(id) is some(adult)
      and adult.account == candidate.account
      and can_witness(db, accounts, candidate.account, adult.is_clergy)
      and promise.is_named(db, id, adult.household, :booklet)
      and promise.is_listing_of(db, id, :booklet, listed)
      and candidate.name == listed.name
      and is_number_for(db, listed, adult.household, candidate.phone)
  }
}

spec fn can_witness(db: State, accounts: Members, account: Str, is_clergy: Bool) -> Bool {
  accounts.get(account) is some(member)
    and not member.disabled
    and not member.invited
    and db.check_numbers.row(account) is none
    and (is_clergy or member.role >= Role.volunteer.rank())
}

// Their own number, or else their home phone, or else none, of those that the booklet has.
spec fn is_number_for(db: State, listed: Listed, household: Str, phone: Text?) -> Bool {
  if listed.phone is some(own) { return phone == own.text }
  home = db.home_row(household) else Home {}
  is_allowed = promise.all_allow(db, household, :everything, it => it.phone, :booklet)
  if is_allowed and not home.phone.is_blank() { phone == home.phone } else { phone is none }
}

spec fn is_impartial(db: State, account: Str, id: Str) -> Bool {
  db.adults.row(id) is some(adult)
    and db.slips.row(id) is some(slip)
    and slip.printed_by != account
    and not slip.parted_by.has(account)
    and not db.is_home_of(account, adult.household)
}
