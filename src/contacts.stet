// Whom a slip says to call. A slip is paper, and its adult hasn't joined, so it has only the names
// and numbers that the booklet would.
import server/backend { Staff }
import server/members { Members }
import ../share/names { Name }
import ./access
import ./entries
import ./state { State }

const most_contacts = 3

pub data Contact { name: Text, phone: Text? }

// Someone whom a slip names, unless they can't vouch for that one or three others come first.
pub data Candidate { account: Text, name: Name, is_clergy: Bool, phone: Text? }

// Returns them in the order that a slip has them.
pub fn candidates(db: State, accounts: Members, volunteer: Staff) -> List<Candidate> {
  viewer = access.booklet_viewer(volunteer)
  found = access.roll(db, volunteer).filter_map(enrolled => {
    account = try enrolled.adult.account
    member = try accounts.get(account)
    if member.disabled or member.invited or not access.is_witness(db, account, member.role) {
      return none
    }

    listed = try entries.of_adult(db, viewer, enrolled.id)
    home_phone = entries.of_household(db, viewer, enrolled.adult.household)?.phone
    Candidate {
      account,
      name: listed.name,
      is_clergy: listed.is_clergy,
      phone: if listed.phone is some(own) { own.text } else { home_phone?.text },
    }
  })

  // The number breaks a tie, so that nothing hidden is left to.
  found.sorted_by(it => (not it.is_clergy, it.name.sort_key(), it.phone else ""))
}

// Returns whom to call about this adult's slip.
pub fn for_slip(db: State, candidates: [Candidate], id: Str) -> List<Contact> {
  adult = db.adults.get(id) else panic("a slip goes with its adult")
  slip = db.slips.get(id) else panic("they have just been given a slip")
  var contacts = List<Contact>()
  for candidate in candidates {
    if contacts.size == most_contacts { break }
    if access.objection(db, candidate.account, adult, slip) is none {
      contacts.push(Contact { name: candidate.name.full(), phone: candidate.phone })
    }
  }

  contacts
}
