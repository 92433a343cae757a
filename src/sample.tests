// A small parish with every kind of household in it, for screenshots and for tests of whole
// screens.
import calls { Edit }
import ../share/choices { Choices }
import ../share/home { Home }
import ./booklet { Cover }
import ./homes
import ./parish { admin, all_to, enrolled, joined, move, ordain, person }

// Afterward, sign in as "ruth" for the volunteer, "thomas" for clergy, or "maja" for a member.
pub fn fill_parish() {
  foreword = "Sunday Eucharist at 8 and 10:30.\nTo change your listing, sign in to the directory."
  cover = Cover { parish: "St Brigid's, Millbrook", foreword }
  _ = admin()
    .send(Server.booklet.set_cover(Edit.of(Cover { parish: "Our parish", foreword: "" }, cover)))

  thomas = joined("Thomas Adeyemi")
  ordain(thomas.id)
  thomas.choose(all_to(:booklet))
  thomas.save_home(Home {
    address: "The Rectory, 2 Church Lane\nMillbrook",
    phone: "(217) 555-0101",
  })

  ruth = joined("Ruth Callahan", role: :volunteer)
  ruth.choose(all_to(:booklet))
  ruth.save_home(Home { address: "48 Orchard Road\nMillbrook", phone: "(217) 555-0148" })
  joined("Peter Callahan", beside: ruth.id).choose(all_to(:booklet))

  maja = joined("Maja Lindqvist")
  chidi = joined("Chidi Okafor", beside: maja.id)
  maja.choose(all_to(:booklet))
  maja.save_phone("(217) 555-0172")
  maja.save_home(Home {
    address: "17 Larch Close\nMillbrook",
    phone: "(217) 555-0117",
    children: "Ada and Nils",
  })

  chidi.choose(Choices { ..all_to(:booklet), address: :members, phone: :clergy })
  chidi.client.send(Server.homes.ask(person(chidi.id).household))

  jose = joined("José Núñez")
  jose.choose(all_to(:booklet))
  jose.save_home(Home { address: "301 Mill Street, Apt 4\nMillbrook", children: "Lucía" })
  joined("Helen Abbot", beside: jose.id).choose(Choices { address: :booklet })

  walter = joined("Walter Whitcombe-Featherstone")
  walter.choose(all_to(:members))
  walter.save_phone("(217) 555-0190")
  move(enrolled("Grace Tan", beside: walter.id))
  _ = joined("Samuel Brandt")
}
