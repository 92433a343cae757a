// Who is recognized when they come back to the roll, after any mix of invitations and slips.
import server/scenarios
import ../share/choices { Choices }
import ../share/home { Home }
import ./invitations
import ./main { play }
import ./parish {
  Parishioner, admin, all_to, as_member, enrolled, invited, joined, ordain, printed, slip_for,
  take_off_roll,
}

with scenarios

const elm_street = Home { address: "12 Elm Street", phone: "555-0100", children: "Mia" }

// Ann allows only clergy, and lives with Bo, who hasn't joined. Returns a witness, and Bo's id.
fn the_lees() -> (Parishioner, Text) {
  (thomas, ann) = (joined("Thomas Ray"), joined("Ann Lee"))
  ordain(thomas.id)
  ann.choose(Choices {})
  ann.save_home(elm_street)
  (thomas, enrolled("Bo Lee", beside: ann.id))
}

fn invite(id: Str, login: Str) {
  admin().send(Server.invitations.send(id, "{login}@example.com"))
}

// Has them allow the booklet and type Ann's details, and returns their line in it.
fn Parishioner.retypes(self) -> Text {
  @choose(all_to(:booklet))
  @save_home(elm_street)
  line = copy (printed().first() else panic("their name is allowed"))
  @choose(Choices {})
  line
}

test "someone who had a slip and then joined by email is recognized by either" {
  is_back_by_slip = each(true, false)
  play(() => {
    (thomas, bo) = the_lees()
    _ = slip_for(bo)
    take_off_roll(invited(bo, "bo").id)
    back = if is_back_by_slip { as_member(enrolled("Bo Lee"), thomas) } else { joined("Bo Lee") }
    expect back.retypes() == "Bo Lee"
  })
}

test "someone who was invited and then joined by slip is recognized by his last address alone" {
  play(() => {
    (thomas, bo) = the_lees()
    if each(false, true) { invite(bo, "cy") }
    invite(bo, "bo")
    take_off_roll(as_member(bo, thomas).id)
    expect joined("Bo Lee").retypes() == "Bo Lee"
    expect joined("Cy Fox").retypes() == "Cy Fox, 12 Elm Street, 555-0100, Mia"
  })
}
