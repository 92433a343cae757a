import calls { Edit, Seen }
import test_tabs { BrowserTab, css }
import server/scenarios
import ../share/choices { Audience, Choices }
import ../share/home { Home }
import ./accounts
import ./invitations
import ./listing { Personal }
import ./main { play }
import ./parish {
  Parishioner, account_id, admin, all_to, enrolled, joined, move, name_from, ordain, person,
  slip_for, take_off_roll, use_slip,
}
import ./roles { Role }
import ./roll
import ./slips { Sheet }
import ./witnesses

with scenarios

// Ruth and Vera are volunteers, and Thomas is clergy. Ann and Cy have no email address.
data Cast { ruth: Parishioner, vera: Parishioner, thomas: Parishioner, ann: Text, cy: Text }

const thomas = "Thomas Tay 555-0102"
const vera = "Vera Abbot 555-0103"

fn cast() -> Cast {
  the = Cast {
    ruth: listed("Ruth Ray", :volunteer),
    vera: listed("Vera Abbot", :volunteer),
    thomas: listed("Thomas Tay", :member),
    ann: enrolled("Ann Lee"),
    cy: enrolled("Cy Fox"),
  }

  ordain(the.thomas.id)
  the.thomas.save_home(Home { phone: "555-0101" })
  the.thomas.save_phone("555-0102")
  the.vera.save_home(Home { phone: "555-0103" })
  the
}

// Has someone join, and allow everything into the booklet.
fn listed(full_name: Str, role: Role, beside: Str? = none) -> Parishioner {
  adult = joined(full_name, beside, role)
  adult.choose(all_to(:booklet))
  adult
}

fn rename(adult: Parishioner, full_name: Str) {
  before = adult.client.send(Server.listing.mine()).personal
  after = Personal { ..before, name: name_from(full_name) }
  _ = adult.client.send(Server.listing.save(Edit.of(before, after)))
}

fn print(printer: Parishioner, id: Str) -> Sheet {
  copy printer.client.send(Server.slips.print(id)).sheets[0]
}

fn named(sheet: Sheet) -> List<Text> {
  sheet.contacts.map(it => if it.phone is some(phone) { "{it.name} {phone}" } else { it.name })
}

fn print_all(printer: Parishioner) -> List<(Text, List<Text>)> {
  printer.client.send(Server.slips.print_all()).sheets.map(it => (it.name, named(it)))
}

// ## Who is named

test "a slip names clergy and then volunteers, with one number each, but not its printer" {
  play(() => {
    the = cast()
    _ = listed("Al Able", :member)
    expect named(print(the.ruth, the.ann)) == [thomas, vera]
    expect named(print(the.vera, the.ann)) == [thomas, "Ruth Ray"]
  })
}

test "each slip in a batch has its own list of up to three, with no housemate in it" {
  has_zoe = each(false, true)
  play(() => {
    the = cast()
    listed("Bo Lee", :volunteer, beside: the.ann).save_phone("555-0104")
    if has_zoe { ordain(listed("Zoe Young", :volunteer).id) }
    expect print_all(the.ruth)
      == if has_zoe {
        [("Cy Fox", [thomas, "Zoe Young", vera]), ("Ann Lee", [thomas, "Zoe Young", vera])]
      } else {
        [("Cy Fox", [thomas, vera, "Bo Lee 555-0104"]), ("Ann Lee", [thomas, vera])]
      }
  })
}

test "an admin on the roll counts as a volunteer, by surname and then given name" {
  play(() => {
    the = cast()
    _ = (listed("Zed Aaron", :volunteer), listed("Émile abbot", :admin))
    expect named(print(the.ruth, the.ann)) == [thomas, "Zed Aaron", "Émile abbot"]
  })
}

test "nobody is named who is disabled, only invited or waiting, and the slip works all the same" {
  play(() => {
    the = cast()
    admin().send(Server.accounts.set_disabled(account_id(admin(), "vera"), true))
    di = enrolled("Di Orr")
    admin().send(Server.invitations.send(di, "di@example.com"))
    _ = use_slip(slip_for(the.cy))
    for id in [di, the.cy] { ordain(id) }
    expect named(print(the.ruth, the.ann)) == [thomas]

    the.ruth.client.send(Server.roll.set_clergy(Seen.of(person(the.thomas.id)), false))
    slip = print(the.ruth, the.ann)
    expect slip.contacts.is_empty()
    _ = use_slip(slip)
  })
}

test "each of those who are named can vouch, and so can the admin, who isn't" {
  witness = each(0..3)
  play(() => {
    the = cast()
    slip = print(the.ruth, the.ann)
    expect named(slip) == [thomas, vera]
    holder = use_slip(slip)
    client = [the.thomas.client, the.vera.client, admin()][witness]
    expect client.send(Server.witnesses.vouch(holder.account, holder.number)) is :joined
  })
}

// ## A slip has only what the booklet would

test "a name that isn't in the booklet is left out, whoever prints, and the next takes its place" {
  audience = each(Audience.clergy, Audience.members)
  play(() => {
    the = cast()
    ordain(the.ruth.id)
    the.thomas.choose(Choices { ..all_to(:booklet), name: audience })
    _ = joined("Al Able", role: :volunteer)  // who hasn't chosen
    _ = (listed("Bo Kim", :volunteer), listed("Zoe Young", :volunteer))
    expect named(print(the.ruth, the.ann)) == [vera, "Bo Kim", "Zoe Young"]
  })
}

test "a number that its owner or a housemate keeps out of the booklet isn't given" {
  audience = each(Audience.clergy, Audience.members)
  play(() => {
    the = cast()
    the.thomas.choose(Choices { ..all_to(:booklet), phone: audience })
    husband = joined("Hal Abbot", beside: the.vera.id)
    husband.choose(Choices { ..all_to(:booklet), phone: audience })
    expect named(print(the.ruth, the.ann)) == ["Thomas Tay", "Vera Abbot"]

    // He keeps his say when he moves out, even if she gives the number as her own.
    move(husband.id)
    the.vera.save_phone("555-0103")
    expect named(print(the.ruth, the.ann)) == ["Thomas Tay", "Vera Abbot"]
  })
}

test "the home phone stands in for an own number that's held back" {
  play(() => {
    the = cast()
    _ = enrolled("Hal Abbot", beside: the.vera.id)
    move(the.vera.id)
    the.vera.save_home(Home { phone: "555-0199" })
    the.vera.save_phone("555-0103")
    expect named(print(the.ruth, the.ann)) == [thomas, "Vera Abbot 555-0199"]
  })
}

test "housemates with the same name keep their own numbers and choices" {
  play(() => {
    the = cast()
    son = listed("Tom Tay", :member, beside: the.thomas.id)
    rename(son, "Thomas Tay")
    son.save_phone("555-0100")
    ordain(son.id)
    expect named(print(the.ruth, the.ann)) == ["Thomas Tay 555-0100", thomas, vera]
    the.thomas.choose(Choices { ..all_to(:booklet), name: :members })
    expect named(print(the.ruth, the.ann)) == ["Thomas Tay 555-0100", vera]
  })
}

test "a number that a later slip in the batch takes out of the booklet is on none of them" {
  play(() => {
    the = cast()
    bo = listed("Bo Zane", :member, beside: the.vera.id)
    hal = enrolled("Hal Zane", beside: bo.id)
    _ = slip_for(hal)
    take_off_roll(hal)
    move(the.vera.id)
    the.vera.save_home(Home { phone: "555-0103" })
    expect named(print(the.ruth, the.ann)) == [thomas, vera]

    // Hal gets his say back with his slip, and hasn't chosen.
    _ = enrolled("Hal Zane", beside: bo.id)
    expect print_all(the.ruth)
      == [("Cy Fox", [thomas, "Vera Abbot"]), ("Hal Zane", [thomas, "Vera Abbot"])]
  })
}

// ## Through the page

fn print_by_page(printer: Parishioner, name: Str) -> BrowserTab {
  tab = printer.client.open_tab("/roll")
  tab.click("Change {name}")
  tab.click("Print a slip")
  tab.click("Make the slip")
  tab
}

test "a slip says whom to call under its steps, and the check number's page doesn't"
    with test_tabs {
  play(() => {
    tab = print_by_page(cast().vera, "Ann Lee")
    expect tab.texts(css(".slip ol + .contacts h3")) == ["Whom to call"]
    expect tab.texts(css(".contacts li > *")) == ["Thomas Tay", "555-0102", "Ruth Ray"]
    expect not tab.screen().contains("parish office")

    [_, code, sign_in_name, _] = tab.texts(css(".slip dd")) else panic("it has four facts")
    holder = use_slip(Sheet {
      name: "Ann Lee",
      sign_in_name,
      code,
      expires_at: Moment.epoch(),
      contacts: [],
    })

    hers = holder.client.open_tab("/", browser: "library")
    expect hers.is_visible(holder.number)
    for text in ["Thomas", "Ruth", "Vera", "555-"] { expect not hers.screen().contains(text) }
  })
}

test "with nobody to name, a slip says to ask at the parish office" with test_tabs {
  play(() => {
    _ = enrolled("Ann Lee")
    expect print_by_page(listed("Ruth Ray", :volunteer), "Ann Lee").texts(css(".contacts > *"))
      == ["Whom to call", "Ask at the parish office who can vouch for you."]
  })
}

// test/slip_pages.mjs counts the pages.
test "the longest names are given in full" with test_tabs {
  play(() => {
    (the, bo) = (cast(), listed("Bo Kim", :volunteer))
    names = ["T", "V", "W", "A"].map(it => "{it.repeat(60)} {it.repeat(60)}")
    for i, witness in [the.thomas, the.vera, bo] { rename(witness, names[i]) }
    _ = enrolled(names[3])
    expect print_by_page(the.ruth, names[3]).texts(css(".contacts span")) == names[..3]
  })
}
