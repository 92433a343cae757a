import calls { Seen }
import test_tabs { css }
import server/scenarios
import ../share/choices { Choices }
import ../share/home
import ../share/home { Home }
import ./directory
import ./homes
import ./lees {
  ash_way, bo_apart_from, bo_beside, elm_street, her_name, in_full, mia_in_two_homes,
  the_lees_without_details, without_mia,
}
import ./listing
import ./main { play }
import ./parish {
  admin, all_to, enrolled, joined, move, ordain, person, printed, start_afresh, take_off_roll,
}
import ./roll

with scenarios

// ## An adult's own number

test "an adult's own number follows their own choice" {
  play(() => {
    (ann, bo) = the_lees_without_details(her_name)
    ann.save_phone("555-0111")
    bo.save_phone("555-0122")
    expect bo.reads() == ["Ann Lee, Bo Lee 555-0122"]
  })
}

test "the home phone can't be passed off as one's own, even once it's been cleared" {
  play(() => {
    (_, bo) = the_lees_without_details(her_name)
    bo.save_home(Home { phone: "555-0100" })
    if each(false, true) { bo.save_home(Home {}) }
    bo.save_phone("(217) 555 0100")
    expect bo.reads() == ["Ann Lee, Bo Lee"]
  })
}

test "a number that two adults both gave stays shared, whatever the volunteer does" {
  play(() => {
    (ann, bo) = the_lees_without_details(her_name)
    for adult in [ann, bo] { adult.save_phone("555-0100") }
    match each(0..3) {
      0 => move(ann.id)
      1 => move(bo.id)
      else => take_off_roll(ann.id)
    }

    expect not bo.reads().join("; ").contains("555")
  })
}

test "someone who comes to a household later shares its phone too" {
  play(() => {
    (ann, _) = the_lees_without_details(her_name)
    ann.save_home(Home { phone: "555-0100" })
    is_new_to_roll = each(false, true)
    cy = joined("Cy Lee", beside: if is_new_to_roll { some(ann.id[..]) } else { none })
    if not is_new_to_roll { move(cy.id, beside: ann.id) }

    move(cy.id)
    cy.choose(all_to(:booklet))
    cy.save_phone("555-0100")
    expect cy.reads() == ["Ann Lee, Bo Lee", "Cy Lee"]
  })
}

test "a home phone can't be passed off as one's own number after a move and a fresh start" {
  play(() => {
    bo = bo_beside(enrolled("Ann Lee"))
    move(bo.id)
    start_afresh(bo.id)
    bo.save_phone("555-0100")
    expect printed() == ["Bo Lee"]
  })
}

// ## An address that's respelled

test "another post office box isn't held back as if it were the one that was shared" {
  play(() => {
    (_, bo) = the_lees_without_details(her_name)
    bo.save_home(Home { address: "12 Elm St", phone: "555-0100" })
    bo.save_home(Home { address: "PO Box 12", phone: "555-0100" })
    move(bo.id)
    bo.save_home(Home { address: "PO Box 97" })
    expect printed() == ["Bo Lee, PO Box 97"]

    bo.save_home(Home { address: "P.O. Box 12" })
    expect bo.reads() == ["Ann Lee", "Bo Lee"] and printed() == ["Bo Lee"]
  })
}

test "a shared address is recognized when its parts are typed in another order" {
  play(() => {
    bo = joined("Bo Lee", beside: enrolled("Ann Lee"))
    bo.choose(all_to(:booklet))
    bo.save_home(Home { address: "Apt 2, 12 Elm St" })
    move(bo.id)
    bo.save_home(Home { address: "12 Elm St, Apt 2" })
    expect printed() == ["Bo Lee"]
  })
}

// They share one address, and he types another after he's moved. Returns what the booklet has, and
// how many says she's told of.
fn after_retyping(shared: home.Address, retyped: home.Address) -> (List<Text>, Int) {
  (ann, bo) = the_lees_without_details(her_name)
  bo.save_home(Home { address: shared })
  move(bo.id)
  bo.save_home(Home { address: retyped })
  (printed(), ann.client.send(Server.homes.mine()).former.size)
}

test "a shared address is held back however it's respelled, and its sharer is told" {
  (shared, retyped) = each(
    ("12 Elm Street, Apt B-4", "Apt B-4, 12 Elm Street"),
    ("PO Box 44\n12 Elm Street", "12 Elm Street"),
    ("12 Elm Street\nPO Box 44", "PO Box 44"),
    ("12 Elm Street", "Apt No. 4, 12 Elm Street"),
    ("12 Elm Street", "4/12 Elm Street"),
    ("12 Elm Street", "Flat 2, 3 Rose Court, 12 Elm Street"),
    ("Rose Cottage, Mill Lane", "ROSE COTTAGE, Millbrook"),
    ("12345 Elm Street", "Flat 2, 12345 Elm Street"),
    ("12 Elm Street, P.O. Box 7", "Rose Cottage, POB 7"),
    ("12 Elm Street", "9 Elm, 10 Elm, 12 Elm"),
  )

  play(() => { expect after_retyping(shared, retyped) == (["Bo Lee"], 1) })
}

test "an address that's only like a shared one, or has it as a fourth house, brings no say" {
  (shared, retyped) = each(
    ("12 Elm Street\nMillbrook, IL 62704", "14 Elm Street\nMillbrook, IL 62704"),
    ("12 Elm Street, Apt 4\nMillbrook", "9 Ash Way, Apt 4\nMillbrook"),
    ("PO Box 44\n12 Elm Street", "PO Box 45\n9 Ash Way"),
    ("Lindenweg 3, 10115 Berlin", "Parkallee 8, 10115 Berlin"),
    ("12 Elm Street", "9 Elm, 10 Elm, 11 Elm, 12 Elm"),
    ("12 Box Lane", "PO Box 12"),
    ("12 Elm Street", "120 Elm Street"),
  )

  play(() => {
    expect after_retyping(shared, retyped) == (["Bo Lee, {retyped}"], 0)
  })
}

// ## Details that are typed into another household

test "an address that's typed into a new household brings its sharers' says with it" {
  play(() => {
    (ann, bo) = the_lees_without_details(her_name)
    bo.save_home(Home { address: "12 Elm St" })
    move(bo.id)
    bo.save_home(Home { address: "12 Elm Street" })
    expect bo.reads() == ["Ann Lee", "Bo Lee"]

    // Once she gives that up, saving the form again doesn't bring it back.
    ann.client.send(Server.homes.give_up_say(person(bo.id).household, :everything))
    bo.save_home(Home { address: "12 Elm Street", children: "Mia" })
    expect bo.reads() == ["Ann Lee", "Bo Lee, 12 Elm Street, Mia"]
  })
}

test "someone who has left has no say over a new address, and can't test a guess at it" {
  play(() => {
    (ann, bo) = the_lees_without_details(her_name)
    bo.save_home(Home { address: "12 Elm St" })
    move(bo.id)
    ann.save_home(Home { address: "9 Quiet Lane" })
    bo.save_home(Home { address: each("3 Oak Rd", "9 Quiet Lane") })
    expect bo.reads()[1].starts_with("Bo Lee, ")
  })
}

test "a fresh start ends the say of someone who was placed by mistake and has never chosen" {
  play(() => {
    bo = joined("Bo Lee")
    bo.choose(all_to(:members))
    bo.save_home(Home { address: "12 Elm St" })
    move(enrolled("Cy Moss", beside: bo.id))
    expect bo.reads() == ["Bo Lee"]

    start_afresh(bo.id)
    bo.save_home(Home { address: "12 Elm St" })
    expect bo.reads() == ["Bo Lee, 12 Elm St"]
  })
}

test "moving a parent out and starting afresh doesn't free the children's names" {
  play(() => {
    (ann, bo) = the_lees_without_details(her_name)
    bo.save_home(Home { children: "Mia and Theo" })
    move(ann.id)
    start_afresh(bo.id)
    bo.save_home(Home { children: "Ada and Nils" })
    expect printed() == ["Bo Lee, Ada and Nils"]

    bo.save_home(Home { children: "Ada, Theo" })
    expect printed() == ["Bo Lee"]
    ann.client.send(Server.homes.give_up_say(person(bo.id).household, :everything))
    expect printed() == ["Bo Lee, Ada, Theo"]
  })
}

// ## A housemate who hasn't chosen

test "retyped details stay with clergy while someone who hasn't chosen lives in the old home" {
  play(() => {
    bo = bo_apart_from(enrolled("Ann Lee"))
    expect bo.reads() == ["Bo Lee"] and printed() == ["Bo Lee"]

    tom = joined("Tom Ray")
    ordain(tom.id)
    expect tom.reads() == ["Ann Lee, 12 Elm Street, 555-0100, Mia", in_full, "Tom Ray"]
    for lee in tom.client.send(Server.directory.list())[..2] {
      expect lee.address?.is_confidential == true and lee.phone?.is_confidential == true
    }
  })
}

test "starting the new household afresh and retyping doesn't end the say of whoever stayed" {
  play(() => {
    bo = bo_apart_from(enrolled("Ann Lee"))
    start_afresh(bo.id)
    bo.save_home(Home { address: "12 elm st", phone: "(217) 555-0100" })
    expect bo.reads() == ["Bo Lee"] and printed() == ["Bo Lee"]
  })
}

test "a say that came before its owner had chosen follows her choices, and can be given up" {
  play(() => {
    ann = joined("Ann Lee")
    bo = bo_apart_from(ann.id)
    ann.choose(Choices { address: :booklet, phone: :members, children: :members })
    expect bo.reads() == [in_full] and printed() == ["Bo Lee, 12 Elm Street"]

    ann.client.send(Server.homes.give_up_say(person(bo.id).household, :everything))
    expect printed() == [in_full]
  })
}

test "a former housemate has no say over details that she never shared" {
  play(() => {
    bo = bo_beside(enrolled("Ann Lee"))
    move(bo.id)
    bo.save_home(Home { address: "9 Ash Way", phone: "555-0999" })
    expect printed() == ["Bo Lee, 9 Ash Way, 555-0999"]
  })
}

test "a fresh start of the new household ends the say of someone who is off the roll" {
  play(() => {
    ann = enrolled("Ann Lee")
    bo = bo_apart_from(ann)
    take_off_roll(ann)
    expect bo.reads() == ["Bo Lee"] and printed() == ["Bo Lee"]

    start_afresh(bo.id)
    bo.save_home(elm_street)
    expect printed() == [in_full]
  })
}

test "a fresh start ends the say of someone who was moved out and has never chosen" {
  play(() => {
    ann = enrolled("Ann Lee")
    bo = bo_beside(ann)
    move(ann)
    expect bo.reads() == ["Bo Lee"] and printed() == ["Bo Lee"]

    start_afresh(bo.id)
    bo.save_home(elm_street)
    expect printed() == [in_full]
  })
}

test "a fresh start ends a leaver's unchosen say, even if her new home has the same details" {
  play(() => {
    ann = joined("Ann Lee")
    bo = bo_beside(ann.id)
    move(ann.id)
    ann.save_home(elm_street)
    start_afresh(bo.id)
    bo.save_home(elm_street)
    expect printed() == [in_full]
  })
}

test "starting someone's own household afresh doesn't count as moving her out" {
  play(() => {
    ann = enrolled("Ann Lee")
    bo = bo_beside(ann)
    original = person(ann).household
    if each(false, true) { start_afresh(ann) }
    move(bo.id)
    start_afresh(ann)

    // Nor is she lost by a fresh start of the empty household that she used to be listed in.
    admin().send(Server.roll.start_afresh(Seen.of(roll.Members { household: original, ids: [] })))
    bo.save_home(elm_street)
    expect printed() == ["Bo Lee"]
  })
}

test "a fresh start doesn't end a say once the housemate who brought the details has gone" {
  play(() => {
    bo = bo_apart_from(enrolled("Ann Lee"))
    di = joined("Di Orr", beside: bo.id)
    di.choose(all_to(:booklet))
    move(bo.id)
    start_afresh(di.id)
    di.save_home(elm_street)
    expect printed() == ["Bo Lee", "Di Orr"]
  })
}

test "a fresh start frees a new address that was typed over a shared one" {
  play(() => {
    bo = bo_apart_from(enrolled("Ann Lee"))
    bo.save_home(Home { address: "9 Ash Way" })
    expect printed() == ["Bo Lee"]

    start_afresh(bo.id)
    bo.save_home(Home { address: "9 Ash Way" })
    expect printed() == ["Bo Lee, 9 Ash Way"]
  })
}

test "a say is given even in a household that had the details before they were shared" {
  play(() => {
    (ann, di) = (enrolled("Ann Lee"), joined("Di Orr"))
    di.choose(Choices { ..all_to(:booklet), name: :clergy })
    bo = bo_beside(di.id)
    is_retyped = each(false, true)
    if is_retyped { bo.save_home(Home {}) }
    move(bo.id, beside: ann)
    bo.save_home(elm_street)
    move(bo.id, beside: di.id)
    if is_retyped { bo.save_home(elm_street) }
    expect printed() == ["Bo Lee"]
  })
}

test "someone who has chosen gets a say, even if she's moved out just before her details go" {
  play(() => {
    (ann, di) = (joined("Ann Lee"), joined("Di Orr"))
    ann.choose(Choices {})
    di.choose(Choices { ..all_to(:booklet), name: :clergy })
    bo = bo_beside(di.id)
    move(bo.id, beside: ann.id)
    bo.save_home(elm_street)
    move(ann.id)
    move(bo.id, beside: di.id)
    expect printed() == ["Bo Lee"]
  })
}

test "retyping gives a say to whoever lives there then, but not back to someone who has left" {
  play(() => {
    (ann, bo) = the_lees_without_details(her_name)
    bo.save_home(elm_street)
    cy = joined("Cy Lee", beside: ann.id)
    cy.choose(Choices { ..all_to(:booklet), name: :clergy })
    for adult in [ann, bo] { move(adult.id) }
    bo.save_home(elm_street)
    ann.client.send(Server.homes.give_up_say(person(bo.id).household, :everything))
    for details in [Home {}, elm_street] { bo.save_home(details) }
    expect printed() == [in_full]

    _ = enrolled("Gran Lee", beside: cy.id)
    expect printed() == [in_full]
    for details in [Home {}, elm_street] { bo.save_home(details) }
    expect printed() == ["Bo Lee"]
  })
}

test "the listing of whoever retyped the details says that they are held back" with test_tabs {
  play(() => {
    tab = bo_apart_from(enrolled("Ann Lee")).client.open_tab("/listing")
    expect tab.texts(css(".preview :is(.name, .address, .phone)")) == ["Bo Lee", "Bo Lee"]
    expect tab.is_visible(
      "For now the home phone is for clergy only, until everyone who shares it allows more."
    )
  })
}

// ## A say that comes only from a child's name

test "listing his daughter doesn't hide a father's new address or phone" {
  play(() => {
    (ann, bo) = mia_in_two_homes()
    expect printed() == [without_mia]
    limits = bo.client.send(Server.listing.mine()).limits
    expect limits == listing.Limits { address: :booklet, phone: :booklet, children: :clergy }

    ann.choose(Choices { children: :booklet })
    expect printed() == ["{without_mia}, Mia"]
  })
}

test "listing his daughter doesn't hide a father's new number when he gives it as his own" {
  play(() => {
    (_, bo) = mia_in_two_homes()
    bo.save_phone(ash_way.phone)
    expect printed() == ["Bo Lee 555-0999, 9 Ash Way, 555-0999"]
  })
}

test "a say over children's names follows just those, until a shared number is typed too" {
  play(() => {
    (_, bo) = mia_in_two_homes()
    start_afresh(bo.id)
    bo.save_home(ash_way)
    expect printed() == [without_mia]

    bo.save_home(Home { ..ash_way, phone: "555-0100" })
    expect bo.reads() == ["Bo Lee"] and printed() == ["Bo Lee"]

    // Typing the child's name anew doesn't narrow it again.
    for children in ["", "Mia"] { bo.save_home(Home { ..ash_way, children }) }
    expect printed() == ["Bo Lee"]
  })
}

test "two says of different reach each limit only what they cover" {
  play(() => {
    (_, bo) = the_lees_without_details(Choices { ..all_to(:booklet), children: :members })
    bo.save_home(Home { address: elm_street.address })
    cy = joined("Cy Fox")
    cy.choose(Choices {})
    cy.save_home(Home { children: "Mia" })
    move(bo.id, beside: cy.id)
    move(bo.id)
    bo.save_home(Home { ..elm_street, phone: "" })
    only_addresses: List<Text> = ["Ann Lee, 12 Elm Street", "Bo Lee, 12 Elm Street"]
    expect bo.reads() == only_addresses and printed() == only_addresses

    cy.client.send(Server.homes.give_up_say(person(bo.id).household, :children))
    expect bo.reads() == ["Ann Lee, 12 Elm Street", "Bo Lee, 12 Elm Street, Mia"]
    expect printed() == only_addresses
  })
}
