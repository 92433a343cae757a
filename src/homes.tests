import calls { Seen }
import tasks
import test_tabs { css }
import server/scenarios { becomes_true }
import ../share/choices { Choices }
import ./account
import ./lees { elm_street, her_name_and_phone, in_full, the_lees }
import ./listing
import ./main { play }
import ./parish {
  admin, enrolled, joined, joined_by_slip, move, ordain, person, start_afresh, take_off_roll,
}
import ./roll
import ./witnesses

with scenarios

test "members see what both allow, and clergy see the rest" {
  play(() => {
    (_, cy) = (the_lees(her_name_and_phone), joined("Cy Moss"))
    expect cy.reads() == ["Ann Lee, Bo Lee, 555-0100"]
    ordain(cy.id)
    expect cy.reads() == ["Ann Lee, Bo Lee, 12 Elm Street, 555-0100, Mia", "Cy Moss"]
  })
}

test "an adult who hasn't answered holds back all that their household shares" {
  play(() => {
    (_, bo) = the_lees(her_name_and_phone)
    _ = enrolled("Gran Lee", beside: bo.id)
    expect bo.reads() == ["Ann Lee, Bo Lee"]
  })
}

test "taking an adult off the roll shows nothing more, and a fresh start needs the details again" {
  play(() => {
    (ann, bo) = the_lees(her_name_and_phone)
    take_off_roll(ann.id)
    expect bo.reads() == ["Bo Lee, 555-0100"]

    start_afresh(bo.id)
    expect bo.reads() == ["Bo Lee"]
    bo.save_home(elm_street)
    expect bo.reads() == [in_full]
  })
}

test "someone who is placed in a household can't see or edit its details until they're let in" {
  play(() => {
    (ann, bo) = the_lees(her_name_and_phone)
    household = person(ann.id).household
    expect ann.client.send(Server.homes.mine()).details is none
    expect ann.client.send(Server.homes.save(household, Edit.of(Home {}, elm_street))) fails e
      and e.kind is :forbidden
    expect bo.client.send(Server.homes.answer(ann.id, true)) fails e and e.kind is :not_found

    ann.client.send(Server.homes.ask(household))
    expect ann.client.send(Server.homes.answer(ann.id, true)) fails e and e.kind is :not_found
    bo.client.send(Server.homes.answer(ann.id, false))
    expect ann.client.send(Server.homes.mine()).details is none

    ann.client.send(Server.homes.ask(household))
    bo.client.send(Server.homes.answer(ann.id, true))
    expect ann.client.send(Server.homes.mine()).details == elm_street
  })
}

test "moving the keeper out doesn't show the details to whoever is left, or to the keeper later" {
  play(() => {
    (ann, bo) = the_lees(her_name_and_phone)
    move(bo.id)
    expect ann.client.send(Server.homes.mine()).details == Home {}
    ann.save_home(Home { address: "3 Oak Rd" })
    move(bo.id, beside: ann.id)
    expect bo.client.send(Server.homes.mine()).details is none
  })
}

test "a request lapses when the last keeper leaves, even one that arrives late" {
  (is_moved, is_late) = (each(true, false), each(true, false))
  play(() => {
    (ann, bo) = the_lees(her_name_and_phone)
    asking = Server.homes.ask(person(ann.id).household)
    if not is_late { ann.client.send(asking) }
    if is_moved { move(bo.id) } else { take_off_roll(bo.id) }
    if is_late { ann.client.send(asking) }
    cy = joined("Cy Fox", beside: ann.id)
    cy.save_home(Home { address: "3 Oak Rd" })
    expect cy.client.send(Server.homes.mine()).askers.is_empty()

    ann.client.send(asking)
    expect cy.client.send(Server.homes.mine()).askers.map(it => it.email) == ["ann@example.com"]
  })
}

test "a request by someone who joined by slip lapses with the last keeper" {
  play(() => {
    the = witnesses.cast()
    ann = joined_by_slip(the.ann, the.thomas)
    asking = Server.homes.ask(person(the.ann).household)
    ann.client.send(asking)
    move(the.bo.id)
    cy = joined("Cy Fox", beside: the.ann)
    cy.save_home(Home { address: "3 Oak Rd" })
    sent = cy.client.post_call(Server.homes.mine()).body
      + cy.client.post_call(Server.listing.mine()).body
    expect not sent.contains("Ann") and not sent.contains(ann.sign_in_name)
    expect not cy.client.send(Server.account.me()).is_asked

    ann.client.send(asking)
    expect cy.client.send(Server.homes.mine()).askers.map(it => (it.name, it.email))
      == [("Ann Lee", ann.sign_in_name)]
  })
}

test "a request stands while any keeper is left" {
  play(() => {
    (ann, bo) = the_lees(her_name_and_phone)
    cy = joined("Cy Fox", beside: ann.id)
    for adult in [ann, cy] {
      adult.client.send(Server.homes.ask(person(ann.id).household))
    }

    bo.client.send(Server.homes.answer(cy.id, true))
    move(bo.id)
    expect cy.client.send(Server.homes.mine()).askers.map(it => it.name) == ["Ann Lee"]
  })
}

test "a form that was opened before a move isn't saved to either household" {
  play(() => {
    (ann, bo) = (joined("Ann Lee"), joined("Bo Kim"))
    late = Server.homes.save(person(ann.id).household, Edit.of(Home {}, elm_street))
    move(ann.id, beside: bo.id)
    expect ann.client.send(late) fails e and e.message.contains("moved to another household")
  })
}

test "of two adults who enter the first details at once, one becomes the keeper" {
  play(() => {
    simulate(only: [], () => {
      ann = joined("Ann Lee")
      couple = [copy ann.client, joined("Bo Lee", beside: ann.id).client]
      saving = Server.homes.save(person(ann.id).household, Edit.of(Home {}, elm_street))
      replies = tasks.map_index(2, i => couple[i].post_call(saving))
      expect replies.map(it => it.status()).sorted() == [200, 403]
    })
  })
}

test "a move never shows the address, even if the server crashes or its disk fails partway" {
  play(() => {
    (ann, bo) = the_lees(her_name_and_phone)
    same_call = admin().with_header("idempotency-key", "one-move")
    moving = Server.roll.move(Seen.of(person(ann.id)), none)
    _ = simulate(() => same_call.post_call(moving))
    expect not bo.reads().join("; ").contains("Elm")
    same_call.send(moving)
    expect bo.reads() == ["Ann Lee", "Bo Lee, 555-0100"]
  })
}

// ## Through the page

test "one adult enters the details, and lets the other in" with test_tabs {
  play(() => {
    bo = joined("Bo Lee")
    ann = joined("Ann Lee", beside: bo.id)
    for adult in [ann, bo] { adult.choose(Choices { name: :members, address: :members }) }
    his = bo.client.open_tab("/listing")
    his.type("Address", "12 Elm St")
    his.type("Home phone", "555-0100")
    his.click("Save household details")
    expect his.texts(css("#for-members .address")) == ["12 Elm St"]

    hers = ann.client.open_tab("/listing")
    expect not hers.screen().contains("555-0100")
    his.visit("/")
    hers.click("Ask to see and edit them")
    expect becomes_true(15s, () => his.is_visible("Answer them"))
    his.click("Answer them")
    his.click("Let Ann Lee in")
    expect becomes_true(15s, () => hers.is_visible("Save household details"))
    expect hers.value("Home phone") == "555-0100"
  })
}

test "a stranger who takes a wife's name is known by his email address, and learns nothing"
    with test_tabs {
  play(() => {
    (_, bo) = the_lees(her_name_and_phone)
    cy = joined("Cy Fox", beside: bo.id).client.open_tab("/listing")
    cy.type("First name", "Ann")
    cy.type("Surname", "Lee")
    cy.click("Save name and number")
    unasked = cy.screen()
    cy.click("Ask to see and edit them")

    his = bo.client.open_tab("/listing")
    expect his.has_text(css(".notice"), "Ann Lee, who signs in as cy@example.com, asks")
    waiting = cy.screen()
    his.click("Refuse Ann Lee")
    expect becomes_true(15s, () => cy.is_visible("Ask to see and edit them"))

    // The previews have Bo's name, as the booklet does, but don't say what he keeps.
    for screen in [unasked, waiting, cy.screen()] {
      expect not screen.contains("@example.com")
        and not screen.cut_text("What members see").0.contains("Bo Lee")
    }
  })
}

test "keepers are named to each other, until one is moved out" with test_tabs {
  play(() => {
    (ann, bo) = the_lees(her_name_and_phone)
    ann.choose(Choices {})
    (hers, his) = (ann.client.open_tab("/listing"), bo.client.open_tab("/listing"))
    expect hers.screen().contains("told your name and your email address")
    hers.click("Ask to see and edit them")
    expect becomes_true(15s, () => his.is_visible("Let Ann Lee in"))
    expect his.has_text(
      css(".notice"),
      "the name and email address or sign-in name of everyone who keeps them",
    )
    his.click("Let Ann Lee in")
    expect becomes_true(15s, () => hers.is_visible("Save household details"))
    expect hers.texts(css(".keepers li")) == ["Bo Lee, who signs in as bo@example.com"]
    expect his.texts(css(".keepers li")) == ["Ann Lee, who signs in as ann@example.com"]

    move(ann.id)
    expect becomes_true(15s, () => not his.screen().contains("Ann"))
    expect becomes_true(15s, () => not hers.screen().contains("Bo Lee"))
    expect not (his.screen() + hers.screen()).contains("@example.com")
  })
}

test "clergy are shown which details to keep to themselves, and can find each other"
    with test_tabs {
  play(() => {
    (_, tom) = (the_lees(her_name_and_phone), joined("Tom Ray"))
    ordain(tom.id)
    tab = tom.client.open_tab("/")
    expect tab.texts(css(".entry :has(> .confidential) > :is(.name, .address, .phone)"))
      == ["12 Elm Street", "Tom Ray"]
    expect tab.count(css(".children .confidential")) == 1
    tab.click(css("button", text: "Clergy"))
    expect tab.texts(css("h3")) == ["Ray"]
  })
}
