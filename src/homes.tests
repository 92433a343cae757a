import calls { Seen }
import tasks
import test_tabs { css }
import server/scenarios { becomes_true }
import ../share/choices { Choices }
import ./lees { elm_street, her_name_and_phone, in_full, the_lees }
import ./main { play }
import ./parish {
  Parishioner, admin, all_to, enrolled, joined, move, ordain, person, printed, start_afresh,
  take_off_roll,
}
import ./roll

with scenarios

test "members see what both allow, and clergy see the rest" {
  play(() => {
    (_, cy) = (the_lees(her_name_and_phone), joined("Cy Moss"))
    expect cy.reads() == ["Ann Lee, Bo Lee, 555-0100"]
    ordain(cy.id)
    expect cy.reads() == ["Ann Lee, Bo Lee, 12 Elm Street, 555-0100, Mia", "Cy Moss"]
  })
}

test "an adult who hasn't answered holds back all that their household shares" {
  play(() => {
    (_, bo) = the_lees(her_name_and_phone)
    _ = enrolled("Gran Lee", beside: bo.id)
    expect bo.reads() == ["Ann Lee, Bo Lee"]
  })
}

test "moving a cautious adult out shows nothing more, until they give up their say" {
  play(() => {
    (ann, bo) = the_lees(her_name_and_phone)
    move(ann.id)
    expect bo.reads() == ["Ann Lee", "Bo Lee, 555-0100"]

    // This only ever ends the caller's own say.
    bo.client.send(Server.homes.give_up_say(person(bo.id).household, :everything))
    expect bo.reads() == ["Ann Lee", "Bo Lee, 555-0100"]

    former = ann.client.send(Server.homes.mine()).former
    ann.client.send(Server.homes.give_up_say(former[0].household, former[0].extent))
    expect bo.reads() == ["Ann Lee", in_full]
  })
}

// Gives up the one say that their listing offers.
fn Parishioner.give_up_offered_say(self) {
  former = @client.send(Server.homes.mine()).former
  expect former.size == 1
  @client.send(Server.homes.give_up_say(former[0].household, former[0].extent))
  expect @client.send(Server.homes.mine()).former.is_empty()
}

test "a say that holds back a number can be given up, even once its household is gone" {
  play(() => {
    (ann, bo) = the_lees(her_name_and_phone)
    ann.choose(Choices {})
    move(ann.id)
    if each(false, true) { start_afresh(bo.id) } else { move(bo.id) }
    bo.save_phone(elm_street.phone)
    expect bo.reads() == ["Bo Lee"]
    ann.give_up_offered_say()
    expect bo.reads() == ["Bo Lee 555-0100"]
  })
}

test "a say that's given up after one fresh start doesn't come back after the next" {
  play(() => {
    (ann, bo) = the_lees(her_name_and_phone)
    move(ann.id)
    start_afresh(bo.id)
    bo.save_home(elm_street)
    ann.give_up_offered_say()
    start_afresh(bo.id)
    bo.save_home(elm_street)
    expect bo.reads() == ["Ann Lee", in_full]
  })
}

test "nobody is asked about a home that they had to themself, or that they still live in" {
  play(() => {
    (ann, bo) = the_lees(her_name_and_phone)
    cy = joined("Cy Moss")
    cy.save_home(Home { address: "3 Oak Rd" })
    move(cy.id, beside: bo.id)
    start_afresh(bo.id)
    for adult in [ann, cy] {
      expect adult.client.send(Server.homes.mine()).former.is_empty()
    }
  })
}

// Ann was moved out, and their household was started afresh. Bo has listed only Mia since.
test "an answer about the children and the earlier details gives up no later address" {
  later = each("nothing", "an address", "an address, and then another fresh start")
  play(() => {
    (ann, bo) = the_lees(her_name_and_phone)
    move(ann.id)
    start_afresh(bo.id)
    bo.save_home(Home { children: "Mia" })
    asked = copy ann.client.send(Server.homes.mine()).former[0]
    expect asked.extent is :children_and_earlier
    answer = Server.homes.give_up_say(asked.household, asked.extent)
    if later == "nothing" {
      ann.client.send(answer)
      expect bo.reads() == ["Ann Lee", "Bo Lee, Mia"]
      return
    }

    bo.save_home(elm_street)
    if later != "an address" {
      start_afresh(bo.id)
      bo.save_home(Home { children: "Mia" })
    }

    expect ann.client.send(answer) fails e and e.message.contains("nothing was given up")
    expect not bo.reads().join("; ").contains("Mia")
  })
}

test "an answer that arrives again does nothing, and is refused once a wider say has come" {
  play(() => {
    (ann, bo) = the_lees()
    move(bo.id)
    bo.save_home(Home { children: "Mia" })
    answer = Server.homes.give_up_say(person(bo.id).household, :children)
    for _ in 0..2 { ann.client.send(answer) }
    expect printed() == ["Bo Lee, Mia"]

    bo.save_home(Home { ..elm_street, phone: "" })
    expect ann.client.send(answer) fails e and e.message.contains("nothing was given up")
    expect bo.reads() == ["Bo Lee"] and printed() == ["Bo Lee"]
    expect ann.client.send(Server.homes.mine()).former.map(it => it.extent) == [:everything]
  })
}

test "if an answer about the children and a save of her address cross, the address stays hidden" {
  play(() => {
    (ann, bo) = the_lees(her_name_and_phone)
    move(bo.id)
    mia = Home { children: "Mia" }
    bo.save_home(mia)
    household = person(bo.id).household
    simulate(only: [], () => {
      replies = tasks.map_index(2, i => {
        if i == 0 {
          ann.client.post_call(Server.homes.give_up_say(household, :children))
        } else {
          bo.client.post_call(Server.homes.save(household, Edit.of(mia, elm_street)))
        }
      })

      expect replies[1].status() == 200
      expect bo.reads() == ["Ann Lee, 555-0100", "Bo Lee, 555-0100"]
    })
  })
}

test "an old screen can't give up a say over the household that she has moved back into" {
  play(() => {
    (ann, bo) = the_lees(her_name_and_phone)
    ann.choose(Choices {})
    bo.save_phone(elm_street.phone)
    move(ann.id)
    late = Server.homes.give_up_say(person(bo.id).household, :everything)
    move(ann.id, beside: bo.id)
    start_afresh(bo.id)
    ann.client.send(late)
    expect bo.reads() == ["Bo Lee"]
  })
}

test "taking them off the roll shows nothing more, and a fresh start needs the details again" {
  play(() => {
    (ann, bo) = the_lees(her_name_and_phone)
    take_off_roll(ann.id)
    expect bo.reads() == ["Bo Lee, 555-0100"]

    start_afresh(bo.id)
    expect bo.reads() == ["Bo Lee"]
    bo.save_home(elm_street)
    expect bo.reads() == [in_full]
  })
}

test "someone who is placed in a household can't see or edit its details until they're let in" {
  play(() => {
    (ann, bo) = the_lees(her_name_and_phone)
    household = person(ann.id).household
    expect ann.client.send(Server.homes.mine()).details is none
    expect ann.client.send(Server.homes.save(household, Edit.of(Home {}, elm_street))) fails e
      and e.kind is :forbidden
    expect bo.client.send(Server.homes.answer(ann.id, true)) fails e and e.kind is :not_found

    ann.client.send(Server.homes.ask(household))
    expect ann.client.send(Server.homes.answer(ann.id, true)) fails e and e.kind is :not_found
    bo.client.send(Server.homes.answer(ann.id, false))
    expect ann.client.send(Server.homes.mine()).details is none

    ann.client.send(Server.homes.ask(household))
    bo.client.send(Server.homes.answer(ann.id, true))
    expect ann.client.send(Server.homes.mine()).details == elm_street
  })
}

test "moving the keeper out doesn't show the details to whoever is left, or to the keeper later" {
  play(() => {
    (ann, bo) = the_lees(her_name_and_phone)
    move(bo.id)
    expect ann.client.send(Server.homes.mine()).details == Home {}
    ann.save_home(Home { address: "3 Oak Rd" })
    move(bo.id, beside: ann.id)
    expect bo.client.send(Server.homes.mine()).details is none
  })
}

test "a request lapses when the last keeper leaves, even one that arrives late" {
  (is_moved, is_late) = (each(true, false), each(true, false))
  play(() => {
    (ann, bo) = the_lees(her_name_and_phone)
    asking = Server.homes.ask(person(ann.id).household)
    if not is_late { ann.client.send(asking) }
    if is_moved { move(bo.id) } else { take_off_roll(bo.id) }
    if is_late { ann.client.send(asking) }
    cy = joined("Cy Fox", beside: ann.id)
    cy.save_home(Home { address: "3 Oak Rd" })
    expect cy.client.send(Server.homes.mine()).askers.is_empty()

    ann.client.send(asking)
    expect cy.client.send(Server.homes.mine()).askers.map(it => it.email) == ["ann@example.com"]
  })
}

test "a request stands while any keeper is left" {
  play(() => {
    (ann, bo) = the_lees(her_name_and_phone)
    cy = joined("Cy Fox", beside: ann.id)
    for adult in [ann, cy] {
      adult.client.send(Server.homes.ask(person(ann.id).household))
    }

    bo.client.send(Server.homes.answer(cy.id, true))
    move(bo.id)
    expect cy.client.send(Server.homes.mine()).askers.map(it => it.name) == ["Ann Lee"]
  })
}

test "a form that was opened before a move isn't saved to either household" {
  play(() => {
    (ann, bo) = (joined("Ann Lee"), joined("Bo Kim"))
    late = Server.homes.save(person(ann.id).household, Edit.of(Home {}, elm_street))
    move(ann.id, beside: bo.id)
    expect ann.client.send(late) fails e and e.message.contains("moved to another household")
  })
}

test "of two adults who enter the first details at once, one becomes the keeper" {
  play(() => {
    simulate(only: [], () => {
      ann = joined("Ann Lee")
      couple = [copy ann.client, joined("Bo Lee", beside: ann.id).client]
      saving = Server.homes.save(person(ann.id).household, Edit.of(Home {}, elm_street))
      replies = tasks.map_index(2, i => couple[i].post_call(saving))
      expect replies.map(it => it.status()).sorted() == [200, 403]
    })
  })
}

test "a move never shows the address, even if the server crashes or its disk fails partway" {
  play(() => {
    (ann, bo) = the_lees(her_name_and_phone)
    same_call = admin().with_header("idempotency-key", "one-move")
    moving = Server.roll.move(Seen.of(person(ann.id)), none)
    _ = simulate(() => same_call.post_call(moving))
    expect not bo.reads().join("; ").contains("Elm")
    same_call.send(moving)
    expect bo.reads() == ["Ann Lee", "Bo Lee, 555-0100"]
  })
}

// ## Through the page

test "one adult enters the details, and lets the other in" with test_tabs {
  play(() => {
    bo = joined("Bo Lee")
    ann = joined("Ann Lee", beside: bo.id)
    for adult in [ann, bo] { adult.choose(Choices { name: :members, address: :members }) }
    his = bo.client.open_tab("/listing")
    his.type("Address", "12 Elm St")
    his.type("Home phone", "555-0100")
    his.click("Save household details")
    expect his.texts(css("#for-members .address")) == ["12 Elm St"]

    hers = ann.client.open_tab("/listing")
    expect not hers.screen().contains("555-0100")
    his.visit("/")
    hers.click("Ask to see and edit them")
    expect becomes_true(15s, () => his.is_visible("Answer them"))
    his.click("Answer them")
    his.click("Let Ann Lee in")
    expect becomes_true(15s, () => hers.is_visible("Save household details"))
    expect hers.value("Home phone") == "555-0100"
  })
}

test "a stranger who takes a wife's name is known by his email address, and learns nothing"
    with test_tabs {
  play(() => {
    (_, bo) = the_lees(her_name_and_phone)
    cy = joined("Cy Fox", beside: bo.id).client.open_tab("/listing")
    cy.type("First name", "Ann")
    cy.type("Surname", "Lee")
    cy.click("Save name and number")
    unasked = cy.screen()
    cy.click("Ask to see and edit them")

    his = bo.client.open_tab("/listing")
    expect his.has_text(css(".notice"), "Ann Lee, who signs in as cy@example.com, asks")
    waiting = cy.screen()
    his.click("Refuse Ann Lee")
    expect becomes_true(15s, () => cy.is_visible("Ask to see and edit them"))

    // The previews have Bo's name, as the booklet does, but don't say what he keeps.
    for screen in [unasked, waiting, cy.screen()] {
      expect not screen.contains("@example.com")
        and not screen.cut_text("What members see").0.contains("Bo Lee")
    }
  })
}

test "keepers are named to each other, until one is moved out" with test_tabs {
  play(() => {
    (ann, bo) = the_lees(her_name_and_phone)
    ann.choose(Choices {})
    (hers, his) = (ann.client.open_tab("/listing"), bo.client.open_tab("/listing"))
    expect hers.screen().contains("told your name and your email address")
    hers.click("Ask to see and edit them")
    expect becomes_true(15s, () => his.is_visible("Let Ann Lee in"))
    expect his.has_text(
      css(".notice"),
      "the name and email address or sign-in name of everyone who keeps them",
    )
    his.click("Let Ann Lee in")
    expect becomes_true(15s, () => hers.is_visible("Save household details"))
    expect hers.texts(css(".keepers li")) == ["Bo Lee, who signs in as bo@example.com"]
    expect his.texts(css(".keepers li")) == ["Ann Lee, who signs in as ann@example.com"]

    move(ann.id)
    expect becomes_true(15s, () => not his.screen().contains("Ann"))
    expect becomes_true(15s, () => not hers.screen().contains("Bo Lee"))
    expect not (his.screen() + hers.screen()).contains("@example.com")
  })
}

test "someone who was moved out is asked about their say" with test_tabs {
  play(() => {
    (ann, bo) = the_lees(her_name_and_phone)
    move(ann.id)
    tab = ann.client.open_tab("/listing")
    tab.click("Give up my say")
    tab.click("Give it up")
    expect not tab.is_visible("Give up my say")
    expect bo.reads()[1] == in_full
  })
}

test "clergy are shown which details to keep to themselves, and can find each other"
    with test_tabs {
  play(() => {
    (_, tom) = (the_lees(her_name_and_phone), joined("Tom Ray"))
    ordain(tom.id)
    tab = tom.client.open_tab("/")
    expect tab.texts(css(".entry :has(> .confidential) > :is(.name, .address, .phone)"))
      == ["12 Elm Street", "Tom Ray"]
    expect tab.count(css(".children .confidential")) == 1
    tab.click(css("button", text: "Clergy"))
    expect tab.texts(css("h3")) == ["Ray"]
  })
}
