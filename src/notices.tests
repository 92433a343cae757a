import calls { Edit }
import tasks
import test_tabs { BrowserTab, css }
import server/scenarios { becomes_true, wait }
import ../share/choices { Choices }
import ../share/home { Home }
import ./homes
import ./lees {
  ash_way, bo_apart_from, elm_street, her_name_and_phone, in_full, mia_in_two_homes, the_lees,
}
import ./main { play }
import ./parish { Parishioner, joined, move, person, printed, start_afresh }

with scenarios

test "moving a cautious adult out shows nothing more, until they give up their say" {
  play(() => {
    (ann, bo) = the_lees(her_name_and_phone)
    move(ann.id)
    expect bo.reads() == ["Ann Lee", "Bo Lee, 555-0100"]

    // This only ever ends the caller's own say.
    bo.client.send(Server.homes.give_up_say(person(bo.id).household, :everything))
    expect bo.reads() == ["Ann Lee", "Bo Lee, 555-0100"]

    former = ann.client.send(Server.homes.mine()).former
    ann.client.send(Server.homes.give_up_say(former[0].household, former[0].extent))
    expect bo.reads() == ["Ann Lee", in_full]
  })
}

// Gives up the one say that their listing offers.
fn Parishioner.give_up_offered_say(self) {
  former = @client.send(Server.homes.mine()).former
  expect former.size == 1
  @client.send(Server.homes.give_up_say(former[0].household, former[0].extent))
  expect @client.send(Server.homes.mine()).former.is_empty()
}

test "a say that holds back a number can be given up, even once its household is gone" {
  play(() => {
    (ann, bo) = the_lees(her_name_and_phone)
    ann.choose(Choices {})
    move(ann.id)
    if each(false, true) { start_afresh(bo.id) } else { move(bo.id) }
    bo.save_phone(elm_street.phone)
    expect bo.reads() == ["Bo Lee"]
    ann.give_up_offered_say()
    expect bo.reads() == ["Bo Lee 555-0100"]
  })
}

test "a say that's given up after one fresh start doesn't come back after the next" {
  play(() => {
    (ann, bo) = the_lees(her_name_and_phone)
    move(ann.id)
    start_afresh(bo.id)
    bo.save_home(elm_street)
    ann.give_up_offered_say()
    start_afresh(bo.id)
    bo.save_home(elm_street)
    expect bo.reads() == ["Ann Lee", in_full]
  })
}

test "nobody is asked about a home that they had to themself, or that they still live in" {
  play(() => {
    (ann, bo) = the_lees(her_name_and_phone)
    cy = joined("Cy Moss")
    cy.save_home(Home { address: "3 Oak Rd" })
    move(cy.id, beside: bo.id)
    start_afresh(bo.id)
    for adult in [ann, cy] {
      expect adult.client.send(Server.homes.mine()).former.is_empty()
    }
  })
}

// ## A say that grows before the answer arrives

// Ann was moved out, and their household was started afresh. Bo has listed only Mia since.
test "an answer about the children and the earlier details gives up no later address" {
  later = each("nothing", "an address", "an address, and then another fresh start")
  play(() => {
    (ann, bo) = the_lees(her_name_and_phone)
    move(ann.id)
    start_afresh(bo.id)
    bo.save_home(Home { children: "Mia" })
    asked = copy ann.client.send(Server.homes.mine()).former[0]
    expect asked.extent is :children_and_earlier
    answer = Server.homes.give_up_say(asked.household, asked.extent)
    if later == "nothing" {
      ann.client.send(answer)
      expect bo.reads() == ["Ann Lee", "Bo Lee, Mia"]
      return
    }

    bo.save_home(elm_street)
    if later != "an address" {
      start_afresh(bo.id)
      bo.save_home(Home { children: "Mia" })
    }

    expect ann.client.send(answer) fails e and e.message.contains("nothing was given up")
    expect not bo.reads().join("; ").contains("Mia")
  })
}

test "an answer that arrives again does nothing, and is refused once a wider say has come" {
  play(() => {
    (ann, bo) = the_lees()
    move(bo.id)
    bo.save_home(Home { children: "Mia" })
    answer = Server.homes.give_up_say(person(bo.id).household, :children)
    for _ in 0..2 { ann.client.send(answer) }
    expect printed() == ["Bo Lee, Mia"]

    bo.save_home(Home { ..elm_street, phone: "" })
    expect ann.client.send(answer) fails e and e.message.contains("nothing was given up")
    expect bo.reads() == ["Bo Lee"] and printed() == ["Bo Lee"]
    expect ann.client.send(Server.homes.mine()).former.map(it => it.extent) == [:everything]
  })
}

test "if an answer about the children and a save of her address cross, the address stays hidden" {
  play(() => {
    (ann, bo) = the_lees(her_name_and_phone)
    move(bo.id)
    mia = Home { children: "Mia" }
    bo.save_home(mia)
    household = person(bo.id).household
    simulate(only: [], () => {
      replies = tasks.map_index(2, i => {
        if i == 0 {
          ann.client.post_call(Server.homes.give_up_say(household, :children))
        } else {
          bo.client.post_call(Server.homes.save(household, Edit.of(mia, elm_street)))
        }
      })

      expect replies[1].status() == 200
      expect bo.reads() == ["Ann Lee, 555-0100", "Bo Lee, 555-0100"]
    })
  })
}

test "an old screen can't give up a say over the household that she has moved back into" {
  play(() => {
    (ann, bo) = the_lees(her_name_and_phone)
    ann.choose(Choices {})
    bo.save_phone(elm_street.phone)
    move(ann.id)
    late = Server.homes.give_up_say(person(bo.id).household, :everything)
    move(ann.id, beside: bo.id)
    start_afresh(bo.id)
    ann.client.send(late)
    expect bo.reads() == ["Bo Lee"]
  })
}

// ## Through the page

test "someone who was moved out is asked about their say" with test_tabs {
  play(() => {
    (ann, bo) = the_lees(her_name_and_phone)
    move(ann.id)
    tab = ann.client.open_tab("/listing")
    tab.click("Give up my say")
    tab.click("Give it up")
    expect not tab.is_visible("Give up my say")
    expect bo.reads()[1] == in_full
  })
}

test "giving up a say warns that the other household may have one's own address" with test_tabs {
  play(() => {
    ann = joined("Ann Lee")
    _ = bo_apart_from(ann.id)
    tab = ann.client.open_tab("/listing")
    tab.click("Give up my say")
    expect tab.screen().contains("even any that are still yours")
  })
}

test "a notice says what its say covers" with test_tabs {
  play(() => {
    (ann, bo) = mia_in_two_homes()
    tab = ann.client.open_tab("/listing")
    expect tab.has_text(css(".notice"), "covers only its children's names")
    tab.click("Give up my say")
    expect tab.screen().contains("Its children's names will go as far")

    bo.save_home(Home { ..ash_way, phone: "555-0100" })
    tab.reload()
    expect tab.has_text(css(".notice"), "it was given an address, a phone number or")

    // She then has one say from before the fresh start and one from after it.
    start_afresh(bo.id)
    bo.save_home(Home { address: "3 Oak Rd", children: "Mia" })
    tab.reload()
    expect tab.has_text(css(".notice"), "covers only its children's names")
    expect tab.has_text(css(".notice"), "all that it shared before it was started afresh")
    tab.click("Give up my say")
    tab.click("Give it up")
    expect printed() == ["Bo Lee, 3 Oak Rd, Mia"]
  })
}

// Bo has been moved out and lists only Mia, and Ann is being asked to give up her say over that.
fn asked_about_mia() -> (BrowserTab, Parishioner) {
  (ann, bo) = the_lees()
  move(bo.id)
  bo.save_home(Home { children: "Mia" })
  tab = ann.client.open_tab("/listing")
  tab.click("Give up my say")
  expect tab.screen().contains("Its children's names will go as far")
  (tab, bo)
}

test "if a say grows while its owner is being asked, her answer gives up nothing" with test_tabs {
  timing = each("at once", "after her page has heard", "while she's offline")
  play(() => {
    (tab, bo) = asked_about_mia()
    if timing == "while she's offline" {
      tab.set_network(:offline)
      tab.click("Give it up")
      if each(false, true) { start_afresh(bo.id) }
    }

    bo.save_home(elm_street)
    if timing != "at once" { wait(10s) }
    if timing == "while she's offline" { tab.set_network(:ok) } else { tab.click("Give it up") }
    is_told = becomes_true(20s, () => tab.screen().contains("nothing was given up"))
    expect printed() == ["Bo Lee"] and is_told
    expect becomes_true(15s, () => tab.has_text(css(".notice"), "it was given an address"))

    tab.click("Give up my say")
    expect tab.screen().contains("Its address, phone and children's names will go as far")
    tab.click("Give it up")
    expect printed() == [in_full]
  })
}

test "if only a child is added while she's asked, an answer is taken for the children alone"
    with test_tabs {
  play(() => {
    (tab, bo) = asked_about_mia()
    if each(false, true) { bo.save_home(Home {}) }
    bo.save_home(Home { children: "Mia, Leo" })
    wait(10s)
    tab.click("Give it up")
    expect printed() == ["Bo Lee, Mia, Leo"]

    bo.save_home(Home { address: elm_street.address, children: "Mia, Leo" })
    expect printed() == ["Bo Lee"]
  })
}
