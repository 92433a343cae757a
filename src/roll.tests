import tasks
import test_tabs { BrowserTab, css }
import server/scenarios
import ./account
import ./main { play }
import ./parish { admin, all_to, enrolled, joined, move, name_from, ordain, person, take_off_roll }

with scenarios

fn headings() -> List<Text> { admin().send(Server.roll.list()).map(it => it.heading) }

test "a volunteer groups adults, and parts them again" {
  play(() => {
    (ann, bo) = (enrolled("Ann Lee"), enrolled("Bo Kim"))
    expect headings() == ["Kim", "Lee"]
    move(ann, beside: bo)
    expect headings() == ["Kim & Lee"]
    move(bo)
    expect admin().send(Server.roll.list()).map(it => (it.heading, it.absent_count))
      == [("Kim", 0), ("Lee", 1)]
  })
}

test "clergy see those who haven't chosen, but only while they're clergy" {
  play(() => {
    (_, tom) = (enrolled("Ann Lee"), joined("Tom Ray"))
    ordain(tom.id)
    expect tom.reads() == ["Ann Lee", "Tom Ray"]
    admin().send(Server.roll.set_clergy(Seen.of(person(tom.id)), false))
    expect tom.reads().is_empty()
  })
}

test "a volunteer can't mark themself as clergy, or move in with someone" {
  play(() => {
    (ann, vi) = (enrolled("Ann Lee"), joined("Vi Orr", role: :volunteer))
    own = Seen.of(person(vi.id))
    expect vi.client.send(Server.roll.set_clergy(own, true)) fails e
      and e.message == "Another volunteer has to mark you as clergy."
    expect vi.client.send(Server.roll.move(own, person(ann).household)) fails e
      and e.message == "Another volunteer has to move you in with others."
    expect vi.reads().is_empty()
  })
}

test "a volunteer can't move someone in with themself, though another volunteer can" {
  play(() => {
    (ann, vi) = (joined("Ann Lee"), joined("Vi Orr", role: :volunteer))
    moving = Server.roll.move(Seen.of(person(ann.id)), person(vi.id).household)
    expect vi.client.send(moving) fails e
      and e.message == "Another volunteer has to move someone in with you."
    admin().send(moving)
    expect headings() == ["Lee & Orr"]
  })
}

test "a parish's only volunteer can still add their own family to the roll" {
  play(() => {
    admin().send(Server.roll.add_self(name_from("Ada Fry")))
    _ = joined("Bo Kim", beside: admin().send(Server.roll.list())[0].members.ids[0])
    expect headings() == ["Fry & Kim"]
  })
}

test "a volunteer can correct a name only until that adult has chosen" {
  play(() => {
    ann = joined("Ann Lea")
    _ = admin()
      .send(Server.roll.correct_name(ann.id, Edit.of(name_from("Ann Lea"), name_from("Ann Lee"))))
    ann.choose(all_to(:members))
    swap = Edit.of(name_from("Ann Lee"), name_from("Hidden Person"))
    expect admin().send(Server.roll.correct_name(ann.id, swap)) fails e and e.kind is :forbidden
    expect ann.reads() == ["Ann Lee"]
  })
}

test "someone who is taken off the roll is signed out and unlisted, unless they're a volunteer" {
  play(() => {
    (ann, vi) = (joined("Ann Lee"), joined("Vi Orr", role: :volunteer))
    ann.choose(all_to(:members))
    vi.client.send(Server.roll.remove(Seen.of(person(ann.id))))
    expect ann.client.send(Server.account.me()) fails e and e.kind is :signed_out
    expect vi.reads().is_empty()
    expect take_off_roll(vi.id) fails e and e.message.contains("make them a member first")
  })
}

test "an adult isn't added if their invitation is refused" {
  play(() => {
    expect admin().send(Server.roll.add(name_from("Ann Lee"), "admin@example.com", none)) fails _
    expect headings().is_empty()
  })
}

test "an admin can join the roll once" {
  play(() => {
    admin().send(Server.roll.add_self(name_from("Ada Fry")))
    expect admin().send(Server.account.me()).name == "Ada Fry"
    expect admin().send(Server.roll.add_self(name_from("Ada Fry"))) fails e and e.kind is :invalid
  })
}

test "nobody is put into a household that has since emptied" {
  play(() => {
    (ann, bo) = (enrolled("Ann Lee"), enrolled("Bo Kim"))
    emptied = person(ann).household
    move(ann, beside: bo)
    expect admin().send(Server.roll.move(Seen.of(person(bo)), emptied)) fails e
      and e.message.contains("Nobody lives in that household")
  })
}

test "of two volunteers who move the same adult at once, one is told that it has changed" {
  play(() => {
    simulate(only: [], () => {
      volunteers = [admin(), joined("Vi Orr", role: :volunteer).client]
      seen = Seen.of(person(enrolled("Ann Lee")))
      targets = ["Bo Kim", "Cy Moss"].map(name => person(enrolled(name)).household)
      replies = tasks.map_index(2, i => volunteers[i].post_call(Server.roll.move(seen, targets[i])))
      expect replies.count(reply => reply.status() == 200) == 1
      expect replies.count(reply => reply.contains("changed_elsewhere")) == 1
    })
  })
}

// ## Through the page

fn add_by_form(tab: BrowserTab, given: Str, family: Str, email: Str) {
  tab.type("First name", given)
  tab.type("Surname", family)
  tab.type("Email", email)
  tab.click("Add")
}

test "a volunteer builds a household, and is told of a mistake" with test_tabs {
  play(() => {
    tab = admin().open_tab("/roll")
    expect tab.has_text(css("main"), "The roll is empty.")
    tab.click("New household")
    add_by_form(tab, "Ann", "Lee", "ann@example.com")
    tab.click("Add an adult to Lee")
    add_by_form(tab, "Bo", "Kim", "ann@example.com")
    expect tab.is_visible("Someone else has that address. Each adult needs their own.")
    add_by_form(tab, "Bo", "Kim", "")
    expect tab.texts(css("article h2")) == ["Kim & Lee"]
    expect tab.texts(css(".status")) == ["Not invited", "Invited"]

    tab.click("Change Bo Kim")
    tab.click("Send an invitation")
    tab.type("Email", "bo@example.com")
    tab.click("Send")
    tab.click("Change Bo Kim")
    tab.click("Correct the name")
    tab.type("Surname", "Lee")
    tab.click("Save")
    expect tab.texts(css("article h2")) == ["Lee"]
    expect tab.texts(css(".status")) == ["Invited", "Invited"]
  })
}

test "the roll counts its people, and finds who is still to choose" with test_tabs {
  play(() => {
    (ann, tom) = (joined("Ann Lee"), joined("Tom Ray"))
    _ = (joined("Bo Lee", beside: ann.id), enrolled("Cy Moss"))
    for adult in [ann, tom] { adult.choose(all_to(:clergy)) }
    ordain(tom.id)

    tab = admin().open_tab("/roll")
    expect tab.texts(css(".stats dd")) == ["3", "4", "1", "2"]
    expect tab.texts(css(".status")) == ["Has chosen", "Joined", "Not invited", "Has chosen"]
    tab.click(css("button", text: "Yet to choose"))
    expect tab.texts(css("article h2")) == ["Lee", "Moss"]
    tab.type("Search the roll", "bo@")
    expect tab.texts(css("article h2")) == ["Lee"]
  })
}

test "the roll finds a name whichever apostrophe is typed" with test_tabs {
  play(() => {
    _ = (enrolled("Ann O’Brien"), enrolled("Bo Kim"))
    tab = admin().open_tab("/roll")
    tab.type("Search the roll", "o'brien")
    expect tab.texts(css("article h2")) == ["O’Brien"]
  })
}

test "a volunteer moves, marks and removes an adult" with test_tabs {
  play(() => {
    (ann, _) = (enrolled("Ann Lee"), enrolled("Bo Kim"))
    tab = admin().open_tab("/roll")
    tab.click("Change Ann Lee")
    tab.click("Move to another household")
    tab.type("To live with", "Bo Kim")
    tab.press("tab")
    tab.click("Move")
    expect tab.texts(css("article h2")) == ["Kim & Lee"]

    tab.click("Change Ann Lee")
    tab.click("Mark as clergy")
    tab.click("Yes, they are clergy")
    expect person(ann).is_clergy

    tab.click("Change Ann Lee")
    tab.click("Take off the roll")
    tab.click("Remove")
    expect tab.texts(css("article h2")) == ["Kim"]
    expect tab.has_text(css("article"), "Still limited by 1 former resident.")
    tab.click("Start Kim afresh")
    expect tab.screen().contains("Anyone who still lives where those were shared keeps a say.")
    tab.click("Erase and start afresh")
    expect not tab.has_text(css("article"), "Still limited")
  })
}
