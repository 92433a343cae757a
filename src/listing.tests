import test_tabs { css }
import server/scenarios { anonymous, kill, start, wait }
import ../share/home { Home }
import ./directory
import ./main { play }
import ./parish { admin, all_to, joined, ordain }

with scenarios

test "nobody is listed for members until they choose to be, and they can take it back" {
  play(() => {
    (ann, bo) = (joined("Ann Lee"), joined("Bo Kim"))
    expect bo.reads().is_empty()
    ann.choose(Choices { name: :members })
    expect bo.reads() == ["Ann Lee"]
    ann.choose(Choices {})
    expect bo.reads().is_empty()
  })
}

test "a visitor can't read the directory, and an admin who isn't on the roll has no listing" {
  play(() => {
    joined("Ann Lee").choose(all_to(:booklet))
    expect anonymous().send(Server.directory.list()) fails e and e.kind is :signed_out
    expect admin().send(Server.listing.choose(Edit.of(Choices {}, all_to(:booklet)))) fails e
      and e.message.contains("You aren't on the roll")
  })
}

test "a save from an old screen can't widen what has since been narrowed" {
  play(() => {
    (ann, bo) = (joined("Ann Lee"), joined("Bo Kim"))
    ann.choose(all_to(:members))
    ann.choose(all_to(:clergy))
    late = Edit.of(all_to(:members), Choices { ..all_to(:members), phone: :booklet })
    expect ann.client.send(Server.listing.choose(late)) fails e and e.code == "changed_elsewhere"
    expect bo.reads().is_empty()
  })
}

test "a repeat of an old save doesn't undo a later one, even after a restart" {
  play(() => {
    (ann, bo) = (joined("Ann Lee"), joined("Bo Kim"))
    same_call = ann.client.with_header("idempotency-key", "first-choice")
    widen = Server.listing.choose(Edit.of(Choices {}, all_to(:booklet)))
    _ = same_call.send(widen)
    ann.choose(Choices {})
    kill()
    start([])
    _ = same_call.send(widen)
    expect bo.reads().is_empty()
  })
}

// ## Through the page

test "an adult chooses, and sees what members and the booklet will" with test_tabs {
  play(() => {
    tab = joined("Ann Lee").client.open_tab("/")
    tab.click("Choose how you're listed")
    expect tab.is_checked("Your name: Clergy only") and tab.is_visible("You haven't chosen yet.")
    expect tab.is_visible("Members see no entry for your household.")

    tab.type("Your own phone", "call me")
    tab.click("Save name and number")
    expect tab.is_visible("Enter a phone number of 7 to 15 digits.")
    tab.type("Your own phone", "555-0111")
    tab.type("Surname", "Lee-Kim")
    tab.click("Save name and number")

    tab.click("Your name: Booklet too")
    tab.click("Your phone numbers: All members")
    expect tab.is_visible("Not saved yet")
    tab.set_network(each(:ok, :lost_reply(1)))
    tab.click("Save my choices")
    wait(45s)
    expect not tab.is_visible("Not saved yet")
    expect tab.texts(css("#for-members .name")) == ["Ann Lee-Kim"]
    expect tab.texts(css("#for-members .phone")) == ["555-0111"]
    expect tab.texts(css("#for-booklet .name")) == ["Ann Lee-Kim"]
    expect tab.count(css("#for-booklet .phone")) == 0
  })
}

test "an adult is told what a housemate holds back, and clergy's previews hide it too"
    with test_tabs {
  play(() => {
    tom = joined("Tom Ray")
    ordain(tom.id)
    joined("Ann Ray", beside: tom.id).choose(Choices { address: :members, children: :booklet })
    tom.choose(all_to(:booklet))
    tom.save_home(Home { address: "12 Elm St", phone: "555-0100" })

    tab = tom.client.open_tab("/listing")
    expect tab.texts(css(".held-back")) == [
      "For now this stays out of the booklet, until everyone who shares it agrees.",
      "For now the home phone is for clergy only, until everyone who shares it allows more.",
    ]
    expect tab.texts(css("aside .name")) == ["Tom Ray", "Tom Ray"]
    expect tab.texts(css("#for-members .address")) == ["12 Elm St"]
    expect tab.count(css("#for-booklet .address")) == 0 and tab.count(css("aside .phone")) == 0
  })
}

test "everyone is told who the clergy are, but not a hidden one's name" with test_tabs {
  play(() => {
    tom = joined("Tom Ray")
    tom.choose(all_to(:members))
    for id in [tom.id, joined("Di Orr").id] { ordain(id) }
    tab = joined("Ann Lee").client.open_tab("/listing")
    expect tab.has_text(css("main"), "“Clergy” means Tom Ray and 1 person who isn't listed.")
  })
}

test "keeping everything for clergy counts as choosing" with test_tabs {
  play(() => {
    tab = joined("Ann Lee").client.open_tab("/listing")
    tab.click("Save my choices")
    tab.visit("/")
    expect not tab.is_visible("Choose how you're listed")
  })
}
