import test_tabs { css }
import server/scenarios
import ../share/choices { Choices }
import ../share/home { Home }
import ./main { play }
import ./parish { admin, all_to, joined, ordain }

with scenarios, test_tabs

test "the booklet has only what was allowed into it, even when clergy preview it" {
  play(() => {
    (bo, tom) = (joined("Bo Zane"), joined("Tom Ray", role: :volunteer))
    joined("Ann Abbot", beside: bo.id).choose(Choices { ..all_to(:booklet), phone: :members })
    joined("Cy Moss", beside: bo.id).choose(Choices { ..all_to(:booklet), name: :members })
    for adult in [bo, tom] { adult.choose(all_to(:booklet)) }
    bo.save_home(Home { address: "12 Elm St", phone: "555-0100", children: "Mia" })
    tom.save_phone("555-0133")
    tom.save_home(Home { phone: "555-0144" })
    for id in [tom.id, joined("Di Orr").id] { ordain(id) }

    tab = tom.client.open_tab("/booklet")
    expect tab.is_visible("3 adults in 2 households will be printed.")
    expect tab.texts(css(".clergy p")) == ["Tom Ray 555-0133"]
    expect tab.texts(css(".listings :is(h3, h4, p)")) == [
      "A", "Abbot & Zane", "Ann Abbot", "Bo Zane", "with Mia", "12 Elm St",
      "R", "Ray", "Tom Ray 555-0133", "Home 555-0144",
      "Z", "Zane, see Abbot & Zane",
    ]
  })
}

test "a volunteer names the parish, and a member can't open the preview" {
  play(() => {
    tab = admin().open_tab("/booklet")
    expect tab.is_visible("Nobody has chosen to be in the booklet yet.")
    tab.click("Edit the cover")
    tab.type("Name of the parish", "St Brigid's")
    tab.click("Save")
    expect tab.texts(css(".cover h2")) == ["St Brigid's"]

    ann = joined("Ann Lee").client
    expect ann.open_tab("/").texts(css(".brand, nav a"))
      == ["St Brigid's", "Directory", "My listing"]
    expect ann.send(Server.booklet.preview()) fails e and e.kind is :forbidden
  })
}
