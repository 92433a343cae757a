import calls { Edit }
import test_tabs { css }
import server/scenarios { becomes_true }
import ../share/choices { Choices }
import ../share/home { Home }
import ./listing { Personal }
import ./main { play }
import ./parish { Parishioner, all_to, joined, name_from }

with scenarios, test_tabs

// Ann Abbot is hidden, and lives with Bo Zane. Returns Bo, and Cy, who reads the directory.
fn two_households() -> (Parishioner, Parishioner) {
  bo = joined("Bo Zane")
  _ = joined("Ann Abbot", beside: bo.id)
  cy = joined("Cy Moss")
  for listed in [bo, cy] { listed.choose(all_to(:members)) }
  (bo, cy)
}

test "a hidden surname is in no heading, and doesn't decide the order" {
  play(() => {
    tab = two_households().1.client.open_tab("/")
    expect tab.texts(css("h3")) == ["Moss", "Zane"]
    expect tab.texts(css(".name")) == ["Cy Moss", "Bo Zane"]
    expect tab.is_visible("2 households")
  })
}

test "a search finds who is listed, and not who is hidden" {
  play(() => {
    tab = two_households().1.client.open_tab("/")
    tab.type("Search the directory", "zan")
    expect tab.texts(css("h3")) == ["Zane"] and tab.is_visible("1 of 2 households")
    tab.type("Search the directory", each("abbot", "ann"))
    expect tab.count(css("h3")) == 0
    expect tab.is_visible("No listing matches. Some people choose not to be listed.")
  })
}

// A phone's keyboard types a curly apostrophe, and a computer's a straight one.
test "a surname is in a heading once however its apostrophe was typed, and that heading is found" {
  play(() => {
    ann = joined("Ann O’Brien")
    ann.choose(all_to(:members))
    for name in ["Bo O'Brien", "Cy Kim"] { joined(name, beside: ann.id).choose(all_to(:members)) }
    joined("Di O'Connor").choose(all_to(:members))
    tab = ann.client.open_tab("/")
    expect tab.texts(css("h3")) == ["Kim & O’Brien", "O'Connor"]
    tab.type("Search the directory", "Kim & O'Brien")
    expect tab.texts(css("h3")) == ["Kim & O’Brien"]
  })
}

test "a name that's withdrawn leaves a screen that's already open" {
  play(() => {
    (bo, cy) = two_households()
    tab = cy.client.open_tab("/")
    bo.choose(Choices {})
    expect becomes_true(15s, () => tab.texts(css("h3")) == ["Moss"])
  })
}

test "an empty directory says why" {
  play(() => {
    tab = joined("Ann Lee").client.open_tab("/")
    expect tab.is_visible("Nobody is listed yet. People appear here once they choose to.")
  })
}

test "households with the same names are ordered by what's shown, and not by when they were added" {
  play(() => {
    addresses = each(["1 Ash St", "2 Yew St"], ["2 Yew St", "1 Ash St"])
    namesakes = [joined("Ann Lee"), joined("Bo Lee")]
    for i, adult in namesakes {
      before = adult.client.send(Server.listing.mine()).personal
      _ = adult.client.send(Server.listing.save(Edit.of(before, Personal {
        name: name_from("Jo Lee"),
        phone: "",
      })))

      adult.choose(all_to(:members))
      adult.save_home(Home { address: addresses[i] })
    }

    expect namesakes[0].reads() == ["Jo Lee, 1 Ash St", "Jo Lee, 2 Yew St"]
  })
}
