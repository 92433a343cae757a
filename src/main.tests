// Scenes run the real main on a simulated network, disk and clock.
import test_tabs { css, open_tab }
import server/scenarios { checkpoint, kill, start }
import ./parish { mailed_code, sign_in_by_form, signed_in }
import ./sample { fill_parish }

// Starts the server and runs a scene.
pub fn play(scene: fn()) {
  settings: [Str] = [
    "ADMIN_EMAIL=admin@example.com",
    "ADMIN_PASSWORD=a-password",
    "SMTP={scenarios.mail_relay_address("smtp")}",
    "MAIL_FROM=app@example.com",
    "SITE_URL=https://app.example",
  ]

  scenarios.run(main, settings: settings, scene)
}

test "a whole parish reads the same after a restart" with scenarios, test_tabs {
  play(() => {
    fill_parish()
    kill()
    start([])

    member = signed_in("maja").open_tab("/")
    expect member.texts(css("h3"))
      == ["Adeyemi", "Callahan", "Lindqvist & Okafor", "Núñez", "Whitcombe-Featherstone"]
    expect member.texts(css(".phone"))
      == ["(217) 555-0101", "(217) 555-0148", "(217) 555-0172", "(217) 555-0190"]
    expect member.attribute("(217) 555-0172", "href") == "tel:2175550172"
    expect member.texts(css(".children")) == ["with Ada and Nils"]

    clergy = signed_in("thomas").open_tab("/", browser: "rectory")
    expect clergy.texts(css("h3")) == [
      "Abbot & Núñez", "Adeyemi", "Brandt", "Callahan", "Lindqvist & Okafor", "Tan",
      "Whitcombe-Featherstone",
    ]
  })
}

test "README.md's example goes from an empty roll to the booklet that it shows"
    with scenarios, test_tabs {
  play(() => {
    (tab, since) = (open_tab("/"), checkpoint())
    sign_in_by_form(tab, "admin", "a-password")
    tab.click("Roll")
    for (button, given) in [("New household", "Ann"), ("Add an adult to Lee", "Bo")] {
      tab.click(button)
      tab.type("First name", given)
      tab.type("Surname", "Lee")
      tab.type("Email", "{given.lower_ascii()}@example.com")
      tab.click("Add")
    }

    for (login, for_phones) in [("ann", "Booklet too"), ("bo", "All members")] {
      tab.visit("/reset#{mailed_code(login, since)}")
      tab.type("Password", "a-password")
      tab.click("Set password")
      tab.click("Sign in with it")
      sign_in_by_form(tab, login, "a-password")
      tab.click("My listing")
      if login == "ann" {
        tab.type("Address", "12 Elm Street")
        tab.type("Home phone", "555-0100")
        tab.click("Save household details")
      }

      for row in ["Your name", "Your address", "Children's names"] {
        tab.click("{row}: Booklet too")
      }

      tab.click("Your phone numbers: {for_phones}")
      tab.click("Save my choices")
    }

    tab.click("Sign out")
    sign_in_by_form(tab, "admin", "a-password")
    tab.click("Booklet")
    expect tab.texts(css(".line > *")) == ["Lee", "Ann Lee", "Bo Lee", "12 Elm Street"]
  })
}
