// Scenes run the real main on a simulated network, disk and clock.
import test_tabs { css }
import server/scenarios { kill, start }
import ./parish { signed_in }
import ./sample { fill_parish }

// Starts the server and runs a scene.
pub fn play(scene: fn()) {
  settings: [Str] = [
    "ADMIN_EMAIL=admin@example.com",
    "ADMIN_PASSWORD=a-password",
    "SMTP={scenarios.mail_relay_address("smtp")}",
    "MAIL_FROM=app@example.com",
    "SITE_URL=https://app.example",
  ]

  scenarios.run(main, settings: settings, scene)
}

test "a whole parish reads the same after a restart" with scenarios, test_tabs {
  play(() => {
    fill_parish()
    kill()
    start([])

    member = signed_in("maja").open_tab("/")
    expect member.texts(css("h3"))
      == ["Adeyemi", "Callahan", "Lindqvist & Okafor", "Núñez", "Whitcombe-Featherstone"]
    expect member.texts(css(".phone"))
      == ["(217) 555-0101", "(217) 555-0148", "(217) 555-0172", "(217) 555-0190"]
    expect member.attribute("(217) 555-0172", "href") == "tel:2175550172"
    expect member.texts(css(".children")) == ["with Ada and Nils"]

    clergy = signed_in("thomas").open_tab("/", browser: "rectory")
    expect clergy.texts(css("h3")) == [
      "Abbot & Núñez", "Adeyemi", "Brandt", "Callahan", "Lindqvist & Okafor", "Tan",
      "Whitcombe-Featherstone",
    ]
  })
}
