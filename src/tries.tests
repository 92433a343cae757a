import calls { Edit }
import tasks
import test_tabs
import server/scenarios { Reply, kill, start, wait }
import ../share/choices { Choices }
import ../share/home { Phone }
import ./homes
import ./listing { Personal }
import ./main { play }
import ./parish { Parishioner, all_to, joined, move, name_from, person, printed, signed_in }

with scenarios

// Ann keeps her home phone for clergy. Returns Cy, who was placed with her and moved out again.
fn once_placed() -> Parishioner {
  ann = joined("Ann Lee")
  ann.choose(Choices {})
  ann.save_home(Home { address: "12 Elm St", phone: "555-0731" })
  cy = joined("Cy Fox", beside: ann.id)
  cy.choose(all_to(:booklet))
  move(cy.id)
  cy
}

fn Parishioner.try_number(self, phone: Phone) -> Reply {
  before = @client.send(Server.listing.mine()).personal
  @client.post_call(Server.listing.save(Edit.of(before, Personal { ..before, phone })))
}

fn Parishioner.try_home(self, details: Home) -> Reply {
  own = @client.send(Server.homes.mine())
  before = own.details else panic("they aren't a keeper")
  @client.post_call(Server.homes.save(own.household, Edit.of(before, details)))
}

fn Parishioner.use_tries(self, count: Int) {
  for n in 0..count { @save_phone("555-1{n.zero_pad(3)}") }
}

test "someone who was placed in a household can't find its phone by trying every number" {
  set_time_limit(2m)
  play(() => {
    cy = once_placed()
    var accepted = 0
    for n in 0..=731 {
      if cy.try_number("555-{n.zero_pad(4)}").status() == 200 { accepted += 1 }
    }

    expect accepted == 10 and printed() == ["Cy Fox 555-0009"]
  })
}

test "an own number and each of a home's details use the same tries, wherever one lives" {
  play(() => {
    cy = once_placed()
    for n in 0..4 { cy.save_home(Home { address: "{n} Elm St" }) }
    parish.start_afresh(cy.id)
    for n in 0..3 { cy.save_home(Home { phone: "555-000{n}" }) }
    move(cy.id)
    cy.use_tries(3)
    kill()
    start([])
    expect cy.try_number("555-0731").contains("no_tries_left")
    expect cy.try_home(Home { phone: "555-0731" }).contains("no_tries_left")
    expect cy.try_home(Home { address: "12 Elm St" }).contains("no_tries_left")
    expect cy.try_home(Home { children: "Mia" }).contains("no_tries_left")
  })
}

test "with no tries left, an adult can still rename themself, clear a detail and choose" {
  play(() => {
    bo = joined("Bo Lee")
    bo.save_home(Home { address: "3 Oak Rd", phone: "555-0100" })
    bo.use_tries(9)
    before = bo.client.send(Server.listing.mine()).personal
    renamed = Personal { ..before, name: name_from("Bo Kim") }
    _ = bo.client.send(Server.listing.save(Edit.of(before, renamed)))
    bo.save_home(Home { address: "3 Oak Rd" })
    bo.save_phone("")
    bo.choose(all_to(:booklet))
    expect printed() == ["Bo Kim, 3 Oak Rd"]
    expect bo.try_number("555-0111").contains("no_tries_left")
  })
}

test "a try comes back every 30 days, up to ten" {
  var db = State {}

  // Each pair is a day, and how many tries there are then.
  for (day, left) in [(0, 10), (29, 0), (30, 1), (95, 2), (120, 1), (100, 0), (9_000, 10)] {
    now = Moment.epoch() + 24h * day
    for _ in 0..left { use_one(edit db, now, "bo") }
    expect use_one(edit db, now, "bo") fails _
  }

  expect use_one(edit db, Moment.epoch(), "ann") succeeds
}

test "of two saves that go for the last try at once, one is refused" {
  play(() => {
    bo = joined("Bo Lee")
    bo.use_tries(9)
    (before, household) = (bo.client.send(Server.listing.mine()).personal, person(bo.id).household)
    own = Server.listing.save(Edit.of(before, Personal { ..before, phone: "555-0111" }))
    shared = Server.homes.save(household, Edit.of(Home {}, Home { phone: "555-0122" }))
    simulate(only: [], () => {
      replies = tasks.map_index(2, i => {
        if i == 0 { bo.client.post_call(own) } else { bo.client.post_call(shared) }
      })

      expect replies.map(it => it.status()).sorted() == [200, 403]
    })
  })
}

test "the form says how long to wait, and keeps what was typed" with test_tabs {
  play(() => {
    bo = joined("Bo Lee")
    bo.use_tries(10)
    wait(36h)
    tab = bo.client.open_tab("/listing")
    tab.type("Your own phone", "555-0111")
    tab.click("Save name and number")
    expect tab.screen().contains("You can enter more details in 29 days.")
    expect tab.value("Your own phone") == "555-0111"
  })
}

// ## A number in the wrong place

test "a number can't be put in another field or be given an extra digit, whoever has it" {
  play(() => {
    bo = joined("Bo Lee")
    joined("Ann Lee", beside: bo.id).choose(Choices { ..all_to(:booklet), phone: :clergy })
    bo.choose(all_to(:booklet))
    elm = Home { address: "12 Elm St", phone: "555-0100" }
    bo.save_home(elm)
    refusals = ["0100", "0999"].map(ending => {
      replies = [
        bo.try_number("555-{ending} 2"),
        bo.try_number("555-{ending} (2)"),
        bo.try_home(Home { ..elm, phone: "555-{ending} (3)" }),
        bo.try_home(Home { ..elm, children: "Mia (217) 555 {ending}" }),
        bo.try_home(Home { ..elm, address: "12 Elm St, tel 555-{ending}" }),
      ]

      expect printed() == ["Ann Lee, Bo Lee, 12 Elm St"]
      expect replies.all(it => it.status() == 400)
      replies.map(it => it.body)
    })

    expect refusals[0] == refusals[1]

    // These take the nine tries that he had left.
    bo.save_home(Home { ..elm, address: "12 Elm St, Millbrook, IL 62704-1234" })
    bo.save_home(Home { ..elm, address: "Apt 1204, 1500 Main St" })
    bo.save_phone("+44 (0)20 7946 0958")
    bo.use_tries(6)
    expect bo.try_number("555-0111").contains("no_tries_left")
    expect bo.try_number("555-0100 2").body == refusals[0][0]
  })
}

test "the form says what to do, at the field that has the number" with test_tabs {
  play(() => {
    tab = joined("Bo Lee").client.open_tab("/listing")
    (field, typed, button, advice) = each(
      ("Address", "12 Elm St, tel 555-0100", "Save household details", "Put it in a phone field"),
      ("Children's first names", "Mia 555 0100", "Save household details", "put a comma"),
      ("Home phone", "555-0100 (2)", "Save household details", "Leave out any extension"),
      ("Your own phone", "555-0100 2", "Save name and number", "Leave out any extension"),
    )
    tab.type(field, typed)
    tab.click(button)
    expect tab.screen().contains(advice) and tab.value(field) == typed
    expect tab.attribute(field, "aria-invalid") == "true"
  })
}
