import calls { Edit }
import server/access_test { Customer }
import server/request_search
import server/scenarios { anonymous }
import server/two_worlds
import ../share/choices { Choices }
import ../share/home { Home }
import ./accounts
import ./homes
import ./invitations
import ./listing { Personal }
import ./main { play }
import ./parish {
  account_id, admin, all_to, enrolled, joined, move, name_from, ordain, person, signed_in, slip_for,
  use_slip,
}
import ./roll
import ./slips
import ./witnesses

with scenarios

// This fails if a member can see or change what's another's, or use what's only for volunteers. It
// finds each export by itself.
test "each route keeps households apart" {
  set_time_limit(5m)
  access_test.run(play, set_up_household, [
    :shared("/_calls/reset/*"), :shared("/_calls/directory/*"), :shared("/_calls/slip_passwords/*"),
  ])
}

// This sends generated requests, and fails if one gets a 500 in place of a refusal in words.
test "no request breaks a rule" (seed: request_search.Seed) {
  set_time_limit(5m)
  request_search.run(play, seed, set_up_household)
}

// Stet's `live` runs each query with its own checks, and its `session` says only that there is one.
const open_while_waiting: List<Text> = [
  "witnesses/own_number", "account/sign_in", "sign_out", "reset/*", "slip_passwords/*", "session",
  "live",
]

// This is called for each of two households, on one server.
fn set_up_household(name: Str) -> Customer {
  member = joined(name)
  spouse = joined("spouse-{name}", beside: member.id)
  waiter = use_slip(slip_for(enrolled("slip-{name}", beside: member.id)))
  member.save_home(Home { address: "1 {name} Road" })
  spouse.client.send(Server.homes.ask(person(spouse.id).household))
  signed_out = signed_in(name)
  expect signed_out.post("/_calls/sign_out", "").status() == 204
  volunteer = joined("clerk-{name}", role: :volunteer).client
  leaver = joined("left-{name}", role: :volunteer).client
  office = admin()
  office.send(Server.invitations.send(enrolled("new-{name}"), "new-{name}@example.com"))
  _ = volunteer.send(Server.witnesses.vouch(waiter.account, "000000"))
  disabling = Server.accounts.set_disabled(account_id(office, "left-{name}"), true)
  Customer {
    people: [member.client, spouse.client],
    staff: [copy office, copy volunteer],
    staff_only: [
      "/_calls/accounts/*", "/_calls/booklet/*", "/_calls/invitations/*", "/_calls/roll/*",
      "/_calls/slips/*", "/_calls/witnesses/vouch", "/_calls/witnesses/waiting",
    ],
    refused: [
      (signed_out, "/_calls/account/me"),
      (volunteer, "/_calls/accounts/*"),
      (waiter.client, "/_calls/* except {open_while_waiting.map(it => "/_calls/{it}").join(" ")}"),
    ],
    leavers: [(leaver, office.new_call(disabling))],
  }
}

// Each test below plays a scene twice, changing only a secret, and fails if any route then sends an
// outsider something different.

test "no other member can tell what someone's email address is" {
  set_time_limit(5m)
  two_worlds.run(play, worlds => {
    (office, ann, bo) = (admin(), enrolled("Ann Lee"), joined("Bo Kim").client)
    _ = worlds.secretly_either(
      owner: office,
      outsiders: [bo, anonymous()],
      () => office.post_call(Server.invitations.send(ann, "ann@example.com")),
      () => office.post_call(Server.invitations.send(ann, "amy@example.com")),
    )
  })
}

test "a housemate who is placed, asking or refused can't tell a keeper's hidden name" {
  set_time_limit(5m)
  two_worlds.run(play, worlds => {
    ann = joined("Ann Doe")
    (bo, cy) = (joined("Bo Lee", beside: ann.id), joined("Cy Fox", beside: ann.id))
    ann.save_home(Home { address: "12 Elm St" })
    for adult in [bo, cy] {
      adult.client.send(Server.homes.ask(person(ann.id).household))
    }

    ann.client.send(Server.homes.answer(cy.id, false))
    before = Personal { name: name_from("Ann Doe"), phone: "" }
    abbot = Personal { ..before, name: name_from("Ann Abbot") }
    zane = Personal { ..before, name: name_from("Ann Zane") }
    _ = worlds.secretly_either(
      owner: ann.client,
      outsiders: [bo.client, cy.client],
      () => ann.client.post_call(Server.listing.save(Edit.of(before, abbot))),
      () => ann.client.post_call(Server.listing.save(Edit.of(before, zane))),
    )
  })
}

test "a volunteer can tell that an adult has chosen, but not what" {
  set_time_limit(5m)
  two_worlds.run(play, worlds => {
    ann = joined("Ann Lee")
    ann.save_home(Home { address: "12 Elm St", phone: "555-0100", children: "Mia" })
    all_but_name = Choices { ..all_to(:booklet), name: :clergy }
    _ = worlds.secretly_either(
      owner: ann.client,
      outsiders: [admin()],
      () => ann.client.post_call(Server.listing.choose(Edit.of(Choices {}, Choices {}))),
      () => ann.client.post_call(Server.listing.choose(Edit.of(Choices {}, all_but_name))),
    )
  })
}

// One surname would sort before her husband's and the other after, and a neighbor lies between.
test "no member, even her husband, can tell a hidden adult's name or number" {
  set_time_limit(5m)
  two_worlds.run(play, worlds => {
    (ann, cy) = (joined("Ann Doe"), joined("Cy Fox"))
    bo = joined("Bo Lee", beside: ann.id)
    for neighbor in [bo, cy] { neighbor.choose(all_to(:booklet)) }
    before = Personal { name: name_from("Ann Doe"), phone: "" }
    abbot = Personal { name: name_from("Ann Abbot"), phone: "555-0111" }
    zane = Personal { name: name_from("Ann Zane"), phone: "555-0122" }
    _ = worlds.secretly_either(
      owner: ann.client,
      outsiders: [bo.client, cy.client, anonymous()],
      () => ann.client.post_call(Server.listing.save(Edit.of(before, abbot))),
      () => ann.client.post_call(Server.listing.save(Edit.of(before, zane))),
    )
  })
}

test "no volunteer, member or newly placed housemate can tell a hidden address or phone number" {
  set_time_limit(5m)
  two_worlds.run(play, worlds => {
    (ann, cy, office) = (joined("Ann Lee"), joined("Cy Fox"), admin())
    bo = joined("Bo Lee", beside: ann.id)
    ann.choose(Choices { name: :booklet })
    for neighbor in [bo, cy] { neighbor.choose(all_to(:booklet)) }
    household = person(ann.id).household
    elm = Home { address: "12 Elm St", phone: "555-0100", children: "Mia" }
    oak = Home { address: "3 Oak Rd", phone: "555-0199", children: "Theo" }
    _ = worlds.secretly_either(
      owner: ann.client,
      outsiders: [office, bo.client, cy.client, anonymous()],
      () => ann.client.post_call(Server.homes.save(household, Edit.of(Home {}, elm))),
      () => ann.client.post_call(Server.homes.save(household, Edit.of(Home {}, oak))),
    )

    // Then the volunteer puts a stranger in with them.
    move(cy.id, beside: bo.id)
    for housemate in [bo, cy] { housemate.save_phone("555-0133") }
  })
}

test "a volunteer who prints a slip can't tell a witness's hidden number" {
  set_time_limit(5m)
  two_worlds.run(play, worlds => {
    (office, ann, cy) = (admin(), joined("Ann Lee"), enrolled("Cy Fox"))
    ordain(ann.id)
    ann.choose(Choices { name: :booklet })
    before = Personal { name: name_from("Ann Lee"), phone: "" }
    _ = worlds.secretly_either(
      owner: ann.client,
      outsiders: [copy office],
      () => ann.client.post_call(Server.listing.save(Edit.of(before, Personal {
        ..before,
        phone: "555-0111",
      }))),
      () => ann.client.post_call(Server.listing.save(Edit.of(before, Personal {
        ..before,
        phone: "555-0122",
      }))),
    )

    expect office.send(Server.slips.print(cy)).sheets[0].contacts.map(it => it.name) == ["Ann Lee"]
  })
}

// While he has tries left he could, as README.md says.
test "a placed housemate who has used his tries learns nothing from a guess that's right" {
  set_time_limit(5m)
  is_moved_out = each(false, true)
  two_worlds.run(play, worlds => {
    (ann, cy, office) = (joined("Ann Lee"), joined("Cy Fox"), admin())
    cy.choose(all_to(:booklet))
    household = person(ann.id).household
    elm = Home { address: "12 Elm St", phone: "555-0100" }
    oak = Home { address: "3 Oak Rd", phone: "555-0199" }
    _ = worlds.secretly_either(
      owner: ann.client,
      outsiders: [office, cy.client],
      () => ann.client.post_call(Server.homes.save(household, Edit.of(Home {}, elm))),
      () => ann.client.post_call(Server.homes.save(household, Edit.of(Home {}, oak))),
    )

    move(cy.id, beside: ann.id)
    if is_moved_out { move(cy.id) }
    for n in 0..10 { cy.save_phone("555-020{n}") }
    before = cy.client.send(Server.listing.mine()).personal
    right = Personal { ..before, phone: elm.phone }
    _ = cy.client.post_call(Server.listing.save(Edit.of(before, right)))
    _ = cy.client.post_call(Server.homes.save(person(cy.id).household, Edit.of(Home {}, elm)))
  })
}

test "a check number is sent to nobody but the account that's waiting" {
  play(() => {
    the = witnesses.cast()
    holder = use_slip(slip_for(the.ann))
    other = use_slip(slip_for(enrolled("Cy Fox")))
    for reader in [admin(), the.ruth.client, the.thomas.client, the.bo.client, other.client] {
      replies = [
        reader.post_call(Server.roll.list()),
        reader.post_call(Server.witnesses.waiting()),
        reader.post_call(Server.witnesses.own_number()),
        reader.post_call(Server.witnesses.vouch(holder.account, other.number)),
      ]

      for reply in replies { expect not reply.contains(holder.number) }
    }
  })
}
