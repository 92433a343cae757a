import calls { Edit }
import server/access_test { Customer }
import server/scenarios { anonymous }
import server/two_worlds
import ./accounts
import ./invitations
import ./listing
import ./main { play }
import ./parish { account_id, admin, all_to, enrolled, joined, name_from, signed_in }

with scenarios

// This fails if a member can see or change what's another's, or use what's only for volunteers. It
// finds each export by itself.
test "each route keeps households apart" {
  set_time_limit(5m)
  access_test.run(play, set_up_household, [
    :shared("/_calls/reset/*"), :shared("/_calls/directory/list"),
  ])
}

// This is called for each of two households, on one server.
fn set_up_household(name: Str) -> Customer {
  member = joined(name)
  signed_out = signed_in(name)
  expect signed_out.post("/_calls/sign_out", "").status() == 204
  volunteer = joined("clerk-{name}", role: :volunteer).client
  leaver = joined("left-{name}", role: :volunteer).client
  admin().send(Server.invitations.send(enrolled("new-{name}"), "new-{name}@example.com"))
  Customer {
    people: [member.client],
    staff: [admin(), copy volunteer],
    staff_only: ["/_calls/accounts/*", "/_calls/invitations/*", "/_calls/roll/*"],
    refused: [(signed_out, "/_calls/account/me"), (volunteer, "/_calls/accounts/*")],
    leavers: [
      (leaver, admin().new_call(Server.accounts.set_disabled(account_id("left-{name}"), true))),
    ],
  }
}

// Each test below plays a scene twice, changing only a secret, and fails if any route then sends an
// outsider something different.

test "only volunteers can tell what someone's email address is" {
  set_time_limit(5m)
  two_worlds.run(play, worlds => {
    (office, ann, bo) = (admin(), enrolled("Ann Lee"), joined("Bo Kim").client)
    _ = worlds.secretly_either(
      owner: office,
      outsiders: [bo, anonymous()],
      () => office.post_call(Server.invitations.send(ann, "ann@example.com")),
      () => office.post_call(Server.invitations.send(ann, "amy@example.com")),
    )
  })
}

// One surname would sort before her husband's and the other after, and a neighbor lies between.
test "no member, even her husband, can tell a hidden adult's name" {
  set_time_limit(5m)
  two_worlds.run(play, worlds => {
    (ann, cy) = (joined("Ann Doe"), joined("Cy Fox"))
    bo = joined("Bo Lee", beside: ann.id)
    for neighbor in [bo, cy] { neighbor.choose(all_to(:booklet)) }
    _ = worlds.secretly_either(
      owner: ann.client,
      outsiders: [bo.client, cy.client, anonymous()],
      () => ann.client.post_call(
        Server.listing.rename(Edit.of(name_from("Ann Doe"), name_from("Ann Abbot")))
      ),
      () => ann.client.post_call(
        Server.listing.rename(Edit.of(name_from("Ann Doe"), name_from("Ann Zane")))
      ),
    )
  })
}
