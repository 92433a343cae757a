import server/scenarios { anonymous, checkpoint, consistently, start }
import ./account
import ./invitations
import ./main { play }
import ./parish { admin, enrolled, name_from, slip_for, take_off_roll, use_slip }
import ./reset

with scenarios

test "an invitation needs an email address" {
  not_an_address = each("ann.lee.4821", "slip ann lee", "ann@lee", "")
  play(() => {
    expect admin().send(Server.invitations.send(enrolled("Ann Lee"), not_an_address)) fails e
      and e.message == "That isn't a valid name or email address."
  })
}

test "an admin from the settings needs an email address" {
  settings: [Str] = ["ADMIN_EMAIL=root", "ADMIN_PASSWORD=a-password"]
  scenarios.run(main.main, autostart: false, settings: settings, () => {
    since = checkpoint()
    start([])
    expect since.exit_codes() == [1]
  })
}

test "an address is taken as its owner types it, as an email field took it" {
  play(() => {
    since = checkpoint()
    admin().send(Server.invitations.send(enrolled("Ann Lee"), "ann@xn--mller-kva.de"))
    expect scenarios.becomes_true(20s, () => not since.outgoing_calls("MAIL").is_empty())
    link = scenarios.last_as_reply(since.outgoing_calls("MAIL")).body.cut('#').1 else ""
    anonymous().send(Server.reset.set_password(link.lines()[0], "a-password"))
    anonymous().send(Server.account.sign_in(" ann@müller.de ", "a-password"))
  })
}

test "asking for a link for a sign-in name gets the usual reply, and sends nothing" {
  play(() => {
    slip = slip_for(enrolled("Ann Lee"))
    _ = use_slip(slip)
    since = checkpoint()
    replies = [slip.sign_in_name, "nobody@example.com"].map(it => {
      reply = anonymous().post_call(Server.reset.send_link(it))
      (reply.status(), reply.body)
    })

    expect replies[0] == replies[1] and replies[0].0 == 200
    expect consistently(1m, () => since.outgoing_calls("MAIL").is_empty())
  })
}

test "an address and a name have the keys that earlier releases kept traces under" {
  expect KnownAs.email(" BO@example.com").key()
    == "c828d6b93b6a39e9d9632e863f62e7cc08c9278aa5120a2f0ff84d2449310d26"
  expect KnownAs.slip(name_from("Bö  LEE")).key()
    == "02d48d69f1350b01e643ac505e6c81faab88c22f979d5c7ed346d9bc915a6783"
}

test "an adult's earlier logins are erased when they leave the roll, and nobody else's are" {
  play(() => {
    (ann, bo) = (enrolled("Ann Lee"), enrolled("Bo Kim"))
    for id in [ann, ann, bo, bo] { _ = slip_for(id) }
    take_off_roll(ann)
    expect scenarios.stored_rows("earlier_logins").map(it => it.value.contains("Kim")) == [true]
  })
}
