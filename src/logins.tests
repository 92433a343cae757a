import server/scenarios { anonymous, checkpoint, consistently, start }
import ./account
import ./invitations
import ./main { play }
import ./parish { admin, enrolled, slip_for, use_slip }
import ./reset

with scenarios

test "an invitation still needs an email address" {
  not_an_address = each("ann.lee.4821", "slip ann lee", "ann@lee", "")
  play(() => {
    expect admin().send(Server.invitations.send(enrolled("Ann Lee"), not_an_address)) fails e
      and e.message == "That isn't a valid name or email address."
  })
}

test "so does an admin from the settings" {
  settings: [Str] = ["ADMIN_EMAIL=root", "ADMIN_PASSWORD=a-password"]
  scenarios.run(main.main, autostart: false, settings: settings, () => {
    since = checkpoint()
    start([])
    expect since.exit_codes() == [1]
  })
}

test "an address is taken as its owner types it, as an email field took it" {
  play(() => {
    since = checkpoint()
    admin().send(Server.invitations.send(enrolled("Ann Lee"), "ann@xn--mller-kva.de"))
    expect scenarios.becomes_true(20s, () => not since.outgoing_calls("MAIL").is_empty())
    link = scenarios.last_as_reply(since.outgoing_calls("MAIL")).body.cut('#').1 else ""
    anonymous().send(Server.reset.set_password(link.lines()[0], "a-password"))
    anonymous().send(Server.account.sign_in(" ann@müller.de ", "a-password"))
  })
}

test "asking for a link for a sign-in name gets the usual reply, and sends nothing" {
  play(() => {
    slip = slip_for(enrolled("Ann Lee"))
    _ = use_slip(slip)
    since = checkpoint()
    replies = [slip.sign_in_name, "nobody@example.com"].map(it => {
      reply = anonymous().post_call(Server.reset.send_link(it))
      (reply.status(), reply.body)
    })

    expect replies[0] == replies[1] and replies[0].0 == 200
    expect consistently(1m, () => since.outgoing_calls("MAIL").is_empty())
  })
}
