import server/scenarios { anonymous, checkpoint, wait }
import ./account
import ./main { play }
import ./parish { admin, enrolled, joined, mailed_code, signed_in }
import ./reset

with scenarios

test "correcting an invitation's address ends the first link" {
  play(() => {
    (id, since) = (enrolled("Ann Lee"), checkpoint())
    admin().send(Server.invitations.send(id, "amm@example.com"))
    stray_code = mailed_code("amm", since)
    admin().send(Server.invitations.send(id, "ann@example.com"))
    expect anonymous().send(Server.reset.set_password(stray_code, "a-password")) fails _
    anonymous().send(Server.reset.set_password(mailed_code("ann", since), "a-password"))
    expect signed_in("ann").send(Server.account.me()).name == "Ann Lee"
  })
}

test "an invitation that has expired can be sent again" {
  play(() => {
    (id, since) = (enrolled("Ann Lee"), checkpoint())
    admin().send(Server.invitations.send(id, "ann@example.com"))
    old_code = mailed_code("ann", since)
    wait(169h)
    expect anonymous().send(Server.reset.set_password(old_code, "a-password")) fails _

    later = checkpoint()
    admin().send(Server.invitations.send(id, "ann@example.com"))
    anonymous().send(Server.reset.set_password(mailed_code("ann", later), "a-password"))
  })
}

test "a volunteer can't take over someone who has joined" {
  play(() => {
    ann = joined("Ann Lee")
    expect admin().send(Server.invitations.send(ann.id, "mal@example.com")) fails e
      and e.message.contains("already joined")
  })
}

test "two adults can't have one address" {
  play(() => {
    admin().send(Server.invitations.send(enrolled("Ann Lee"), "lees@example.com"))
    expect admin().send(Server.invitations.send(enrolled("Bo Lee"), "Lees@example.com")) fails e
      and e.message.contains("Each adult needs their own")
  })
}
