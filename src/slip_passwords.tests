import tasks
import server/scenarios { anonymous, day, wait }
import ./account
import ./invitations
import ./main { play }
import ./parish { admin, enrolled, on_roll, slip_for, take_off_roll, use_slip }
import ./slips

with scenarios

test "a slip's code works once, within 30 days" {
  (age, is_in_time) =
    each((day * 29, true), (day * 30 - 1m, true), (day * 30, false), (day * 31, false))
  play(() => {
    ann = enrolled("Ann Lee")
    slip = slip_for(ann)
    wait(age)
    setting = Server.slip_passwords.set_first(slip.code.upper_ascii(), "a-password")
    expect (anonymous().post_call(setting).status() == 200) == is_in_time
    expect anonymous().send(Server.slip_passwords.set_first(slip.code, "another-password")) fails e
      and e.field == "code"
    expect on_roll(ann).stage == if is_in_time { :waiting } else { :needs_slip }
  })
}

test "a password that's refused leaves the code as it was" {
  play(() => {
    slip = slip_for(enrolled("Ann Lee"))
    expect anonymous().send(Server.slip_passwords.set_first(slip.code, "short")) fails e
      and e.field == "password"
    _ = use_slip(slip)
  })
}

test "a new slip, an invitation or a removal ends all that came from an earlier slip" {
  (ending, is_used) = (each("slip", "invitation", "removal"), each(true, false))
  play(() => {
    ann = enrolled("Ann Lee")
    slip = slip_for(ann)
    holder = if is_used { some(use_slip(slip)) } else { none }
    match ending {
      "slip" => _ = slip_for(ann)
      "invitation" => admin().send(Server.invitations.send(ann, "ann@example.com"))
      else => take_off_roll(ann)
    }

    expect use_slip(slip) fails e and e.field == "code"
    expect anonymous().send(Server.account.sign_in(slip.sign_in_name, "a-password")) fails _
    if holder is some(it) {
      expect it.client.send(Server.account.me()) fails e and e.kind is :signed_out
    }
  })
}

test "printing all at once leaves a slip working, and whoever is waiting, however long" {
  play(() => {
    holder = use_slip(slip_for(enrolled("Ann Lee")))
    wait(day * 31)
    slip = slip_for(enrolled("Ed Orr"))
    expect admin().send(Server.slips.print_all()).sheets.is_empty()
    _ = use_slip(slip)
    anonymous().send(Server.account.sign_in(holder.sign_in_name, "a-password"))
  })
}

test "of two people who use one code at once, only one gets in" {
  play(() => {
    simulate(only: [], () => {
      slip = slip_for(enrolled("Ann Lee"))
      passwords = ["first-password", "second-password"]
      replies = tasks.map_index(2, i => {
        anonymous().post_call(Server.slip_passwords.set_first(slip.code, passwords[i])).status()
      })

      expect replies.sorted() == [200, 400]
      for i, password in passwords {
        signing_in = anonymous().post_call(Server.account.sign_in(slip.sign_in_name, password))
        expect (signing_in.status() == 200) == (replies[i] == 200)
      }
    })
  })
}
