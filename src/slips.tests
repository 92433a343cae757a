import server/scenarios { anonymous, checkpoint, count_files_containing, day, wait }
import ../share/home { Home }
import ./main { play }
import ./parish { admin, enrolled, joined, mailed_code, on_roll, slip_for, take_off_roll }
import ./reset

with scenarios

test "a slip has nothing about the household, and its code isn't kept" {
  play(() => {
    bo = joined("Bo Lee")
    bo.save_home(Home { address: "12 Elm St", phone: "555-0100" })
    (ann, since) = (enrolled("Ann Lee", beside: bo.id), checkpoint())
    reply = admin().post_call(Server.slips.print(ann))
    for detail in ["Bo", "bo@", "Elm", "555-0100"] { expect not reply.contains(detail) }
    code = reply.text_at("sheets.0.code")
    expect code.size == 19 and count_files_containing(code) == 0 and not since.was_logged(code)
    expect since.outgoing_calls("MAIL").is_empty()
  })
}

test "the roll shows a slip as unused for 30 days, with its sign-in name" {
  play(() => {
    ann = enrolled("Ann Lee")
    slip = slip_for(ann)
    wait(day * 29)
    expect on_roll(ann).stage is :slip_unused and on_roll(ann).sign_in_name == slip.sign_in_name
    wait(day * 2)
    expect on_roll(ann).stage is :needs_slip and on_roll(ann).sign_in_name is none
  })
}

test "a slip ends an invitation, and an invitation or a removal ends a slip" {
  play(() => {
    (ann, since) = (enrolled("Ann Lee"), checkpoint())
    admin().send(Server.invitations.send(ann, "ann@example.com"))
    link = mailed_code("ann", since)
    _ = slip_for(ann)
    expect anonymous().send(Server.reset.set_password(link, "a-password")) fails _
    expect on_roll(ann).email is none

    admin().send(Server.invitations.send(ann, "ann@example.com"))
    expect on_roll(ann).stage is :invited and on_roll(ann).sign_in_name is none
    slip = slip_for(ann)
    take_off_roll(ann)
    expect not scenarios.stored_rows().any(it => it.value.contains(slip.sign_in_name))
  })
}

test "nobody who has joined by email is given a slip, even before they choose" {
  play(() => {
    expect slip_for(joined("Ann Lee").id) fails e and e.message.contains("already joined")
  })
}
