import tasks
import test_tabs { css }
import server/scenarios { anonymous, checkpoint, count_files_containing, day, wait }
import ../share/home { Home }
import ./invitations
import ./main { play }
import ./parish { admin, enrolled, joined, mailed_code, on_roll, slip_for, take_off_roll }
import ./reset

with scenarios

test "a slip has nothing about the household, and its code isn't kept" {
  play(() => {
    bo = joined("Bo Lee")
    bo.save_home(Home { address: "12 Elm St", phone: "555-0100" })
    (ann, since) = (enrolled("Ann Lee", beside: bo.id), checkpoint())
    reply = admin().post_call(Server.slips.print(ann))
    for detail in ["Bo", "bo@", "Elm", "555-0100"] { expect not reply.contains(detail) }
    code = reply.text_at("sheets.0.code")
    expect code.size == 19 and count_files_containing(code) == 0 and not since.was_logged(code)
    expect since.outgoing_calls("MAIL").is_empty()
  })
}

test "the roll shows a slip as unused for 30 days, with its sign-in name" {
  play(() => {
    ann = enrolled("Ann Lee")
    slip = slip_for(ann)
    wait(day * 29)
    expect on_roll(ann).stage is :slip_unused and on_roll(ann).sign_in_name == slip.sign_in_name
    wait(day * 2)
    expect on_roll(ann).stage is :needs_slip and on_roll(ann).sign_in_name is none
  })
}

test "a slip ends an invitation, and an invitation or a removal ends a slip" {
  play(() => {
    (ann, since) = (enrolled("Ann Lee"), checkpoint())
    admin().send(Server.invitations.send(ann, "ann@example.com"))
    link = mailed_code("ann", since)
    _ = slip_for(ann)
    expect anonymous().send(Server.reset.set_password(link, "a-password")) fails _
    expect on_roll(ann).email is none

    admin().send(Server.invitations.send(ann, "ann@example.com"))
    expect on_roll(ann).stage is :invited and on_roll(ann).sign_in_name is none
    slip = slip_for(ann)
    take_off_roll(ann)
    expect not scenarios.stored_rows().any(it => it.value.contains(slip.sign_in_name))
  })
}

test "nobody who has joined by email is given a slip, even before they choose" {
  play(() => {
    expect slip_for(joined("Ann Lee").id) fails e and e.message.contains("already joined")
  })
}

test "printing all at once is for those with neither an address nor a slip, by surname" {
  play(() => {
    _ = slip_for(enrolled("Flo Orr"))
    wait(day * 30)
    _ = slip_for(enrolled("Ed Orr"))
    wait(day)
    _ = (enrolled("Ann Lee", beside: joined("Bo Lee").id), enrolled("Cy Fox"))
    since = checkpoint()
    admin().send(Server.invitations.send(enrolled("Di Fox"), "di@example.com"))

    expect admin().send(Server.slips.print_all()).sheets.map(it => it.name)
      == ["Cy Fox", "Ann Lee", "Flo Orr"]
    expect admin().send(Server.slips.print_all()).sheets.is_empty()
    parish.accept_invitation("di", since)
  })
}

test "of two volunteers who print all at the same time, only one gets each slip" {
  play(() => {
    simulate(only: [], () => {
      volunteers = [admin(), joined("Ruth Orr", role: :volunteer).client]
      _ = (enrolled("Ann Lee"), enrolled("Ann Lee"))
      printouts = tasks.map_index(2, i => volunteers[i].send(Server.slips.print_all()))
      expect printouts.map(it => it.sheets.size).sorted() == [0, 2]
    })
  })
}

// ## Through the page

test "a printed slip has what its adult needs, and nothing of the roll" with test_tabs {
  play(() => {
    ann = enrolled("Ann Lee", beside: joined("Bo Lee").id)
    tab = admin().open_tab("/roll")
    tab.click("Change Ann Lee")
    tab.click("Print a slip")
    tab.click("Make the slip")
    expect tab.texts(css(".slip .parish, .slip h2")) == ["Our parish", "Ann Lee"]
    [site, code, sign_in_name, expiry] = tab.texts(css(".slip dd")) else panic("it has four facts")
    expect site == "https://app.example/slip" and code.size == 19
    expect on_roll(ann).sign_in_name == sign_in_name and expiry.starts_with("March 31, 2027")
    expect not tab.screen().contains("Bo ")

    tab.click("Print")
    tab.click("Back to the roll")
    expect tab.texts(css(".status")) == ["Slip unused", "Joined"]
    expect tab.is_visible(sign_in_name) and not tab.screen().contains(code)
  })
}

test "a site that can't send email prints slips, and says when none are needed" with test_tabs {
  settings: [Str] = ["ADMIN_EMAIL=admin@example.com", "ADMIN_PASSWORD=a-password", "MAIL_FROM=a"]
  scenarios.run(main.main, settings: settings, () => {
    (ann, _) = (enrolled("Ann Lee"), enrolled("Cy Fox"))
    expect admin().send(Server.invitations.send(ann, "ann@example.com")) fails e
      and e.message == "This site can't send email yet."
    tab = admin().open_tab("/roll")
    tab.click("Print slips")
    tab.click("Make the slips")
    expect tab.texts(css(".slip h2")) == ["Cy Fox", "Ann Lee"]
    expect tab.texts(css(".slip dd"))[0] == "https://page.test/slip"  // the tab's own address

    tab.click("Back to the roll")
    tab.click("Leave")
    tab.click("Print slips")
    tab.click("Make the slips")
    expect tab.is_visible("Nobody needs a slip, so there are none to print.")
  })
}
