import tasks
import test_tabs { BrowserTab, css, open_tab }
import server/scenarios { anonymous, checkpoint, count_files_containing, day, wait }
import ./account
import ./accounts
import ./invitations
import ./main { play }
import ./parish {
  Holder, Parishioner, admin, all_to, enrolled, joined, joined_by_slip, on_roll, slip_for,
  take_off_roll, use_slip,
}
import ./slips
import ./witnesses

with scenarios

const no_match = "That sign-in name and recovery code don't match an account."

fn recovery_by(holder: Holder) -> calls.ExportCall<Keys> {
  Server.slip_passwords.recover(holder.sign_in_name, holder.recovery_code, "another-password")
}

test "a slip's code works once, within 30 days" {
  (age, is_in_time) =
    each((day * 29, true), (day * 30 - 1m, true), (day * 30, false), (day * 31, false))
  play(() => {
    ann = enrolled("Ann Lee")
    slip = slip_for(ann)
    wait(age)
    setting = Server.slip_passwords.set_first(slip.code.upper_ascii(), "a-password")
    expect (anonymous().post_call(setting).status() == 200) == is_in_time
    expect anonymous().send(Server.slip_passwords.set_first(slip.code, "another-password")) fails e
      and e.field == "code"
    expect on_roll(ann).stage == if is_in_time { :waiting } else { :needs_slip }
  })
}

test "a password that's refused leaves the code as it was" {
  play(() => {
    slip = slip_for(enrolled("Ann Lee"))
    expect anonymous().send(Server.slip_passwords.set_first(slip.code, "short")) fails e
      and e.field == "password"
    _ = use_slip(slip)
  })
}

test "a new slip, an invitation or a removal ends all that came from an earlier slip" {
  (ending, is_used) = (each("slip", "invitation", "removal"), each(true, false))
  play(() => {
    ann = enrolled("Ann Lee")
    slip = slip_for(ann)
    holder = if is_used { some(use_slip(slip)) } else { none }
    match ending {
      "slip" => _ = slip_for(ann)
      "invitation" => admin().send(Server.invitations.send(ann, "ann@example.com"))
      else => take_off_roll(ann)
    }

    expect use_slip(slip) fails e and e.field == "code"
    expect anonymous().send(Server.account.sign_in(slip.sign_in_name, "a-password")) fails _
    if holder is some(it) {
      expect it.client.send(Server.account.me()) fails e and e.kind is :signed_out
      expect anonymous().send(recovery_by(it)) fails e and e.message == no_match
    }
  })
}

test "printing all at once leaves a slip working, and whoever is waiting, however long" {
  play(() => {
    holder = use_slip(slip_for(enrolled("Ann Lee")))
    wait(day * 31)
    slip = slip_for(enrolled("Ed Orr"))
    expect admin().send(Server.slips.print_all()).sheets.is_empty()
    _ = use_slip(slip)
    anonymous().send(Server.account.sign_in(holder.sign_in_name, "a-password"))
  })
}

test "of two people who use one code at once, only one gets in" {
  play(() => {
    simulate(only: [], () => {
      slip = slip_for(enrolled("Ann Lee"))
      passwords = ["first-password", "second-password"]
      replies = tasks.map_index(2, i => {
        anonymous().post_call(Server.slip_passwords.set_first(slip.code, passwords[i])).status()
      })

      expect replies.sorted() == [200, 400]
      for i, password in passwords {
        signing_in = anonymous().post_call(Server.account.sign_in(slip.sign_in_name, password))
        expect (signing_in.status() == 200) == (replies[i] == 200)
      }
    })
  })
}

// ## A lost password

test "a recovery code doesn't skip the witness, and isn't kept" {
  play(() => {
    (ann, since) = (enrolled("Ann Lee"), checkpoint())
    holder = use_slip(slip_for(ann))
    keys = anonymous().send(recovery_by(holder))
    signing_in = Server.account.sign_in(keys.sign_in_name, "another-password")
    again = scenarios.as_user("ann").with_login(anonymous().post_call(signing_in))
    expect again.send(Server.account.me()) fails e and e.code == "waiting"
    expect again.send(Server.witnesses.own_number()) == holder.number
    for code in [holder.recovery_code, keys.recovery_code] {
      expect count_files_containing(code) == 0 and not since.was_logged(code)
    }
  })
}

test "only an account's own latest code resets it, and every other try gets the same answer" {
  password = each("another-password", "short")
  play(() => {
    ruth = joined("Ruth Orr", role: :volunteer)
    (ann, cy) =
      (joined_by_slip(enrolled("Ann Lee"), ruth), joined_by_slip(enrolled("Cy Fox"), ruth))
    (di, slip) = (joined_by_slip(enrolled("Di Fox"), ruth), slip_for(enrolled("Ed Orr")))
    _ = anonymous().send(recovery_by(cy))
    admin().send(Server.accounts.set_disabled(di.account, true))
    tries: List<(Text, Text)> = [
      ("nobody.0000", ann.recovery_code),
      (ann.sign_in_name, ""),
      (ann.sign_in_name, di.recovery_code),
      (cy.sign_in_name, cy.recovery_code),
      (di.sign_in_name, di.recovery_code),
      (slip.sign_in_name, slip.code),
      ("ruth@example.com", ""),
    ]

    for (name, code) in tries {
      expect anonymous().send(Server.slip_passwords.recover(name, code, password)) fails e
        and (e.kind, e.message, e.field, e.code) == (:invalid, no_match, none, none)
    }
  })
}

test "of two people who use one recovery code at once, only one sets the password" {
  play(() => {
    simulate(only: [], () => {
      holder = use_slip(slip_for(enrolled("Ann Lee")))
      replies = tasks.map_index(2, _ => anonymous().post_call(recovery_by(holder)).status())
      expect replies.sorted() == [200, 400]
    })
  })
}

test "Ann forgets her password, and sets another by her recovery code" with test_tabs {
  is_signed_in_there = each(false, true)
  play(() => {
    id = enrolled("Ann Lee")
    ann = joined_by_slip(id, joined("Ruth Orr", role: :volunteer))
    Parishioner { id, client: ann.client }.choose(all_to(:members))
    tab = if is_signed_in_there {
      ann.client.open_tab("/forgot-password")
    } else {
      open_tab("/forgot-password")
    }

    tab.type("Email or sign-in name", ann.sign_in_name)
    tab.click("Send a link")
    expect tab.screen().contains("If that address has an account, a link is on its way.")

    tab.click("Joined by slip? Use your recovery code")
    tab.type("Sign-in name", ann.sign_in_name.upper_ascii())
    tab.type("Recovery code", ann.recovery_code)
    tab.type("New password", "a-newer-password")
    tab.click("Set password")
    wait(1m)
    recovery_code = copy tab.texts(css(".recovery"))[0]
    expect tab.is_visible(recovery_code) and recovery_code != ann.recovery_code
    expect ann.client.send(Server.account.me()) fails e and e.kind is :signed_out
    expect anonymous().send(recovery_by(ann)) fails e and e.message == no_match
    expect anonymous().send(Server.account.sign_in(ann.sign_in_name, "a-password")) fails _

    tab.click("I've written them down")
    tab.type("Email or sign-in name", ann.sign_in_name)
    tab.type("Password", "a-newer-password")
    tab.click("Sign in")
    expect tab.texts(css("h3")) == ["Lee"]
    _ = anonymous().send(recovery_by(Holder { ..ann, recovery_code }))
  })
}

test "if the reply with the recovery code is lost, she's told, and her password works"
    with test_tabs {
  play(() => {
    (slip, tab) = (slip_for(enrolled("Ann Lee")), open_tab("/slip"))
    tab.type("Code on your slip", slip.code)
    tab.type("Choose a password", "a-password")
    tab.set_network(:lost_reply(1))
    tab.click("Set password")
    wait(1m)
    expect tab.screen().contains("That was saved, but the server's reply was lost.")
    anonymous().send(Server.account.sign_in(slip.sign_in_name, "a-password"))
  })
}

// ## A changed password

fn change_from(old_password: Str) -> calls.ExportCall<Text?> {
  Server.account.change_password(old_password, "a-newer-password")
}

fn ann_by_slip() -> Holder {
  joined_by_slip(enrolled("Ann Lee"), joined("Ruth Ray", role: :volunteer))
}

fn change_by_form(tab: BrowserTab, old_password: Str, new_password: Str) {
  tab.type("Current password", old_password)
  tab.type("New password", new_password)
  tab.click("Change password")
}

test "changing her password shows Ann a new recovery code once, and ends the old" with test_tabs {
  play(() => {
    (ann, since) = (ann_by_slip(), checkpoint())
    tab = ann.client.open_tab("/account")
    change_by_form(tab, "a-password", "a-newer-password")
    wait(1m)
    [recovery_code] = tab.texts(css(".recovery")) else panic("she's shown one code")
    expect tab.is_visible("Your password has been changed.") and tab.is_visible(recovery_code)
    expect count_files_containing(recovery_code) == 0 and not since.was_logged(recovery_code)
    tab.reload()
    expect tab.is_visible("Change password") and tab.count(css(".recovery")) == 0

    expect anonymous().send(recovery_by(ann)) fails e
      and (e.kind, e.message, e.field, e.code) == (:invalid, no_match, none, none)
    _ = anonymous().send(recovery_by(Holder { ..ann, recovery_code }))
    anonymous().send(Server.account.sign_in(ann.sign_in_name, "another-password"))
  })
}

test "a change of password that's refused leaves the recovery code as it was" {
  (old_password, new_password) = each(("a-wrong-one", "a-newer-password"), ("a-password", "short"))
  play(() => {
    ann = ann_by_slip()
    expect ann.client.send(Server.account.change_password(old_password, new_password)) fails _
    _ = anonymous().send(recovery_by(ann))
  })
}

test "someone who joined by email is shown no code, and nobody else's changes" with test_tabs {
  play(() => {
    ann = ann_by_slip()
    tab = parish.signed_in("ruth").open_tab("/account")
    change_by_form(tab, "a-password", "a-newer-password")
    expect tab.is_visible("Your password has been changed.")
    expect not tab.screen().contains("recovery")
    _ = anonymous().send(recovery_by(ann))
  })
}

test "of a change and a recovery at once, one sets the password, and only its code works" {
  play(() => {
    simulate(only: [], () => {
      ann = ann_by_slip()
      new_codes = tasks.map_index(2, i => {
        if i == 0 {
          return ann.client.send(change_from("a-password")) catch _ { none }
        }

        some(anonymous().send(recovery_by(ann)).recovery_code) catch _ { none }
      })

      [recovery_code] = new_codes.filter_map(it => it) else panic("only one gets through")
      password = if new_codes[0] is none { "another-password" } else { "a-newer-password" }
      anonymous().send(Server.account.sign_in(ann.sign_in_name, password))
      expect anonymous().send(recovery_by(ann)) fails e and e.message == no_match
      _ = anonymous().send(recovery_by(Holder { ..ann, recovery_code }))
    })
  })
}

test "if the reply to a change is lost, the old code has ended, and another change gives one"
    with test_tabs {
  play(() => {
    ann = ann_by_slip()
    tab = ann.client.open_tab("/account")
    tab.set_network(:lost_reply(1))
    change_by_form(tab, "a-password", "a-newer-password")
    wait(1m)
    expect anonymous().send(recovery_by(ann)) fails e and e.message == no_match

    tab.type("Email or sign-in name", ann.sign_in_name)
    tab.type("Password", "a-newer-password")
    tab.click("Sign in")
    expect tab.screen().contains("If you aren't shown a new one, change your password again.")
    change_by_form(tab, "a-newer-password", "the-newest-password")
    _ = anonymous()
      .send(recovery_by(Holder { ..ann, recovery_code: tab.texts(css(".recovery"))[0] }))
  })
}
