import calls { Edit, Seen }
import tasks
import test_tabs { css, open_tab }
import server/scenarios { anonymous, becomes_true }
import ../share/choices { Choices }
import ../share/home { Home }
import ./account
import ./accounts
import ./directory
import ./homes
import ./invitations
import ./listing
import ./main { play }
import ./parish {
  Holder, Parishioner, account_id, admin, all_to, enrolled, joined, move, on_roll, ordain, person,
  printed, slip_for, use_slip,
}
import ./roll
import ./slip_passwords
import ./slips

with scenarios

// Ruth is a volunteer, and Thomas is clergy. Bo lives with Ann, who has no email address.
pub data Cast { ruth: Parishioner, thomas: Parishioner, bo: Parishioner, ann: Text }

pub fn cast() -> Cast {
  (ruth, thomas, bo) =
    (joined("Ruth Orr", role: :volunteer), joined("Thomas Ray"), joined("Bo Lee"))
  ordain(thomas.id)
  ann = enrolled("Ann Lee", beside: bo.id)
  bo.choose(all_to(:booklet))
  bo.save_home(Home { address: "12 Elm St", phone: "555-0100" })
  Cast { ruth, thomas, bo, ann }
}

// Ruth prints Ann's slip, and it's used.
fn Cast.start_waiting(self) -> Holder {
  use_slip(@ruth.client.send(Server.slips.print(@ann)).sheets[0])
}

fn wrong_for(holder: Holder) -> TypedNumber {
  if holder.number == "000000" { "000001" } else { "000000" }
}

test "Ann joins by slip, and the Lees reach the booklet once she has chosen" {
  play(() => {
    the = cast()
    holder = the.start_waiting()
    expect the.thomas.client.send(Server.witnesses.waiting()) == [
      Waiting { account: holder.account, name: "Ann Lee", housemates: ["Bo Lee"], objection: none },
    ]
    expect the.thomas.client.send(Server.witnesses.vouch(holder.account, holder.number)) is :joined
    expect printed() == ["Bo Lee"] and on_roll(the.ann).stage is :joined
    expect holder.client.send(Server.witnesses.own_number()) is none

    ann = Parishioner { id: the.ann, client: holder.client }
    ann.choose(all_to(:booklet))
    expect printed() == ["Ann Lee, Bo Lee, 12 Elm St, 555-0100"]
    ann.client.send(Server.homes.ask(person(ann.id).household))
    expect the.bo.client.send(Server.homes.mine()).askers.map(it => it.email)
      == [holder.sign_in_name]
    expect admin()
        .send(Server.accounts.list())
        .filter(it => it.name == "Ann Lee")
        .map(it => it.email)
      == [holder.sign_in_name]
  })
}

test "whoever is waiting can read and change nothing, even as clergy, and gets no role" {
  play(() => {
    the = cast()
    holder = the.start_waiting()
    ordain(the.ann)
    (ann, household) = (holder.client, person(the.ann).household)
    replies = [
      ann.post_call(Server.account.me()),
      ann.post_call(Server.account.change_password("a-password", "another-password")),
      ann.post_call(Server.directory.list()),
      ann.post_call(Server.directory.clergy()),
      ann.post_call(Server.listing.mine()),
      ann.post_call(Server.listing.choose(Edit.of(Choices {}, all_to(:booklet)))),
      ann.post_call(Server.homes.mine()),
      ann.post_call(Server.homes.ask(household)),
      ann.post_call(Server.roll.list()),
      ann.post_call(Server.witnesses.waiting()),
      ann.post_call(Server.witnesses.vouch(holder.account, holder.number)),
    ]

    for reply in replies { expect reply.status() == 403 }
    expect admin().send(Server.accounts.set_role(holder.account, :volunteer)) fails e
      and e.message == "A witness has to vouch for them first."
    expect not admin().send(Server.accounts.list()).any(it => it.id == holder.account)

    _ = the.thomas.client.send(Server.witnesses.vouch(holder.account, holder.number))
    expect Parishioner { id: the.ann, client: ann }.reads()
      == ["Ann Lee, Bo Lee, 12 Elm St, 555-0100", "Ruth Orr", "Thomas Ray"]
    admin().send(Server.accounts.set_role(holder.account, :volunteer))
  })
}

test "neither the printer, a housemate nor a plain member can vouch, or use up a try" {
  play(() => {
    (the, cy) = (cast(), joined("Cy Fox"))
    holder = the.start_waiting()
    expect cy.client.send(Server.witnesses.waiting()) fails e and e.kind is :forbidden
    admin().send(Server.accounts.set_role(account_id(admin(), "bo"), :volunteer))
    for witness in [the.ruth, the.bo, cy] {
      for number in List.filled(5, wrong_for(holder)) + [holder.number] {
        expect witness.client.send(Server.witnesses.vouch(holder.account, number)) fails e
          and e.kind is :forbidden
      }
    }

    expect the.thomas.client.send(Server.witnesses.vouch(holder.account, wrong_for(holder)))
      == :wrong(4)
  })
}

test "a housemate can't make himself a witness by a move, though another volunteer's move does" {
  (moves_ann, is_his_move, is_used) = (each(true, false), each(true, false), each(true, false))
  play(() => {
    the = cast()
    admin().send(Server.accounts.set_role(account_id(admin(), "bo"), :volunteer))
    slip = slip_for(the.ann)
    early = if is_used { some(use_slip(slip)) } else { none }
    mover = if is_his_move { the.bo } else { the.ruth }
    moved = person(if moves_ann { the.ann } else { the.bo.id })
    mover.client.send(Server.roll.move(Seen.of(moved), none))
    holder = early else use_slip(slip)
    reply = the.bo.client.post_call(Server.witnesses.vouch(holder.account, holder.number))
    expect reply.status() == if is_his_move { 403 } else { 200 }
  })
}

test "four wrong numbers leave a slip working, and five end it" {
  wrong_count = each(4, 5)
  play(() => {
    the = cast()
    (holder, witnesses) = (the.start_waiting(), [the.thomas.client, admin()])
    for n in 1..=wrong_count {
      outcome = witnesses[n % 2].send(Server.witnesses.vouch(holder.account, wrong_for(holder)))
      expect outcome == if n < 5 { :wrong(5 - n) } else { :ended }
    }

    vouching = the.thomas.client.post_call(Server.witnesses.vouch(holder.account, holder.number))
    signing_in = anonymous().post_call(Server.account.sign_in(holder.sign_in_name, "a-password"))
    expect (vouching.status() == 200, signing_in.status() == 200)
      == (wrong_count == 4, wrong_count == 4)
    recovering =
      Server.slip_passwords.recover(holder.sign_in_name, holder.recovery_code, "another-password")
    expect (anonymous().post_call(recovering).status() == 200) == (wrong_count == 4)
    expect on_roll(the.ann).stage == if wrong_count == 4 { :joined } else { :needs_slip }
    expect admin().send(Server.slips.print_all()).sheets.size == wrong_count - 4
  })
}

test "a new slip ends the check number, and nothing replaces a slip that was vouched for" {
  play(() => {
    the = cast()
    (first, second) = (the.start_waiting(), the.start_waiting())
    expect the.thomas.client.send(Server.witnesses.vouch(first.account, first.number)) fails e
      and e.kind is :not_found
    expect the.thomas.client.send(Server.witnesses.vouch(second.account, first.number)) == :wrong(4)
    _ = the.thomas.client.send(Server.witnesses.vouch(second.account, second.number))

    expect the.ruth.client.send(Server.slips.print(the.ann)) fails e
      and e.message.contains("already joined")
    expect the.ruth.client.send(Server.invitations.send(the.ann, "mal@example.com")) fails e
      and e.message.contains("already joined")
    for _ in 0..5 {
      expect the.thomas.client.send(
        Server.witnesses.vouch(second.account, wrong_for(second))
      ) fails e and e.kind is :not_found
    }

    expect second.client.send(Server.account.me()).name == "Ann Lee"
  })
}

test "witnesses who guess at the same time get five guesses between them" {
  play(() => {
    simulate(only: [], () => {
      witnesses = ["Ruth Orr", "Vi Fry"].map(it => joined(it, role: :volunteer).client)
      holder = use_slip(slip_for(enrolled("Ann Lee")))
      guess = Server.witnesses.vouch(holder.account, wrong_for(holder))
      replies = tasks.map_index(8, i => witnesses[i % 2].post_call(guess).status())
      expect replies.sorted() == [200, 200, 200, 200, 200, 404, 404, 404]
    })
  })
}

test "a number that's typed as another slip is printed never lets both in" {
  play(() => {
    simulate(only: [], () => {
      (office, ruth, ann) = (admin(), joined("Ruth Orr", role: :volunteer), enrolled("Ann Lee"))
      holder = use_slip(slip_for(ann))
      replies = tasks.map_index(2, i => {
        if i == 0 { return office.post_call(Server.slips.print(ann)).status() }
        ruth.client.post_call(Server.witnesses.vouch(holder.account, holder.number)).status()
      })

      expect replies == [200, 404] or replies == [403, 200]
      expect (holder.client.post_call(Server.account.me()).status() == 200) == (replies[1] == 200)
    })
  })
}

// ## Through the page

test "Ann follows her slip's steps, and Thomas vouches for her" with test_tabs {
  play(() => {
    the = cast()
    slip = the.ruth.client.send(Server.slips.print(the.ann)).sheets[0]
    hers = open_tab("/", browser: "library")
    hers.click("join with a slip")
    hers.type("Code on your slip", slip.code)
    hers.type("Choose a password", "a-password")
    hers.click("Set password")
    expect hers.is_visible(slip.sign_in_name)
    hers.click("I've written them down")
    hers.type("Email or sign-in name", slip.sign_in_name)
    hers.type("Password", "a-password")
    hers.click("Sign in")
    number = copy hers.texts(css(".number"))[0]
    for address in ["/listing", "/account", "/roll", "/waiting", "/"] {
      hers.visit(address)
      expect hers.texts(css(".number")) == [number] and hers.count(css("a")) == 0
    }

    ruths = the.ruth.client.open_tab("/waiting", browser: "office")
    expect ruths.is_visible("You printed this slip, so someone else has to vouch.")
    his = the.thomas.client.open_tab("/", browser: "rectory")
    his.click("Waiting")
    expect his.screen().contains("Take a number only from that adult, face to face or by phone.")
    expect his.texts(css("article hgroup *")) == ["Ann Lee", "Lives with Bo Lee"]
    his.type("Check number", "12345")
    his.click("Vouch for Ann Lee")
    expect his.is_visible("Enter the six digits.")
    his.type("Check number", if number == "000000" { "000001" } else { "000000" })
    his.click("Vouch for Ann Lee")
    expect his.is_visible("That isn't their number. 4 tries left.")
    his.type("Check number", "{number[..3]} {number[3..]}")
    his.click("Vouch for Ann Lee")
    expect his.is_visible("Ann Lee has joined.") and his.is_visible("Nobody is waiting.")
    expect becomes_true(15s, () => hers.is_visible("Choose how you're listed"))

    hers.click("My listing")
    hers.click("Ask to see and edit them")
    notice = "Ann Lee, who signs in as {slip.sign_in_name}, asks"
    expect the.bo.client.open_tab("/listing").has_text(css(".notice"), notice)
  })
}

test "a wrong number whose reply is lost counts once, and the fifth is explained" with test_tabs {
  play(() => {
    the = cast()
    holder = the.start_waiting()
    (his, ruths) = (the.thomas.client.open_tab("/waiting"), the.ruth.client.open_tab("/roll"))
    expect ruths.is_visible("Waiting for a witness")
    for n in 1..=5 {
      his.set_network(:lost_reply(1))
      his.type("Check number", wrong_for(holder))
      his.click("Vouch for Ann Lee")
      answer = if n < 5 { "number. {5 - n} tr" } else { "so Ann Lee needs a new slip." }
      expect becomes_true(15s, () => his.screen().contains(answer))
      scenarios.wait(1s)
    }

    expect becomes_true(15s, () => ruths.is_visible("Needs a new slip"))
  })
}
