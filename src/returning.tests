// Who is recognized when they come back to the roll.
import calls { Edit }
import server/scenarios
import ../share/choices { Choices }
import ../share/home { Home }
import ./invitations
import ./lees { bo_beside, elm_street }
import ./listing { Personal }
import ./main { play }
import ./parish {
  Parishioner, admin, all_to, as_member, enrolled, invited, joined, name_from, ordain, person,
  printed, slip_for, take_off_roll,
}
import ./roll
import ./witnesses

with scenarios

// ## By email address

test "being taken off the roll and added again doesn't free what was shared" {
  play(() => {
    take_off_roll(bo_beside(enrolled("Ann Lee")).id)
    bo = if each(false, true) { joined("Bo Lee") } else { invited(enrolled("Bo Lee"), "BO") }
    bo.choose(all_to(:booklet))
    bo.save_phone("555-0100")
    bo.save_home(Home { address: "9 Ash Way" })
    expect printed() == ["Bo Lee, 9 Ash Way"]

    bo.save_home(elm_street)
    expect bo.reads() == ["Bo Lee"] and printed() == ["Bo Lee"]
  })
}

test "coming back into a household that already has a shared address brings its says there" {
  play(() => {
    take_off_roll(bo_beside(enrolled("Ann Lee")).id)
    di = joined("Di Orr")
    di.choose(all_to(:booklet))
    di.save_home(elm_street)
    bo = if each(false, true) {
      joined("Bo Lee", beside: di.id)
    } else {
      invited(enrolled("Bo Lee", beside: di.id), "bo")
    }

    bo.choose(all_to(:booklet))
    expect printed() == ["Bo Lee, Di Orr"]
  })
}

test "someone is recognized even if his email address was lent to another adult first" {
  play(() => {
    take_off_roll(bo_beside(enrolled("Ann Lee")).id)
    decoy = enrolled("Cy Moss")
    for login in ["bo", "cy"] {
      admin().send(Server.invitations.send(decoy, "{login}@example.com"))
    }

    bo = joined("Bo Lee")
    bo.choose(all_to(:booklet))
    bo.save_home(elm_street)
    expect printed() == ["Bo Lee"]
  })
}

test "someone who comes back as an admin is recognized by his email address" {
  play(() => {
    take_off_roll(bo_beside(enrolled("Ann Lee")).id)
    scenarios.kill()
    scenarios.start(["ADMIN_EMAIL=bo@example.com"])
    bo = Parishioner { id: "", client: parish.signed_in("bo") }
    bo.client.send(Server.roll.add_self(parish.name_from("Bo Lee")))
    bo.choose(all_to(:booklet))
    bo.save_home(elm_street)
    expect printed() == ["Bo Lee"]
  })
}

test "someone who comes back with another email address is a stranger" {
  play(() => {
    take_off_roll(bo_beside(enrolled("Ann Lee")).id)
    rob = joined("Rob Lee")
    rob.choose(all_to(:booklet))
    rob.save_home(elm_street)
    expect printed() == ["Rob Lee, 12 Elm Street, 555-0100, Mia"]
  })
}

test "someone who lived alone isn't held back by their own earlier choices" {
  play(() => {
    earlier = joined("Bo Lee")
    earlier.save_home(elm_street)
    take_off_roll(earlier.id)
    bo = joined("Bo Lee")
    bo.choose(all_to(:booklet))
    bo.save_phone("555-0100")
    expect printed() == ["Bo Lee 555-0100"]
  })
}

// ## By slip

test "someone who comes back by slip is known by their name, and a stranger isn't" {
  (new_name, is_known) =
    each(("ann lee", true), ("ÁNN  Le\u{301}e ", true), ("Ann Kim", true), ("Anne Lee", false))
  play(() => {
    the = witnesses.cast()
    ann = as_member(the.ann, the.thomas)
    before = Personal { name: name_from("Ann Lee"), phone: "" }
    renamed = Personal { ..before, name: name_from("Ann Kim") }
    _ = ann.client.send(Server.listing.save(Edit.of(before, renamed)))
    the.bo.choose(all_to(:clergy))
    take_off_roll(ann.id)

    back = as_member(enrolled(new_name), the.thomas)
    back.choose(all_to(:booklet))
    back.save_home(Home { address: "12 Elm St", phone: "555-0100" })
    name = name_from(new_name).full()
    entry = if is_known { name } else { "{name}, 12 Elm St, 555-0100" }
    expect printed() == [entry] and the.ruth.reads() == [entry]
  })
}

test "a slip for someone's old household gives her back her say, as an invitation would" {
  play(() => {
    the = witnesses.cast()
    cy = joined("Cy Fox", beside: the.bo.id)
    cy.choose(all_to(:booklet))
    _ = slip_for(the.ann)
    take_off_roll(the.ann)
    parish.move(cy.id)
    cy.save_home(Home { address: "12 Elm St" })
    expect printed() == ["Cy Fox, 12 Elm St", "Bo Lee"]

    _ = slip_for(enrolled("Ann Lee", beside: the.bo.id))
    expect printed() == ["Cy Fox", "Bo Lee"]
  })
}

// ## After a mix of invitations and slips

// Ann allows only clergy, and lives with Bo, who hasn't joined. Returns a witness, and Bo's id.
fn bo_yet_to_join() -> (Parishioner, Text) {
  (thomas, ann) = (joined("Thomas Ray"), joined("Ann Lee"))
  ordain(thomas.id)
  ann.choose(Choices {})
  ann.save_home(elm_street)
  (thomas, enrolled("Bo Lee", beside: ann.id))
}

fn invite(id: Str, login: Str) {
  admin().send(Server.invitations.send(id, "{login}@example.com"))
}

// Has them allow the booklet and type Ann's details, and returns their line in it.
fn Parishioner.retypes(self) -> Text {
  @choose(all_to(:booklet))
  @save_home(elm_street)
  line = copy (printed().first() else panic("their name is allowed"))
  @choose(Choices {})
  line
}

test "someone who had a slip and then joined by email is recognized by either" {
  is_back_by_slip = each(true, false)
  play(() => {
    (thomas, bo) = bo_yet_to_join()
    _ = slip_for(bo)
    take_off_roll(invited(bo, "bo").id)
    back = if is_back_by_slip { as_member(enrolled("Bo Lee"), thomas) } else { joined("Bo Lee") }
    expect back.retypes() == "Bo Lee"
  })
}

test "someone who was invited and then joined by slip is recognized by his last address alone" {
  play(() => {
    (thomas, bo) = bo_yet_to_join()
    if each(false, true) { invite(bo, "cy") }
    invite(bo, "bo")
    take_off_roll(as_member(bo, thomas).id)
    expect joined("Bo Lee").retypes() == "Bo Lee"
    expect joined("Cy Fox").retypes() == "Cy Fox, 12 Elm Street, 555-0100, Mia"
  })
}

test "an invitation that was never used is enough to recognize someone, under any name" {
  play(() => {
    (_, bo) = bo_yet_to_join()
    invite(bo, "bo")
    take_off_roll(bo)
    since = scenarios.checkpoint()
    robert = admin().send(Server.roll.add(name_from("Robert Fox"), "BO@example.com", none))
    parish.accept_invitation("BO", since)
    expect Parishioner { id: robert, client: parish.signed_in("BO") }.retypes() == "Robert Fox"
  })
}

test "someone who was invited, and was waiting on a slip over a restart, is recognized by either" {
  is_back_by_slip = each(true, false)
  play(() => {
    (thomas, bo) = bo_yet_to_join()
    invite(bo, "bo")
    holder = parish.use_slip(slip_for(bo))
    scenarios.kill()
    scenarios.start([])
    expect thomas.client.send(Server.witnesses.vouch(holder.account, holder.number)) is :joined
    take_off_roll(bo)
    back = if is_back_by_slip { as_member(enrolled("Bo Lee"), thomas) } else { joined("Bo Lee") }
    expect back.retypes() == "Bo Lee"
  })
}

type Login = bo | cy
type Surname = lee | kim
type Step = invite(Login) | print_slip | correct_name(Surname)
type Steps = List<Step> where it.size <= 5

test "whoever leaves is known by his last address, and by name if he ever had a slip" (
  steps: Steps,
) {
  set_time_limit(5m)
  play(() => {
    (thomas, bo) = bo_yet_to_join()
    var last_login: Login? = none, on_slip: Surname? = none, on_roll = Surname.lee
    for step in steps {
      match step {
        :invite(login) => {
          invite(bo, login.name)
          last_login = login
        }
        :print_slip => {
          _ = slip_for(bo)
          on_slip = on_roll
        }
        :correct_name(surname) => {
          change = Edit.of(person(bo).name, name_from("Bo {surname.name}"))
          _ = admin().send(Server.roll.correct_name(bo, change))
          on_roll = surname
        }
      }
    }

    take_off_roll(bo)
    for login in Login.all {
      is_held_back = not invited(enrolled("Bo Lee"), login.name).retypes().contains("Elm")
      expect is_held_back == (last_login == login)
    }

    for surname in Surname.all {
      is_held_back = not as_member(enrolled("Bo {surname.name}"), thomas).retypes().contains("Elm")
      expect is_held_back == (on_slip is some(printed_as) and [printed_as, on_roll].has(surname))
    }
  })
}
