// Who is recognized when they come back to the roll, after any mix of invitations and slips.
import calls { Edit }
import server/scenarios
import ../share/choices { Choices }
import ./invitations
import ./lees { elm_street }
import ./main { play }
import ./parish {
  Parishioner, admin, all_to, as_member, enrolled, invited, joined, name_from, ordain, person,
  printed, slip_for, take_off_roll,
}
import ./roll
import ./witnesses

with scenarios

// Ann allows only clergy, and lives with Bo, who hasn't joined. Returns a witness, and Bo's id.
fn bo_yet_to_join() -> (Parishioner, Text) {
  (thomas, ann) = (joined("Thomas Ray"), joined("Ann Lee"))
  ordain(thomas.id)
  ann.choose(Choices {})
  ann.save_home(elm_street)
  (thomas, enrolled("Bo Lee", beside: ann.id))
}

fn invite(id: Str, login: Str) {
  admin().send(Server.invitations.send(id, "{login}@example.com"))
}

// Has them allow the booklet and type Ann's details, and returns their line in it.
fn Parishioner.retypes(self) -> Text {
  @choose(all_to(:booklet))
  @save_home(elm_street)
  line = copy (printed().first() else panic("their name is allowed"))
  @choose(Choices {})
  line
}

test "someone who had a slip and then joined by email is recognized by either" {
  is_back_by_slip = each(true, false)
  play(() => {
    (thomas, bo) = bo_yet_to_join()
    _ = slip_for(bo)
    take_off_roll(invited(bo, "bo").id)
    back = if is_back_by_slip { as_member(enrolled("Bo Lee"), thomas) } else { joined("Bo Lee") }
    expect back.retypes() == "Bo Lee"
  })
}

test "someone who was invited and then joined by slip is recognized by his last address alone" {
  play(() => {
    (thomas, bo) = bo_yet_to_join()
    if each(false, true) { invite(bo, "cy") }
    invite(bo, "bo")
    take_off_roll(as_member(bo, thomas).id)
    expect joined("Bo Lee").retypes() == "Bo Lee"
    expect joined("Cy Fox").retypes() == "Cy Fox, 12 Elm Street, 555-0100, Mia"
  })
}

test "an invitation that was never used is enough to recognize someone, under any name" {
  play(() => {
    (_, bo) = bo_yet_to_join()
    invite(bo, "bo")
    take_off_roll(bo)
    since = scenarios.checkpoint()
    robert = admin().send(Server.roll.add(name_from("Robert Fox"), "BO@example.com", none))
    parish.accept_invitation("BO", since)
    expect Parishioner { id: robert, client: parish.signed_in("BO") }.retypes() == "Robert Fox"
  })
}

test "someone who was invited, and was waiting on a slip over a restart, is recognized by either" {
  is_back_by_slip = each(true, false)
  play(() => {
    (thomas, bo) = bo_yet_to_join()
    invite(bo, "bo")
    holder = parish.use_slip(slip_for(bo))
    scenarios.kill()
    scenarios.start([])
    expect thomas.client.send(Server.witnesses.vouch(holder.account, holder.number)) is :joined
    take_off_roll(bo)
    back = if is_back_by_slip { as_member(enrolled("Bo Lee"), thomas) } else { joined("Bo Lee") }
    expect back.retypes() == "Bo Lee"
  })
}

type Login = bo | cy
type Surname = lee | kim
type Step = invite(Login) | print_slip | correct_name(Surname)
type Steps = List<Step> where it.size <= 5

test "whoever leaves is known by his last address, and by name if he ever had a slip" (
  steps: Steps,
) {
  set_time_limit(5m)
  play(() => {
    (thomas, bo) = bo_yet_to_join()
    var last_login: Login? = none, on_slip: Surname? = none, on_roll = Surname.lee
    for step in steps {
      match step {
        :invite(login) => {
          invite(bo, login.name)
          last_login = login
        }
        :print_slip => {
          _ = slip_for(bo)
          on_slip = on_roll
        }
        :correct_name(surname) => {
          change = Edit.of(person(bo).name, name_from("Bo {surname.name}"))
          _ = admin().send(Server.roll.correct_name(bo, change))
          on_roll = surname
        }
      }
    }

    take_off_roll(bo)
    for login in Login.all {
      is_held_back = not invited(enrolled("Bo Lee"), login.name).retypes().contains("Elm")
      expect is_held_back == (last_login == login)
    }

    for surname in Surname.all {
      is_held_back = not as_member(enrolled("Bo {surname.name}"), thomas).retypes().contains("Elm")
      expect is_held_back == (on_slip is some(printed_as) and [printed_as, on_roll].has(surname))
    }
  })
}
