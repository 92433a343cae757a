// Plays random histories of moves and choices against the real server. After each step, it compares
// what members and the booklet show with a plain account of who has shared what. That account knows
// nothing of says, keepers' rows or traces.
import server/private_rows { Private }
import server/scenarios
import ../share/choices { Audience, Choices }
import ../share/entry { Entry }
import ../share/home { Home }
import ./booklet
import ./directory
import ./homes
import ./main { play }
import ./parish { Parishioner, admin, all_to, joined, person }

type Who = Int where 0 <= it <= 3

type Step =
  | choose(Who, Audience, Audience)  // These are for the name and for the address.
  | enter_address(Who)
  | move_in(Who, Who)
  | move_out(Who)
  | give_up_says(Who)
  | take_off_roll(Who)

data Character { user: Parishioner, name: Text, choices: Choices, house: Int?, tries: Int = 10 }

// `sharers` are all who have lived there, apart from those who have left and given up their say.
data House { id: Text, address: Text = "", sharers: Set<Int> = Set() }

data Story { cast: List<Character> = [], houses: List<House> = [], addresses_used: Int = 0 }

test "whatever is done, each name and address goes exactly as far as its sharers allow" (
  steps: [Step; 12],
) with scenarios {
  set_time_limit(5m)
  play(() => {
    var story = two_couples()
    for step in steps {
      story.take_step(step)
      office = admin()
      expect summary(office.send(Server.directory.list())) == story.expected(:members)

      lines = office.send(Server.booklet.preview()).sections.flat_map(it => it.lines)
      printed =
        lines.filter_map(line => if line is :listing(shown) { some(copy shown) } else { none })
      expect summary(printed) == story.expected(:booklet)
    }
  })
}

fn two_couples() -> Story {
  var story = Story {}
  for who, name in ["Ann Abbot", "Bo Byrne", "Cy Cole", "Di Dunn"] {
    user =
      joined(name, beside: if who % 2 == 1 { some(story.cast[who - 1].user.id[..]) } else { none })
    user.choose(all_to(:booklet))
    story.cast.push(Character { user, name, choices: all_to(:booklet), house: none })
    story.settle(who)
  }

  story.take_step(:enter_address(0))
  story.take_step(:enter_address(2))
  story.take_step(:choose(1, :members, :clergy))
  story
}

fn Story.take_step(edit self, step: Step) {
  who = match step {
    :choose(actor, _, _) | :enter_address(actor) | :move_in(actor, _) => actor
    :move_out(actor) | :give_up_says(actor) | :take_off_roll(actor) => actor
  }

  home = @cast[who].house else return
  user = copy @cast[who].user
  match step {
    :choose(_, name, address) => {
      @cast[who].choices = Choices { name, address }
      user.choose(@cast[who].choices)
    }
    :enter_address(_) => {
      if user.client.send(Server.homes.mine()).details is none { return }
      if @cast[who].tries == 0 {
        expect user.save_home(Home { address: "1 Too Many St" }) fails _
        return
      }

      @cast[who].tries -= 1
      @addresses_used += 1
      @houses[home].address = "{@addresses_used} Elm St"

      // Every home lists the same child, which must make no difference to its address.
      user.save_home(Home { address: @houses[home].address, children: "Mia" })
    }
    :move_in(_, host) => {
      if @cast[host].house is none { return }
      parish.move(user.id, beside: @cast[host].user.id)
      @settle(who)
    }
    :move_out(_) => {
      parish.move(user.id)
      @settle(who)
    }
    :give_up_says(_) => {
      for i in 0..@houses.size {
        user.client.send(Server.homes.give_up_say(@houses[i].id, :everything))
        if i != home { _ = @houses[i].sharers.swap_remove(who) }
      }
    }
    :take_off_roll(_) => {
      parish.take_off_roll(user.id)
      @cast[who].house = none
    }
  }
}

// Notes the household that the roll now has someone in.
fn Story.settle(edit self, who: Int) {
  id = person(@cast[who].user.id).household
  if not @houses.any(it => it.id == id) { @houses.push(House { id }) }
  house = @houses.find_where(it => it.id == id) else panic("it was just added")
  @cast[who].house = house
  @houses[house].sharers.add(who)
}

fn Story.expected(self, reader: Audience) -> List<Text> {
  var lines = List<Text>()
  for i, house in @houses {
    named = @cast.filter(it => it.house == i and Int(it.choices.name) >= Int(reader))
    if named.is_empty() { continue }
    is_allowed = house.sharers.all(who => Int(@cast[who].choices.address) >= Int(reader))
    lines.push(
      "{named.map(it => it.name).join(", ")}: {if is_allowed { house.address[..] } else { "" }}"
    )
  }

  lines.sorted()
}

fn summary(entries: [Entry]) -> List<Text> {
  entries.map(
    entry => "{entry.adults.map(it => it.name.full()).join(", ")}: {entry.address?.text else ""}"
  )
}

test "an adult's number is erased when they leave the roll, and a home when it empties" {
  var db = State {}
  for id in ["ann", "bo"] {
    db.adults.insert(id, Adult { name: parish.name_from(id), household: "lees" })
    db.phones.insert(id, Private(id, state.SavedPhone { number: "555-0100" }))
  }

  db.homes.insert("lees", Private("lees", state.SavedHome {
    details: Home { address: "12 Elm St" },
  }))

  remove(edit db, Moment.epoch(), "ann", known_as: [])
  expect db.phones.all().keys() == ["bo"] and db.homes.has("lees")
  move(edit db, Moment.epoch(), "bo", "new")
  expect not db.homes.has("lees")
}
