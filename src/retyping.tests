// Plays random histories in which the same few details are typed into different households, by
// adults who needn't have chosen. After each step, it checks what members and the booklet are shown
// from both sides: nothing gets past someone who lives where it was shared, and nothing is held
// back without a reason. The story knows nothing of says or traces.
//
// It calls the mutations without a server, so that it can try thousands of histories.
import calls { Edit }
import server/backend { fake_user }
import server/saved_state { fake_tx }
import ../share/choices { Audience, Choices }
import ../share/home { Home }
import ./access
import ./entries
import ./homes
import ./households
import ./listing
import ./parish { name_from }
import ./state { Adult, State }

type Who = Int where 0 <= it <= 3

const everyone: List<Int> = [0, 1, 2, 3]

// The two addresses and two numbers that are ever typed.
table Detail | text: Str   | is_address: Bool {
  elm        | "12 Elm St" | true
  ash        | "9 Ash Way" | true
  hundred    | "555-0100"  | false
  nines      | "555-0999"  | false
}

type Step =
  | give_up_says
  | choose(Audience, Audience)  // These are for the address and for the phone.
  | enter(Detail)
  | move_in(Who)
  | move_out
  | start_afresh
  | take_off_roll

// `choices` is none until they've chosen, and `house` once they're off the roll.
data Character { choices: Choices? = none, house: Int?, moved_out_of: Set<Int> = Set() }

// A household, which is still the same one after a fresh start. `may_limit` are those who have had
// any reason to hold its details back since then.
data House { home: Home = Home {}, has_had: Set<Detail> = Set(), may_limit: Set<Int> = Set() }

// The holder got this detail from the household that the sharer still lives in.
data Confidence { sharer: Int, holder: Int, detail: Detail }

data Story {
  db: State = State {},
  cast: List<Character> = [],
  houses: List<House> = [],
  confidences: Set<Confidence> = Set(),
  ids_used: Int = 0,
  now: Moment = Moment.epoch(),
}

test "wherever a detail is retyped, it's held back for those who live with it, and no further" (
  histories: [[(Who, Step); 30]; 8],
) {
  set_time_limit(5m)
  for history in histories {
    var story = two_households()
    for (who, step) in history {
      story.take_step(who, step)
      for reader in [Audience.members, Audience.booklet] { story.check(reader) }
    }
  }
}

// The first adult hasn't chosen, and lives with the second. The last two live together too.
fn two_households() -> Story {
  var story = Story { houses: [House {}, House {}] }
  story.db.adults.insert("reader", Adult { name: name_from("Vi"), household: "vi", account: "vi" })
  for who in everyone {
    story.db.adults.insert("{who}", Adult {
      name: name_from("Al"),
      household: "{who / 2}",
      account: "{who}",
    })

    story.cast.push(Character { house: who / 2 })
  }

  for who in [1, 2] { story.take_step(who, :choose(:booklet, :booklet)) }
  for detail in [Detail.elm, Detail.hundred] { story.take_step(1, :enter(detail)) }
  story
}

fn Story.take_step(edit self, who: Int, step: Step) {
  house = @cast[who].house else return
  (id, household) = ("{who}", @household_of(who))
  @now += 720h  // so that nobody runs out of tries
  var tx = fake_tx(id, @now)
  match step {
    :choose(address, phone) => {
      choices = Choices { name: :booklet, address, phone }
      _ = listing.choose(edit @db, edit tx, Edit.of(@db.choices_of(id), choices))
      @cast[who].choices = choices
    }
    :enter(detail) => {
      before = access.editable_home(@db, id) else return
      var home = copy before
      if detail.is_address { home.address = detail.text } else { home.phone = detail.text }
      @houses[house].home = homes.save(edit @db, edit tx, household, Edit.of(before, home))
    }
    :move_in(host) => {
      if @cast[host].house is none or @cast[host].house == house { return }
      households.move(edit @db, tx.now, id, @household_of(host))
      @leave(who, house, to: @cast[host].house)
    }
    :move_out => {
      households.move(edit @db, tx.now, id, @new_id())
      @houses.push(House {})
      @leave(who, house, to: @houses.size - 1)
    }
    :start_afresh => {
      households.start_afresh(edit @db, tx.now, household, @new_id())
      @houses[house] = House { has_had: @houses[house].has_had }
    }
    :give_up_says => {
      for key in @db.says.all().keys() { homes.give_up_say(edit @db, edit tx, key.0) }
      @confidences.retain(it => it.sharer != who)
    }
    :take_off_roll => {
      households.remove(edit @db, tx.now, id, email: none)
      @leave(who, house, to: none)
    }
  }

  for i in 0..@houses.size { @note_sharing(i) }
}

fn Story.new_id(edit self) -> Text {
  @ids_used += 1
  "new {@ids_used}"
}

fn Story.household_of(self, who: Int) -> Text {
  @db.adults.get("{who}")?.household else panic("not on the roll")
}

fn Story.leave(edit self, who: Int, house: Int, to: Int? = none) {
  @cast[who].house = to
  @cast[who].moved_out_of.add(house)
  @confidences.retain(it => it.sharer != who)
}

fn Story.residents(self, house: Int) -> List<Int> {
  everyone.filter(who => @cast[who].house == house)
}

fn Home.details(self) -> List<Detail> {
  Detail.all.filter(it => it.text == @address or it.text == @phone)
}

fn Story.note_sharing(edit self, house: Int) {
  residents = @residents(house)
  if residents.is_empty() { return }
  for who in residents { @houses[house].may_limit.add(who) }
  for detail in @houses[house].home.details() {
    @houses[house].has_had.add(detail)
    for sharer, character in copy @cast {
      own = character.house else continue
      if character.choices is not none or @houses[own].has_had.has(detail) {
        @houses[house].may_limit.add(sharer)
      }

      // A confidence passes to the holder's new housemates, unless the sharer was moved out of
      // that very household, whose fresh start may then end her say.
      is_passed_on = not character.moved_out_of.has(house)
        and residents.any(holder => @confidences.has(Confidence { sharer, holder, detail }))
      if own == house or is_passed_on {
        for holder in residents { @confidences.add(Confidence { sharer, holder, detail }) }
      }
    }
  }
}

fn Story.allows(self, who: Int, detail: Detail, reader: Audience) -> Bool {
  choices = @cast[who].choices else return false
  Int(if detail.is_address { choices.address } else { choices.phone }) >= Int(reader)
}

fn Story.check(self, reader: Audience) {
  viewer = access.viewer(@db, fake_user("vi")).narrowed_to(reader)
  for holder, character in @cast {
    house = @houses[character.house else continue]
    entry = entries.of_household(@db, viewer, @household_of(holder)) else continue
    for detail in house.home.details() {
      is_shown = entry.address?.text == detail.text or entry.phone?.text == detail.text
      betrayed = everyone.filter(sharer => {
        @confidences.has(Confidence { sharer, holder, detail })
          and not @allows(sharer, detail, reader)
      })

      if is_shown {
        expect betrayed == []
      } else {
        expect house.may_limit.any(who => not @allows(who, detail, reader))
      }
    }
  }
}
