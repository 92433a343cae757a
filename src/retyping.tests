// Plays random histories in which the same few details are typed into different households, or as
// an adult's own number, by adults who needn't have chosen. After each step, it checks what members
// and the booklet are shown from both sides: nothing gets past someone who shared it, and nothing
// is held back without a reason. The story knows nothing of says or traces. At the end, a restart
// has to change nothing.
//
// It calls the mutations without a server, so that it can try thousands of histories.
import calls { Edit }
import random
import server/backend { fake_user }
import server/saved_state { fake_tx }
import ../share/choices { Audience, Choices }
import ../share/home { Home }
import ./access
import ./entries
import ./homes
import ./households
import ./listing { Personal }
import ./parish { name_from }
import ./state { Adult, State, Trace }
import ./traces
import ./upgrades

type Actor = Int where 0 <= it <= 3
type Kind = address | phone | children

// All that is ever typed. The addresses begin as an early release's boxes did.
table Detail | text: Str                        | kind: Kind {
  elm        | "Post Office Cottage, 12 Elm St" | :address
  ash        | "PO Box 44, 9 Ash Way"           | :address
  hundred    | "555-0100"                       | :phone
  nines      | "555-0999"                       | :phone
  mia        | "Mia"                            | :children
  theo       | "Theo"                           | :children
}

type Step =
  | give_up_says
  | choose(address: Audience, phone: Audience, children: Audience)
  | enter(Detail)
  | enter_as_own(Detail)  // Anything but a number clears their own.
  | clear_home
  | let_others_in
  | move_in(Actor)
  | move_out
  | start_afresh
  | take_off_roll
  | come_back(Actor)  // They join that actor's household, or get a new one if there's none.

// One spell on the roll. `choices` is none until they've chosen, and `house` once it's over.
// `has_shared` has each detail that they've shared, with the house. `is_back` means that they have
// returned to their house, and have given nothing up since.
data Character {
  choices: Choices? = none,
  house: Int?,
  own_number: Detail? = none,
  moved_out_of: Set<Int> = Set(),
  has_shared: Set<(Detail, Int)> = Set(),
  is_back: Bool = false,
}

// A household, which is still the same one after a fresh start. `may_limit` are those who have had
// any reason to hold a kind of detail back since then, and `ever_limited` those who have at any
// time.
data House {
  home: Home = Home {},
  has_had: Set<Detail> = Set(),
  may_limit: Set<(Int, Kind)> = Set(),
  ever_limited: Set<(Int, Kind)> = Set(),
}

// The holder got this detail from a household that the sharer lived in.
data Confidence { sharer: Int, holder: Int, detail: Detail }

// `playing` has each actor's latest character. `if_never_left` has the confidences that each would
// be owed if they had stayed in the house that it's paired with.
data Story {
  db: State = State {},
  cast: List<Character> = [],
  playing: List<Int> = [0, 1, 2, 3],
  houses: List<House> = [],
  confidences: Set<Confidence> = Set(),
  if_never_left: Set<(Confidence, Int)> = Set(),
  ids_used: Int = 0,
  now: Moment = Moment.epoch(),
}

test "wherever a detail is retyped, it's held back for those who shared it, and no further" (
  histories: [(Opening, [(Actor, Step); 40]); 8],
) {
  set_time_limit(5m)
  for (opening, history) in histories { expect first_fault(opening, history) is none }
}

// Generated histories repeat themselves, and missed a leak that took four steps. These are drawn
// evenly.
test "retyped details are held back just as far as they should be, in evenly drawn histories" (
  seed: u32,
) {
  set_time_limit(5m)
  var rng = random.new(u64(seed))
  for _ in 0..50 {
    opening = Opening.all[rng.below(Opening.all.size)]
    history = List.filled_by(40, _ => draw_step(edit rng))
    expect shortest_fault(opening, history) is none
  }
}

fn draw_step(edit rng: random.Rng) -> (Actor, Step) {
  actors: List<Actor> = [0, 1, 2, 3]
  (actor, other) = (actors[rng.below(4)], actors[rng.below(4)])
  detail = Detail.all[rng.below(Detail.all.size)]
  audiences = List.filled_by(3, _ => Audience.all[rng.below(3)])
  rare: List<Step> = [
    :give_up_says,
    :choose(audiences[0], audiences[1], audiences[2]),
    :choose(:booklet, :booklet, :booklet),
    :clear_home,
    :let_others_in,
    :move_out,
    :start_afresh,
    :take_off_roll,
  ]

  common: List<Step> = [:enter(detail), :enter_as_own(detail), :move_in(other), :come_back(other)]
  steps = if rng.below(2) == 0 { rare } else { common }
  (actor, steps[rng.below(steps.size)])
}

// Returns a history's fault, if it has one, with just the steps that it needs.
fn shortest_fault(
  opening: Opening,
  history: [(Actor, Step)],
) -> (Text, Opening, List<(Actor, Step)>)? {
  fault = try first_fault(opening, history)
  for at in reverse 0..history.size {
    if shortest_fault(opening, history[..at] + history[at + 1..]) is some(found) { return found }
  }

  (fault, opening, history)
}

// Little is shown unless most have allowed it, so some histories begin that way. In `passed_on`,
// the details have already reached someone who never lived with the silent first actor. In
// `left_out`, that actor was moved out before they did.
table Opening | allowing: List<Actor> | objecting: List<Actor> {
  two_silent  | [1, 2]                | []
  one_silent  | [1, 2, 3]             | []
  one_against | [0, 1, 3]             | [2]
  passed_on   | [1, 2, 3]             | []
  left_out    | [1, 2, 3]             | []
}

// The first two actors live together, and so do the last two.
fn first_fault(opening: Opening, history: [(Actor, Step)]) -> Text? {
  var story = Story { houses: [House {}, House {}] }
  upgrades.catch_up(edit story.db, story.now)
  story.db.adults.insert("reader", Adult { name: name_from("Vi"), household: "vi", account: "vi" })
  for actor in 0..4 { story.enroll(actor, actor / 2, household: "{actor / 2}") }
  for actor in opening.allowing {
    story.take_step(actor, :choose(:booklet, :booklet, :booklet))
  }

  for actor in opening.objecting { story.take_step(actor, :choose(:clergy, :clergy, :clergy)) }
  for detail in [Detail.elm, :hundred, :mia] { story.take_step(1, :enter(detail)) }
  if opening is :passed_on {
    story.take_step(1, :move_in(2))
    for detail in [Detail.elm, :hundred, :mia] { story.take_step(2, :enter(detail)) }
    story.take_step(1, :move_out)
  }

  if opening is :left_out {
    story.take_step(3, :move_in(1))
    story.take_step(0, :move_out)
    story.take_step(1, :move_in(2))
    for detail in [Detail.elm, :hundred, :mia] { story.take_step(2, :enter(detail)) }
  }

  for (actor, step) in history {
    story.take_step(actor, step)
    for reader in [Audience.members, Audience.booklet] {
      if story.fault(reader) is some(fault) { return fault }
    }
  }

  var restarted = copy story.db
  upgrades.catch_up(edit restarted, story.now + 1h)
  if is_same_record(restarted, story.db) { none } else { "a restart changes what's saved" }
}

// Compares all that a start works on.
fn is_same_record(one: State, other: State) -> Bool {
  one.adults.all().values() == other.adults.all().values()
    and one.says.all().keys() == other.says.all().keys()
    and one.says.all().values() == other.says.all().values()
    and all_traces(one) == all_traces(other)
}

fn all_traces(db: State) -> List<List<Trace>> {
  traces.histories(db) + db.origins.all().keys().map(household => traces.origins_of(db, household))
}

// A character's number is also their id, their account and their first name.
fn Story.enroll(edit self, actor: Int, house: Int, household: Str = "") {
  id = "{@cast.size}"
  adult = Adult { name: name_from(id), household, account: id }
  households.add(edit @db, @now, id, adult, "{actor}@example.com")
  @playing[actor] = @cast.size
  @cast.push(Character { house })
}

fn Story.take_step(edit self, actor: Int, step: Step) {
  @now += 720h  // so that nobody runs out of tries
  if @cast[@playing[actor]].house is some(house) {
    @act(actor, house, step)
  } else if step is :come_back(host) {
    @come_back(actor, @playing[host])
  }

  for i in 0..@houses.size { @note_sharing(i) }
}

fn Story.act(edit self, actor: Int, house: Int, step: Step) {
  who = @playing[actor]
  (id, household) = ("{who}", @household_of(who))
  var tx = fake_tx(id, @now)
  match step {
    :choose(address, phone, children) => {
      choices = Choices { name: :booklet, address, phone, children }
      _ = listing.choose(edit @db, edit tx, Edit.of(@db.choices_of(id), choices))
      @cast[who].choices = choices
    }
    :enter(_) | :clear_home => {
      before = access.editable_home(@db, id) else return
      home = if step is :enter(detail) { before.having(detail) } else { Home {} }
      @houses[house].home = homes.save(edit @db, edit tx, household, Edit.of(before, home))
    }
    :enter_as_own(detail) => {
      @cast[who].own_number = if detail.kind is :phone { some(detail) } else { none }
      before = Personal { name: name_from(id), phone: access.own_phone(@db, id) }
      personal = Personal { ..before, phone: @cast[who].own_number?.text else "" }
      _ = listing.save(edit @db, edit tx, Edit.of(before, personal))
    }
    :let_others_in => {
      for other in @residents(house) {
        var asking = fake_tx("{other}", @now)
        homes.ask(edit @db, edit asking, household)
      }

      for asker in access.askers(@db, id) { homes.answer(edit @db, edit tx, asker.id, true) }
    }
    :move_in(other) => {
      host = @playing[other]
      if @cast[host].house is none or @cast[host].house == house { return }
      households.move(edit @db, tx.now, id, @household_of(host))
      @leave(who, house, to: @cast[host].house)
      @note_return(who)
    }
    :move_out => {
      households.move(edit @db, tx.now, id, @new_id())
      @houses.push(House {})
      @leave(who, house, to: @houses.size - 1)
    }
    :start_afresh => {
      households.start_afresh(edit @db, tx.now, household, @new_id())
      @houses[house].home = Home {}
      @houses[house].may_limit = Set()
    }
    :give_up_says => {
      for key in @db.says.all().keys() { homes.give_up_say(edit @db, edit tx, key.0, :everything) }
      @confidences.retain(it => it.sharer != who)
      @cast[who].is_back = false
    }
    :take_off_roll => {
      households.remove(edit @db, tx.now, id, [:email("{actor}@example.com")])
      @leave(who, house, to: none)
    }
    :come_back(_) => {}
  }
}

// They start with no choices, but still know all that they did.
fn Story.come_back(edit self, actor: Int, host: Int) {
  (earlier, who) = (@playing[actor], @cast.size)
  if @cast[host].house is some(house) {
    @enroll(actor, house, household: @household_of(host))
  } else {
    @houses.push(House {})
    @enroll(actor, @houses.size - 1, household: @new_id())
  }

  @cast[who].has_shared = copy @cast[earlier].has_shared
  for known in copy @confidences {
    if known.holder == earlier { @confidences.add(Confidence { ..known, holder: who }) }
  }

  for (known, house) in copy @if_never_left {
    if known.holder == earlier {
      @if_never_left.add((Confidence { ..known, holder: who }, house))
    }

    if known.sharer == earlier {
      @if_never_left.add((Confidence { ..known, sharer: who }, house))
    }
  }

  @note_return(who)
}

// Someone who comes back has a reason to limit any house that has had what they shared there.
fn Story.note_return(edit self, who: Int) {
  for (detail, house) in copy @cast[who].has_shared {
    if @cast[who].house != house { continue }
    @cast[who].is_back = true
    for edit other in @houses {
      if other.has_had.has(detail) { other.let_limit(who, detail.may_hide()) }
    }
  }
}

fn Story.new_id(edit self) -> Text {
  @ids_used += 1
  "new {@ids_used}"
}

fn Story.household_of(self, who: Int) -> Text {
  @db.adults.get("{who}")?.household else panic("not on the roll")
}

// Someone who is moved out is still owed their confidences, provided that they have chosen.
fn Story.leave(edit self, who: Int, house: Int, to: Int? = none) {
  @cast[who].house = to
  @cast[who].is_back = false
  @cast[who].moved_out_of.add(house)
  if to is none or @cast[who].choices is none { @confidences.retain(it => it.sharer != who) }
}

fn Story.residents(self, house: Int) -> List<Int> {
  @playing.filter(who => @cast[who].house == house)
}

fn Home.having(self, detail: Detail) -> Home {
  match detail.kind {
    :address => Home { ..self, address: detail.text }
    :phone => Home { ..self, phone: detail.text }
    :children => Home { ..self, children: detail.text }
  }
}

fn Home.details(self) -> List<Detail> { Detail.all.filter(it => @having(it) == self) }

// A child's name is no reason to hide anything else.
fn Detail.may_hide(self) -> List<Kind> {
  if @kind is :children { [:children] } else { Kind.all }
}

fn Story.note_sharing(edit self, house: Int) {
  residents = @residents(house)
  if residents.is_empty() { return }
  for who in residents { @houses[house].let_limit(who, Kind.all) }
  given_twice = Detail.all.filter(it => residents.count(who => @cast[who].own_number == it) > 1)
  for detail in @houses[house].home.details() + given_twice {
    @houses[house].has_had.add(detail)
    for who in residents { @cast[who].has_shared.add((detail, house)) }
    @note_if_never_left(house, residents, detail)
    for sharer, character in copy @cast {
      own = character.house else continue
      has_limited =
        @houses.any(it => it.has_had.has(detail) and it.ever_limited.has((sharer, detail.kind)))
      if (character.choices is not none and has_limited) or @houses[own].has_had.has(detail) {
        @houses[house].let_limit(sharer, detail.may_hide())
      }

      // A confidence passes to the holder's new housemates, unless the sharer was moved out of
      // that very household, whose fresh start may then end her say.
      is_passed_on = not character.moved_out_of.has(house)
        and residents.any(holder => @confidences.has(Confidence { sharer, holder, detail }))
      if own == house or is_passed_on {
        for holder in residents { @confidences.add(Confidence { sharer, holder, detail }) }
      }
    }
  }
}

fn Story.note_if_never_left(edit self, house: Int, residents: [Int], detail: Detail) {
  for sharer in copy @playing {
    for home in 0..@houses.size {
      is_owed = (home == house and @cast[sharer].has_shared.has((detail, house)))
        or residents.any(
          holder => @if_never_left.has((Confidence { sharer, holder, detail }, home))
        )
      if not is_owed { continue }
      for holder in residents {
        @if_never_left.add((Confidence { sharer, holder, detail }, home))
      }
    }
  }
}

fn House.let_limit(edit self, who: Int, kinds: [Kind]) {
  for kind in kinds {
    @may_limit.add((who, kind))
    @ever_limited.add((who, kind))
  }
}

fn Story.all_allow(self, limits: Set<(Int, Kind)>, detail: Detail, reader: Audience) -> Bool {
  limits.all(((who, kind)) => kind != detail.kind or @allows(who, detail, reader))
}

fn Story.allows(self, who: Int, detail: Detail, reader: Audience) -> Bool {
  choices = @cast[who].choices else return false
  Int(match detail.kind {
    :address => choices.address
    :phone => choices.phone
    :children => choices.children
  }) >= Int(reader)
}

fn Story.is_betrayal(self, holder: Int, detail: Detail, reader: Audience) -> Bool {
  @playing.any(sharer => {
    known = Confidence { sharer, holder, detail }
    is_owed_again = @cast[sharer].is_back
      and @cast[sharer].house is some(home)
      and @if_never_left.has((known, home))
    (@confidences.has(known) or is_owed_again) and not @allows(sharer, detail, reader)
  })
}

// Says what's wrong with what this reader is shown, if anything is.
fn Story.fault(self, reader: Audience) -> Text? {
  viewer = access.viewer(@db, fake_user("vi")).narrowed_to(reader)
  for holder, character in @cast {
    house = @houses[character.house else continue]
    entry = entries.of_household(@db, viewer, @household_of(holder)) else continue
    for detail in house.home.details() {
      if [entry.address, entry.phone, entry.children].any(it => it?.text == detail.text) {
        if @is_betrayal(holder, detail, reader) { return "{holder}'s home leaks {detail.text}" }
      } else if @all_allow(house.may_limit, detail, reader) {
        return "{holder}'s home has no reason to hide {detail.text}"
      }
    }

    listed = entry.adults.first_where(it => it.name.given == "{holder}") else continue
    number = character.own_number else continue
    is_objected_to = character.has_shared.any(((shared, place)) => {
      shared == number and not @all_allow(@houses[place].ever_limited, number, reader)
    })

    is_offered = @allows(holder, number, reader)
    if listed.phone is not none {
      if not is_offered or @is_betrayal(holder, number, reader) {
        return "{holder} leaks their number"
      }
    } else if is_offered and not is_objected_to {
      return "{holder} has no reason to hide their number"
    }
  }

  none
}
