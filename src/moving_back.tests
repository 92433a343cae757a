import server/scenarios
import ../share/choices { Choices }
import ../share/home { Home }
import ./homes
import ./lees { ash_way, bo_beside, elm_street, in_full, without_mia }
import ./main { play }
import ./parish {
  Parishioner, all_to, enrolled, joined, move, person, printed, start_afresh, take_off_roll,
}

with scenarios

// Ann hasn't chosen, and Cy lives there too. She's moved out, and then Bo takes the details away.
fn taken_while_out() -> (Parishioner, Parishioner, Parishioner) {
  ann = joined("Ann Lee")
  (bo, cy) = (bo_beside(ann.id), joined("Cy Fox", beside: ann.id))
  cy.choose(all_to(:booklet))
  for adult in [ann, bo] { move(adult.id) }
  bo.save_home(elm_street)
  expect printed() == ["Cy Fox", in_full]
  (ann, bo, cy)
}

test "moving someone back gives her a say over what was retyped while she was out" {
  play(() => {
    (ann, bo, cy) = taken_while_out()
    move(ann.id, beside: cy.id)
    expect bo.reads() == ["Cy Fox", "Bo Lee"] and printed() == ["Cy Fox", "Bo Lee"]

    ann.choose(Choices { address: :booklet })
    expect printed() == ["Cy Fox, 12 Elm Street", "Bo Lee, 12 Elm Street"]
  })
}

test "moving back gives a say after both households were started afresh, and other moves don't" {
  play(() => {
    (ann, bo, cy) = taken_while_out()
    for adult in [cy, bo] { start_afresh(adult.id) }
    bo.save_home(elm_street)
    move(ann.id, beside: enrolled("Di Orr"))
    expect printed() == ["Cy Fox", in_full]

    move(ann.id, beside: cy.id)
    expect bo.reads() == ["Cy Fox", "Bo Lee"] and printed() == ["Cy Fox", "Bo Lee"]
  })
}

test "moving someone back renews a say that she gave up, though a fresh start doesn't" {
  play(() => {
    (ann, bo, cy) = taken_while_out()
    move(ann.id, beside: cy.id)
    ann.client.send(Server.homes.give_up_say(person(bo.id).household, :everything))
    start_afresh(ann.id)
    expect printed() == ["Cy Fox", in_full]

    move(ann.id)
    move(ann.id, beside: cy.id)
    expect printed() == ["Cy Fox", "Bo Lee"]
  })
}

test "being taken off the roll and added there again counts as moving back" {
  play(() => {
    (ann, _, cy) = taken_while_out()
    take_off_roll(ann.id)
    _ = joined("Gran Fox", beside: cy.id)
    expect printed() == ["Cy Fox", in_full]

    _ = joined("Ann Lee", beside: cy.id)
    expect printed() == ["Cy Fox", "Bo Lee"]
  })
}

test "moving back follows details at second hand, even if whoever took them has left the roll" {
  play(() => {
    (ann, bo, cy) = taken_while_out()
    di = joined("Di Orr", beside: bo.id)
    di.choose(all_to(:booklet))
    move(di.id)
    di.save_home(elm_street)
    take_off_roll(bo.id)
    move(ann.id, beside: cy.id)
    expect printed() == ["Cy Fox", "Di Orr"]
  })
}

test "moving back gives no say where a detail came from, or over a stranger who has it too" {
  play(() => {
    (di, ed) = (joined("Di Orr"), joined("Ed Ray"))
    for adult in [di, ed] { adult.choose(all_to(:booklet)) }
    ed.save_home(elm_street)
    (bo, ann) = (bo_beside(di.id), enrolled("Ann Lee"))
    move(bo.id, beside: ann)
    bo.save_home(elm_street)
    move(ann)
    move(ann, beside: bo.id)
    expect printed()
      == ["Bo Lee", "Di Orr, 12 Elm Street, 555-0100, Mia", "Ed Ray, 12 Elm Street, 555-0100, Mia"]
  })
}

test "where only a child's name was taken, moving back hides only that" {
  play(() => {
    (ann, bo, cy) = taken_while_out()
    move(ann.id, beside: cy.id)
    cy.save_home(Home { children: "Mia" })
    move(bo.id, beside: cy.id)
    for adult in [ann, bo] { move(adult.id) }
    bo.save_home(ash_way)
    expect printed() == ["Cy Fox", "{without_mia}, Mia"]

    move(ann.id, beside: cy.id)
    expect printed() == ["Cy Fox", without_mia]
  })
}
