import ./lees { elm_street }

const open = Choices { name: :booklet, address: :booklet, phone: :booklet, children: :booklet }

fn resident(given: Str, family: Str, choices: Choices, phone: Str = "") -> Resident {
  Resident { name: Name { given, family }, choices, phone }
}

test "a hidden spouse's surname isn't in the heading" {
  ann = resident("Ann", "Abbot", Choices { ..open, name: :clergy }, phone: "555-0111")
  household = Household { residents: [resident("Bo", "Zane", open), ann], home: elm_street }
  expect entry(household, :clergy)?.heading() == "Abbot & Zane"
  expect entry(household, each(:members, :booklet))?.heading() == "Zane"
  expect entry(household, :booklet)?.address?.text == "12 Elm Street"
}

test "each shared detail stops at its most cautious sharer" {
  ann = resident("Ann", "Lee", Choices { ..open, address: :members })
  bo = resident("Bo", "Lee", Choices { ..open, phone: :clergy })
  household = Household { residents: [ann, bo], home: elm_street }
  shown = Audience.all.map(reader => {
    it = entry(household, reader) else panic("both are named")
    (it.address is not none, it.phone is not none, it.children is not none)
  })

  expect shown == [(true, true, true), (true, false, true), (false, false, true)]
}

test "a say over the children's names holds back nothing else, and any other holds back all" {
  reach = each(Reach.children, Reach.everything)
  absent = [Absent { choices: Choices {}, reach }]
  household = Household { residents: [resident("Bo", "Lee", open)], absent, home: elm_street }
  shown = entry(household, :members) else panic("he is named")
  expect shown.children is none
  expect [shown.address, shown.phone].all(it => (it is none) == (reach is :everything))
}

test "only clergy are told that something is confidential, and only if members can't see it" (
  household: Household,
) {
  if entry(household, each(:members, :booklet)) is some(shown) {
    details = [shown.address, shown.phone, shown.children] + shown.adults.map(it => it.phone)
    expect details.all(it => it?.is_confidential != true)
    expect shown.adults.all(it => not it.is_confidential)
  }

  for_clergy = entry(household, :clergy) else return
  for_members = entry(household, :members)
  expect for_clergy.adults.count(it => not it.is_confidential) == (for_members?.adults.size else 0)
  if for_clergy.address is some(address) {
    expect address.is_confidential == (for_members?.address is none)
  }
}

test "an address is confidential if nobody who lives there is listed" {
  ann = resident("Ann", "Lee", Choices { ..open, name: :clergy })
  household = Household { residents: [ann], home: elm_street }
  expect entry(household, :members) is none
  expect entry(household, :clergy)?.address?.is_confidential == true
}
