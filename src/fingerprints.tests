expect of_phone("+1 (217) 555-0100") == of_phone("555.0100")
expect of_phone("555-0100") != of_phone("555-0101")
expect of_children("Zoë, MIA (5) and Theo") == [:child("zoe"), :child("mia"), :child("theo")]

test "only a child's name brings a narrow say" (details: Home) {
  expect of_children(details.children).all(it => it.reach() is :children)
  expect of_home(Home { ..details, children: "" }).all(it => it.reach() is :everything)
}

test "a fingerprint is saved as every release has saved it" {
  details = Home { address: "12 Elm St, PO Box 7", phone: "555-0100", children: "Mia" }
  expect of_home(details).map(it => it.stand_in())
    == ["address 12 elm", "address box 7", "phone 5550100", "child mia"]
}

fn are_read_back(details: Home) -> Bool {
  of_home(details).all(it => Fingerprint.from_stand_in(it.stand_in()) == it)
}

test "a fingerprint is the same once it's been saved and read back" (details: Home) {
  expect are_read_back(details)
}

expect are_read_back(Home {
  address: each("Box", "Box No.", "Box Number No", "Box Lane", "Boxwood"),
})
