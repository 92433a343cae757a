expect phone_fingerprint("+1 (217) 555-0100") == phone_fingerprint("555.0100")
expect phone_fingerprint("555-0100") != phone_fingerprint("555-0101")
expect child_fingerprints("Zoë, MIA (5) and Theo") == ["child zoe", "child mia", "child theo"]

test "only a child's name brings a narrow say" (details: Home) {
  expect child_fingerprints(details.children).all(it => reach_of(it) is :children)
  expect home_fingerprints(Home { ..details, children: "" }).all(it => reach_of(it) is :everything)
}
