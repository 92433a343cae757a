import random
import ../share/home { Home }
import ./fingerprints

expect opening_words(" 12, ÉLM Street\nSpringfield") == opening_words("12 Elm St")
expect opening_words("12 Elm St") != opening_words("14 Elm St")
expect opening_words(" ") is none

// The claims take it from here: details with a fingerprint in common bring their says.
fn is_same_address(one: Str, other: Str) -> Bool {
  known = fingerprints.of_home(Home { address: one })
  fingerprints.of_home(Home { address: other }).any(it => known.has(it))
}

test "each reading finds an address that the other two miss" {
  pairs = [
    ("Rose Cottage, Mill Lane", "Rose Cottage, Millbrook"),
    ("12345 Elm Street", "Flat 2, 12345 Elm Street"),
    ("12 Elm Street", "Apt B-4, 12 Elm Street"),
  ]

  found_by = pairs.map(((one, other)) => {
    (
      opening_words(one) == opening_words(other),
      first_house(one) is some(house) and first_house(other) == house,
      places(one).any(it => places(other).has(it)),
    )
  })

  expect found_by == [(true, false, false), (false, true, false), (false, false, true)]
}

const before_street: List<Text> = [
  "", "No. ", "Apt 2, ", "Apt. 2B ", "Apt #2, ", "#2, ", "Flat 2\n", "Unit B, ", "Garden Flat, ",
  "2nd Floor, ", "Rose Cottage, ", "Flat 2, Rose Court, ", "c/o Lee, ",
]

const after_street: List<Text> = ["", " St", " Street, Apt 2", " St #2\nSpringfield, IL 62701"]

// Returns ordinary ways to write a house's address.
fn spellings(number: Int, street: Str) -> List<Text> {
  houses: List<Text> = ["{number}", "{number}A", "{number} a", "{number} N.", "{number} North"]
  before_street.flat_map(start => {
    houses.flat_map(house => after_street.map(end => "{start}{house} {street}{end}"))
  })
}

test "a house is recognized however it's written, and isn't taken for a neighbor's" (number: u16) {
  for spelling in spellings(number, "Elm") {
    expect is_same_address(spelling, "{number} Elm St")
    expect is_same_address(spelling, "Room 9, {number} ELM Street")
    expect not is_same_address(spelling, "{Int(number) + 2} Elm St, Springfield, IL 62701")
    expect not is_same_address(spelling, "{number} Ash St, Springfield, IL 62701")
  }
}

const before_box: List<Text> = [
  "Box ", "Box No. ", "PO Box ", "PO Box #", "PO Box, ", "P.O. Box ", "p. o. box\n", "P.O.Box",
  "POBox ", "P.O.B. ", "Post Box ", "Post Office Box ", "Post Office Box Number ",
]

fn box_spellings(number: Str) -> List<Text> {
  ends: List<Text> = ["", " Springfield", ", Springfield, IL 62701"]
  before_box.flat_map(start => ends.map(end => "{start}{number}{end}"))
}

test "post office boxes are the same just when their numbers are, however they're written" (
  one: u16,
  other: u16,
) {
  for his in box_spellings("{one}") {
    expect box_spellings("{one}").all(hers => is_same_address(his, hers))
    expect box_spellings("{other}").all(hers => is_same_address(his, hers) == (one == other))
  }
}

test "a box may have a letter, and a street isn't taken for a box" {
  expect is_same_address("PO Box A", "P.O. Box A") and not is_same_address("PO Box A", "PO Box B")
  expect is_same_address("PO Box 12A", "P.O. Box 12 a")
  expect not is_same_address("Boxwood Lane", "Boxwood Court")
}

test "a postal code isn't taken for a house number" {
  expect not is_same_address("Hauptstrasse 5, 10115 Berlin", "Gartenweg 9, 10115 Berlin")
  expect not is_same_address("Rose Cottage, Springfield, IL 62701", "Mill Farm, IL 62701")
}

// What an address may have beside its houses and boxes.
const other_parts: List<Text> = [
  "Apt B-4", "Apt No. 4", "Flat 2/1", "4B", "#7", "Building 3", "2nd Floor", "Block 3 Apt 4",
  "Rose Cottage", "c/o Lee", "Box Hill", "Millbrook", "IL 62704", "10115 Berlin", "N1 1AA UK",
]

const before_house: List<Text> = ["", "No. ", "#", "4/", "Apt B-4 ", "Garden Flat ", "Flat 2 "]
const streets: List<Text> = ["Elm Street", "N. Main St", "5th Avenue", "Box Lane", "Flat Rock Rd"]

fn pick(edit rng: random.Rng, choices: [Text]) -> Text { copy choices[rng.below(choices.size)] }

// Returns a house or a box with this number, written plainly and in some other way.
fn draw_place(edit rng: random.Rng, number: Int) -> (Text, Text) {
  if rng.below(3) == 0 {
    return ("PO Box {number}", "{pick(edit rng, before_box)}{number}")
  }

  (start, street) = (pick(edit rng, before_house), pick(edit rng, streets))
  ("{number} {street}", "{start}{number}{pick(edit rng, ["", "A", " a"])} {street}")
}

test "the first three houses or boxes count wherever they stand, and nothing else does" (
  seed: u32,
) {
  var rng = random.new(u64(seed))
  for _ in 0..20 {
    lowest = 10 + rng.below(9_985)
    places = List.filled_by(1 + rng.below(5), i => draw_place(edit rng, lowest + i))
    others = List.filled_by(rng.below(4), _ => pick(edit rng, other_parts))
    var parts = places.map(it => it.1)
    for other in others { parts.insert(rng.below(parts.size + 1), other) }
    separator = pick(edit rng, [", ", ",", "\n"])
    address = parts.join(separator)
    for (plain, _) in places[..min(3, places.size)] { expect is_same_address(address, plain) }

    // Its first two words and its first number may count too, so one try tests at most five.
    expect fingerprints.of_home(Home { address }).size <= 5
    if places.size > 3 and others.is_empty() and places[0].0 == places[0].1 {
      expect not places[3..].any(it => is_same_address(address, it.0))
    }

    neighbors = [lowest, lowest + 1].map(it => (["{it} 5th Avenue"] + others).join(separator))
    expect not is_same_address(neighbors[0], neighbors[1])
  }
}

expect is_same_address("12 N 300 W", "Apt B-4, 12 N 300 W")
expect is_same_address("12 Elm Street, P.O. Box AB", "PO Box AB")
expect not is_same_address("PO Box 44 Millbrook", "44 Millbrook Road")

test "the comparison has the limits that README.md gives" {
  missed = ["12 Northwest Main Street", "Rose Cottage, 12, Main Street"]
  for retyped in missed { expect not is_same_address("12 NW Main Street", retyped) }
  expect not is_same_address("Elm Street 12, Town", "Flat 2, Elm Street 12, Town")
  expect not is_same_address("12345 Elm Street", "Apt B-4, 12345 Elm Street")
  for end in [", 8001 Zürich", " Apt 4 Millbrook"] {
    expect is_same_address("12 Elm Street{end}", "9 Ash Way{end}")
  }
}

// Each start compares every saved address, so an odd one mustn't stop it.
test "any address with a word in it is recognized as itself" (address: home.Address) {
  expect is_same_address(address, address) == not words_of(address).is_empty()
}
