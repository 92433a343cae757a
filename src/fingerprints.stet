// The few digits and words that a detail is compared by. Two details are taken to be the same if
// they have a fingerprint in common.
import text_search
import unicode
import ../share/home
import ../share/home { Home }
import ./state { Reach }

pub fn home_fingerprints(details: Home) -> List<Text> {
  (opening, street) = (address_fingerprint(details.address), street_fingerprint(details.address))
  found = [opening, street, phone_fingerprint(details.phone)].filter_map(it => it)
  Set.of(found + place_fingerprints(details.address)).keys() + child_fingerprints(details.children)
}

// This ignores punctuation, and a country or area code.
pub fn phone_fingerprint(phone: Str) -> Text? {
  digits = home.digits(phone)
  if digits.size < 7 { none } else { "phone {digits[digits.size - 7..]}" }
}

// The first two words usually name the house, however the rest is spelled. All boxes begin alike,
// so a box goes by its number.
pub fn address_fingerprint(address: Str) -> Text? {
  words = words_of(address)
  if words.is_empty() { return none }
  box_fingerprint(address) else "address {words[..min(2, words.size)].join(" ")}"
}

const box_labels: List<Text> = [
  "box", "po box", "p o box", "pobox", "pob", "p o b", "post box", "post office box",
]

// Returns none unless the address begins with a post office box.
pub fn box_fingerprint(address: Str) -> Text? {
  spelled = words_of(address).join(" ")
  for label in box_labels {
    rest = spelled.strip_prefix(label) else continue
    if rest.bytes.first() is not some(' ' | '0'..='9') { continue }
    number = try words_of(rest).first_where(it => it != "no" and it != "number")
    return "address box {if number[0].is_digit() { home.digits(number) } else { number }}"
  }

  none
}

const unit_words: List<Text> = ["apartment", "apt", "flat", "floor", "room", "suite", "unit"]
const compass_words: List<Text> = ["north", "south", "east", "west", "ne", "nw", "se", "sw"]

// Finds the number of the house and its street, even after a flat or the name of a building.
fn street_fingerprint(address: Str) -> Text? {
  spelled_out = address.replace("#", " unit ").replace("\n", ",")
  for part in spelled_out.split(',') {
    words = words_of(part)
    for at, word in words {
      if not word[0].is_digit() { continue }
      (number, earlier, later) = (home.digits(word), words[..at], words[at + 1..])
      if earlier.has("box") { return "address box {number}" }
      if earlier.last() is some(label) and unit_words.has(label) { continue }

      // If no street follows it, any later number is likely to be a postal code.
      street = try later.first_where(may_name_street)
      if street != "floor" { return "address {number} {street}" }
    }
  }

  none
}

fn may_name_street(word: Str) -> Bool { word.size > 1 and not compass_words.has(word) }

// Each is a guess at a hidden address, so without a limit, one try could test a whole street.
const most_places = 3

// Finds houses and boxes wherever they stand in an address.
fn place_fingerprints(address: Str) -> List<Text> {
  var found = List<Text>(), earlier = ""
  for part in address.replace("\n", ",").split(',') {
    words = words_of(part).filter(it => it != "no" and it != "number")
    for at, word in words {
      place = if is_box_number(earlier, words[..at], word) {
        box_fingerprint("box {word}")
      } else {
        box_fingerprint(word) else house_fingerprint(word, words[at + 1..])
      }

      if place is some(fingerprint) { found.push(fingerprint) }
      earlier += " {word}"
    }
  }

  found[..min(most_places, found.size)]
}

// "Box" by itself may begin a name, as in Box Lane, or end one. `earlier` has a space before each
// of the address's earlier words, and `in_part` has those since the last comma or line break.
fn is_box_number(earlier: Str, in_part: [Text], word: Str) -> Bool {
  box_labels.any(it => it != "box" and it != "post box" and earlier.ends_with(" {it}"))
    or (in_part.last() == "box" and (word.size == 1 or home.digits(word) != ""))
}

// Returns none unless this word is a number of up to four digits, and a street follows it.
fn house_fingerprint(word: Str, later: [Text]) -> Text? {
  number = home.digits(word)

  // Two letters make an ordinal such as 5th, or the end of a postcode.
  letters = try word.strip_prefix(number)
  if not (1 <= number.size <= 4) or letters.size == 2 { return none }

  // In "4/12 Elm" and "Block 4 Apt 12", 4 has no street. It has in "4 W 12 St" and "4 Flat Rock".
  street = try later.first_where(it => it[0].is_digit() or may_name_street(it))
  is_number = street[0].is_digit() and street.size - home.digits(street).size < 2
  is_unit = unit_words.has(street) and street != "flat"
  if is_unit or (is_number and street == later[0]) { return none }
  "address {number} {street}"
}

// Each name counts by itself, since a list can be reordered, cut short or added to.
fn child_fingerprints(children: Str) -> List<Text> {
  words_of(children).filter(it => it != "and" and home.digits(it) == "").map(it => "child {it}")
}

// A child may be listed in two homes, so a child's name says nothing about either's other details.
pub fn reach_of(fingerprint: Str) -> Reach {
  if fingerprint.starts_with("child ") { :children } else { :everything }
}

fn words_of(text: Str) -> List<Text> {
  folded = text_search.fold(text)
  unicode
    .split_where(folded, c => not unicode.is_word_char(c))
    .filter(it => it != "")
    .map(it => Text(it))
}
