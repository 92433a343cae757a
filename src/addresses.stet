// Reads an address in three ways. Each finds some that the others miss, and saved traces came from
// all three, so none can stand in for another.
// - Its opening words name a house that has no number, such as "Rose Cottage, Mill Lane".
// - Its first house has a number of any length, as in "Flat 2, 12345 Elm Street". This passes over
//   a flat, and stops at the next number, so that it never gets as far as a postal code.
// - Its places are houses and boxes wherever they stand, as in "Apt B-4, 12 Elm Street". This goes
//   on to the end, so it tells a postal code by its length, and a flat by the lack of a street.
import ../share/home
import ./boxes
import ./fingerprints { Fingerprint, words_of }

// Each is a guess at a hidden address, so without a limit, one try could test a whole street.
const most_places = 3

const unit_words: List<Text> = ["apartment", "apt", "flat", "floor", "room", "suite", "unit"]
const compass_words: List<Text> = ["north", "south", "east", "west", "ne", "nw", "se", "sw"]

pub fn read(address: Str) -> List<Fingerprint> {
  found = [opening_words(address), first_house(address)].filter_map(it => it) + places(address)
  Set.of(found).keys()
}

// The first two words usually name the house, however the rest is spelled.
fn opening_words(address: Str) -> Fingerprint? {
  words = words_of(address)
  if words.is_empty() { return none }
  if boxes.at_start(words) is some(number) { return :box(number) }

  // "Box No." lacks its number, but would be read back as a box once it was saved.
  if words is ["box", filler, ..] { return :box(filler) }
  Fingerprint.house(words[..min(2, words.size)].join(" "))
}

// Returns none unless the address begins with a post office box.
pub fn opening_box(address: Str) -> Fingerprint? {
  Fingerprint.box(try boxes.at_start(words_of(address)))
}

fn first_house(address: Str) -> Fingerprint? {
  words = Words.of(address.replace("#", " unit "), skipped: [])
  for Spot { word, before, after, .. } in words.spots() {
    if not word[0].is_digit() { continue }
    if boxes.at_first_number(word, before) is some(number) { return :box(number) }
    if before.last() is some(label) and unit_words.has(label) { continue }

    // If no street follows it, any later number is likely to be a postal code.
    street = try after.first_where(may_name_street)
    if street != "floor" { return :house("{home.digits(word)} {street}") }
  }

  none
}

fn places(address: Str) -> List<Fingerprint> {
  words = Words.of(address, skipped: boxes.fillers)
  found = words.spots().filter_map(spot => {
    number = boxes.at_word(spot.word, spot.earlier, spot.before) else return house_at(spot)
    Fingerprint.box(number)
  })

  found[..min(most_places, found.size)]
}

// Returns none unless this word is a number of up to four digits, and a street follows it.
fn house_at(spot: Spot) -> Fingerprint? {
  number = home.digits(spot.word)

  // Two letters make an ordinal such as 5th, or the end of a postcode.
  letters = try spot.word.strip_prefix(number)
  if not (1 <= number.size <= 4) or letters.size == 2 { return none }

  // In "4/12 Elm" and "Block 4 Apt 12", 4 has no street. It has in "4 W 12 St" and "4 Flat Rock".
  street = try spot.after.first_where(it => it[0].is_digit() or may_name_street(it))
  is_number = street[0].is_digit() and street.size - home.digits(street).size < 2
  is_unit = unit_words.has(street) and street != "flat"
  if is_unit or (is_number and street == spot.after[0]) { return none }
  Fingerprint.house("{number} {street}")
}

fn may_name_street(word: Str) -> Bool { word.size > 1 and not compass_words.has(word) }

// ## The scan

// An address's words, and where each of its parts begins and ends among them. A part ends at a
// comma or a line break.
data Words { all: List<Text> = [], parts: List<(Int, Int)> = [] }

// One word. `before` and `after` are the rest of its part, and `earlier` is all that it follows.
data Spot { word: Str, before: [Text], after: [Text], earlier: [Text] }

fn Words.of(address: Str, skipped: [Text]) -> Words {
  var words = Words {}
  for part in address.replace("\n", ",").split(',') {
    start = words.all.size
    words.all += words_of(part).filter(it => not skipped.has(it))
    words.parts.push((start, words.all.size))
  }

  words
}

fn Words.spots(self) -> List<Spot> {
  var spots = List<Spot>()
  for (start, end) in @parts {
    for at in start..end {
      spots.push(Spot {
        word: @all[at],
        before: @all[start..at],
        after: @all[at + 1..end],
        earlier: @all[..at],
      })
    }
  }

  spots
}
