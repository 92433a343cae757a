// Recognizes a post office box among an address's words. All boxes begin alike, so one goes by its
// number. How clear its label has to be depends on where it stands.
import ../share/home

const sure_labels: List<Text> = ["po box", "p o box", "pobox", "pob", "p o b", "post office box"]

const sure_words: List<List<Text>> =
  sure_labels.map(it => it.words().list().map(word => Text(word)))

// These may also be part of a name, as in Box Lane or The Old Post Box.
const labels: List<Text> = sure_labels + ["box", "post box"]

// These may stand before any number, and mean nothing.
pub const fillers: List<Text> = ["no", "number"]

// Returns the number of the box that these words begin with. Any label will do, even one that runs
// into its number, as in "POB12".
pub fn at_start(words: [Text]) -> Text? {
  spelled = words.join(" ")
  for label in labels {
    rest = spelled.strip_prefix(label) else continue
    if rest.bytes.first() is not some(' ' | '0'..='9') { continue }
    return number_in(try rest.words().list().first_where(it => not fillers.has(it)))
  }

  none
}

// Returns the box's number, if this word is one. That takes a sure label among the address's
// `earlier` words, or else "box" just `before` it in its own part, and a word that's like a number.
pub fn at_word(word: Str, earlier: [Text], before: [Text]) -> Text? {
  is_like_number = word.size == 1 or home.digits(word) != ""
  is_labeled =
    sure_words.any(label => earlier.ends_with(label)) or (before.last() == "box" and is_like_number)
  if is_labeled { number_in(word) } else { at_start([word]) }
}

// An address's first number is a box's if "box" is anywhere `before` it in its part.
pub fn at_first_number(word: Str, before: [Text]) -> Text? {
  if before.has("box") { number_in(word) } else { none }
}

// Box 12A is Box 12, but Box A has only its letter to go by.
fn number_in(word: Str) -> Text {
  if word[0].is_digit() { home.digits(word) } else { word }
}
