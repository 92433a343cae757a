// The few digits and words that a detail is compared by. Two details are taken to be the same if
// they have a fingerprint in common.
import text_search
import unicode
import ../share/home
import ../share/home { Home }
import ./addresses
import ./state { Reach }

// A house's words are its number and its street's first word, or else how its address begins.
pub type Fingerprint =
  | house(words: Text)
  | box(number: Text)
  | phone(digits: Text)
  | child(name: Text)

// A child may be listed in two homes, so a child's name says nothing about either's other details.
pub fn Fingerprint.reach(self) -> Reach {
  if self is :child(_) { :children } else { :everything }
}

pub fn of_home(details: Home) -> List<Fingerprint> {
  addresses.read(details.address)
    + [of_phone(details.phone)].filter_map(it => it)
    + of_children(details.children)
}

// This ignores punctuation, and a country or area code.
pub fn of_phone(phone: Str) -> Fingerprint? {
  digits = home.digits(phone)
  if digits.size < 7 { none } else { Fingerprint.phone(digits[digits.size - 7..]) }
}

// Each name counts by itself, since a list can be reordered, cut short or added to.
fn of_children(children: Str) -> List<Fingerprint> {
  names = words_of(children).filter(it => it != "and" and home.digits(it) == "")
  names.map(name => Fingerprint.child(name))
}

pub fn words_of(text: Str) -> List<Text> {
  folded = text_search.fold(text)
  unicode
    .split_where(folded, c => not unicode.is_word_char(c))
    .filter(it => it != "")
    .map(it => Text(it))
}

// Every release has saved a fingerprint as this text.
pub Fingerprint is StandIn {
  fn stand_in(self) -> Text {
    match self {
      :house(words) => "address {words}"
      :box(number) => "address box {number}"
      :phone(digits) => "phone {digits}"
      :child(name) => "child {name}"
    }
  }

  fn from_stand_in(take saved: Text) -> Fingerprint? {
    if saved.strip_prefix("child ") is some(name) { return :child(name) }
    if saved.strip_prefix("phone ") is some(digits) { return :phone(digits) }
    if saved.strip_prefix("address box ") is some(number) { return :box(number) }

    // No release has saved any other kind, but the store has to be able to read every text.
    Fingerprint.house(saved.strip_prefix("address ") else saved)
  }
}
