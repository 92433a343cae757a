// The few digits and words that a detail is compared by. Two details are taken to be the same if
// they have a fingerprint in common.
import text_search
import unicode
import ../share/home
import ../share/home { Home }
import ./addresses
import ./state { Reach }

pub fn home_fingerprints(details: Home) -> List<Text> {
  addresses.fingerprints(details.address)
    + [phone_fingerprint(details.phone)].filter_map(it => it)
    + child_fingerprints(details.children)
}

// This ignores punctuation, and a country or area code.
pub fn phone_fingerprint(phone: Str) -> Text? {
  digits = home.digits(phone)
  if digits.size < 7 { none } else { "phone {digits[digits.size - 7..]}" }
}

// Each name counts by itself, since a list can be reordered, cut short or added to.
fn child_fingerprints(children: Str) -> List<Text> {
  words_of(children).filter(it => it != "and" and home.digits(it) == "").map(it => "child {it}")
}

// A child may be listed in two homes, so a child's name says nothing about either's other details.
pub fn reach_of(fingerprint: Str) -> Reach {
  if fingerprint.starts_with("child ") { :children } else { :everything }
}

pub fn words_of(text: Str) -> List<Text> {
  folded = text_search.fold(text)
  unicode
    .split_where(folded, c => not unicode.is_word_char(c))
    .filter(it => it != "")
    .map(it => Text(it))
}
