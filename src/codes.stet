// The codes and sign-in names that are put on paper, for someone to type in.
import codec
import sha256
import unicode
import server/account
import ../share/names
import ../share/names { Name }

// This leaves out the characters that are easily taken for each other.
const alphabet = "abcdefghjkmnpqrstuvwxyz23456789"

// Returns a code such as k7qm-2x9d-ht4b-c8wn. It has 79 random bits, which is too many to guess.
pub fn new_code() -> Text {
  groups = List.filled_by(4, _ => List.filled_by(4, _ => alphabet[Random.below(alphabet.size)]))
  groups.map(it => it.utf8_lossy()).join("-")
}

// Only this is saved. Case, spaces and hyphens make no difference to it.
pub fn hash(code: Str) -> Text {
  codec.hex(sha256.sha256(code.lower_ascii().bytes.filter(c => c is 'a'..='z' | '0'..='9')))
}

// An account's name may have 254 bytes, and five go to the digits.
const longest_stem = 249

// Returns a name such as ann.lee.4821 that isn't taken, if there's one left.
pub fn new_sign_in_name(name: Name, is_taken: fn(Str) -> Bool) -> Text? {
  (stem, first) = (stem_of(name), Random.below(10_000))
  for step in 0..10_000 {
    candidate = "{stem}.{((first + step) % 10_000).zero_pad(4)}"
    if not is_taken(candidate) { return candidate }
  }

  none
}

fn stem_of(name: Name) -> Text {
  folded = names.fold(name.full()).replace("'", "")
  words = unicode.split_where(folded, c => not is_typable(c)).filter(it => it != "")
  if words.is_empty() { "member" } else { words.join(".").first_bytes(longest_stem) }
}

fn is_typable(c: Char) -> Bool { unicode.is_word_char(c) and account.is_visible_name("{c}") }
