// Refuses a phone number that's typed where traces.stet wouldn't recognize it, and so would be
// printed against the choice of someone who shares it. This goes by the text alone, so it tells
// nobody whose number it is.
import calls
import unicode
import ../share/home { Home }
import ./tries { is_new }

// Only what's new is checked, so a detail that was saved earlier doesn't stop the rest of its form.
pub fn check_home(before: Home, after: Home) {
  claim fails
    == ((is_new(before.address, after.address) and holds_number(after.address))
      or (is_new(before.phone, after.phone) and has_extension(after.phone))
      or (is_new(before.children, after.children) and holds_number(after.children)))

  check_text(before.address, after.address, field: "address")
  check_phone(before.phone, after.phone)
  check_text(before.children, after.children, field: "children")
}

fn check_text(before: Str, after: Str, field: Str) {
  if is_new(before, after) and holds_number(after) {
    fail calls.invalid(
      "That looks like a phone number. Put it in a phone field instead. If it isn't one, put a comma between the numbers.",
      field: field,
    )
  }
}

pub fn check_phone(before: Str, after: Str) {
  claim fails == (is_new(before, after) and has_extension(after))

  if is_new(before, after) and has_extension(after) {
    fail calls.invalid(
      "Leave out any extension, and don't end the number with a bracket or a digit by itself.",
      field: "phone",
    )
  }
}

// Returns whether an address or a list of children has what could be a phone number in it.
pub fn holds_number(text: Str) -> Bool {
  text.char_list().map(mark_for).split(',').list().any(run => {
    digit_count = run.count(it => it == '9')
    is_postal_code = digit_count == 9 and run.contains("99999-9999")
    digit_count >= 7 and not is_postal_code
  })
}

// Returns 9 for a digit, a dash or a space for what can come between two, and otherwise a comma. A
// number that's pasted may have any kind of space or dash in it, and invisible marks too.
fn mark_for(c: Char) -> u8 {
  match unicode.category(c) {
    :decimal_number => '9'
    :dash_punctuation => '-'
    :space_separator | :open_punctuation | :close_punctuation | :format => ' '
    else => if c is '.' | '\t' | '−' { ' ' } else { ',' }
  }
}

// Returns whether a phone number ends in a bracket, or in one digit that's set apart. Its last
// seven digits then aren't likely to be the number's own.
pub fn has_extension(phone: Str) -> Bool {
  last = phone.bytes.find_last_where(c => c.is_digit()) else return false
  phone.bytes[last..].any(c => c is '(' | ')') or last == 0 or not phone[last - 1].is_digit()
}
