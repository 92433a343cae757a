// Notices a phone number that's typed where traces.stet wouldn't recognize it, and so would be
// printed against the choice of someone who shares it. This goes by the text alone, so it tells
// nobody whose number it is.
import unicode
import ../share/home

// Returns whether an address or a list of children has what could be a phone number in it.
pub fn holds_number(text: Str) -> Bool {
  unicode.split_where(text, c => not unicode.is_digit(c) and not is_separator(c)).any(stretch => {
    shape = shape_of(unicode.trim_where(stretch, is_separator))
    home.digits(shape).size >= 7 and shape != postal_code
  })
}

const postal_code = "99999-9999"

fn shape_of(run: Str) -> Text {
  var shape = ""
  for c in run.chars {
    shape.push(if unicode.is_digit(c) { '9' } else if is_dash(c) { '-' } else { ' ' })
  }

  shape
}

// A number that's pasted may have any kind of space or dash in it, and invisible marks too.
fn is_separator(c: Char) -> Bool {
  c is '.' | '\t'
    or is_dash(c)
    or unicode.category(c) is :space_separator | :open_punctuation | :close_punctuation | :format
}

fn is_dash(c: Char) -> Bool { c == '−' or unicode.category(c) is :dash_punctuation }

// Returns whether a phone number ends in a bracket, or in one digit that's set apart. Its last
// seven digits then aren't likely to be the number's own.
pub fn has_extension(phone: Str) -> Bool {
  (number, ending) = unicode.split_suffix_where(phone, c => not c.is_digit())
  (_, last_digits) = unicode.split_suffix_where(number, c => c.is_digit())
  ending.has('(') or ending.has(')') or last_digits.size == 1
}
