// The details that adults enter. Any of them may be left blank.

pub type Address = Text where it.char_count() <= 200, "Keep the address to 200 characters."
pub type Children = Text where it.char_count() <= 200, "Keep the names to 200 characters."

pub type Phone = Text
  where it.is_blank() or is_phone_number(it), "Enter a phone number of 7 to 15 digits."

// What a household shares.
pub data Home { address: Address = "", phone: Phone = "", children: Children = "" }

pub fn is_phone_number(text: Str) -> Bool {
  text.size <= 30 and 7 <= digits(text).size <= 15 and text.bytes.all(is_phone_character)
}

pub fn is_phone_character(c: u8) -> Bool { c is '0'..='9' | ' ' | '+' | '-' | '.' | '(' | ')' }

pub fn digits(text: Str) -> Text { text.bytes.filter(c => c.is_digit()).utf8_lossy() }
