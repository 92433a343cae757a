// The number that a witness types for someone who has used a slip.
import ./home

pub type TypedNumber = Text where is_six_digits(it), "Enter the six digits."

fn is_six_digits(text: Str) -> Bool {
  home.digits(text).size == 6 and text.bytes.all(c => c is '0'..='9' | ' ' | '-')
}
