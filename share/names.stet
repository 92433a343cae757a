// People's names, and the heading that a group of them is listed under.
import text_search

// A form shows the message that follows each `where`.
pub type NamePart = Text
  where not it.is_blank() and it.char_count() <= 60, "Enter a name of up to 60 characters."

pub data Name { given: NamePart, family: NamePart }

pub fn Name.full(self) -> Text { "{@given.trim()} {@family.trim()}" }

// Orders names by surname, ignoring case and accents unless they're all that differs.
pub fn Name.sort_key(self) -> List<Text> {
  [text_search.fold(@family.trim()), text_search.fold(@given.trim()), @full()]
}

// Returns each surname once, in alphabetical order.
pub fn surnames(names: [Name]) -> List<Text> {
  var found = List<Text>()
  for name in names.sorted_by(it => it.sort_key()) {
    surname = name.family.trim()
    if not found.any(it => text_search.equals_no_case(it, surname)) { found.push(surname) }
  }

  found
}

pub fn heading(names: [Name]) -> Text { surnames(names).join(" & ") }
