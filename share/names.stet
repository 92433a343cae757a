// People's names, and the heading that a group of them is listed under.
import text_search

// A form shows the message that follows each `where`.
pub type NamePart = Text
  where not it.is_blank() and it.char_count() <= 60, "Enter a name of up to 60 characters."

pub data Name { given: NamePart, family: NamePart }

pub fn Name.full(self) -> Text { "{@given.trim()} {@family.trim()}" }

// Keyboards differ in which apostrophe they type.
fn straighten(text: Str) -> Text { text.replace("’", "'").replace("‘", "'").replace("ʼ", "'") }

// Returns a text as it's sorted.
pub fn fold(text: Str) -> Text { text_search.fold(straighten(text)) }

pub fn contains(text: Str, search: Str) -> Bool {
  text_search.contains(straighten(text), straighten(search))
}

// Orders names by surname, ignoring case and accents unless they're all that differs.
pub fn Name.sort_key(self) -> List<Text> { [fold(@family.trim()), fold(@given.trim()), @full()] }

// Returns each surname once, in alphabetical order.
pub fn surnames(names: [Name]) -> List<Text> {
  var found = List<Text>()
  for name in names.sorted_by(it => it.sort_key()) {
    surname = name.family.trim()
    if not found.any(it => text_search.equals_no_case(straighten(it), straighten(surname))) {
      found.push(surname)
    }
  }

  found
}

pub fn heading(names: [Name]) -> Text { surnames(names).join(" & ") }
