fn detail(text: Str) -> Detail? { Detail { text, is_confidential: false } }

fn nunez() -> Entry {
  name = Name { given: "José", family: "Núñez" }
  Entry {
    adults: [Listed { name, is_clergy: false, is_confidential: false, phone: detail("555-0177") }],
    address: detail("12 Elm St"),
    phone: detail("(217) 555-0142"),
    children: detail("Mia"),
  }
}

test "a search finds any detail, whatever its accents or punctuation" {
  expect nunez().matches(each("", "nunez JOSE", "elm 12", "mia", "2175550142", "555.0177"))
}

test "every word has to match, and a word with letters isn't a phone number" {
  expect not nunez().matches(each("jose oak", "555-0143", "x555"))
}

fn entry_of(people: [Name]) -> Entry {
  adults =
    people.map(name => Listed { name, is_clergy: false, is_confidential: false, phone: none })
  Entry { adults, address: none, phone: none, children: none }
}

test "an entry is found by its heading, and by a name either way round" (one: Name, other: Name) {
  shown = entry_of([one, other])
  expect shown.matches(shown.heading())
  expect shown.matches(one.full()) and shown.matches("{other.family}, {other.given}")
}

test "the kind of apostrophe changes no search, heading or order" (name: Name) {
  (saved, typed) = (each("'", "’", "‘", "ʼ"), each("'", "’"))
  ending = name.family.first_bytes(50)
  one = Name { ..name, family: "O{saved}{ending}" }
  other = Name { ..name, family: "O{typed}{ending}" }
  expect entry_of([one]).matches(other.family)
  expect names.surnames([one, other]).size == 1
  expect entry_of([one]).sort_key()[0] == entry_of([other]).sort_key()[0]
}

expect initial("Émond & Lee") == "E"
expect initial("de Vries") == "D"
expect initial("Шевченко") == "Ш" and initial("Þórsson") == "Þ"
