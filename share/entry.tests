fn detail(text: Str) -> Detail? { Detail { text, is_confidential: false } }

fn nunez() -> Entry {
  name = Name { given: "José", family: "Núñez" }
  Entry {
    adults: [Listed { name, is_clergy: false, is_confidential: false, phone: detail("555-0177") }],
    address: detail("12 Elm St"),
    phone: detail("(217) 555-0142"),
    children: detail("Mia"),
  }
}

test "a search finds any detail, whatever its accents or punctuation" {
  expect nunez().matches(each("", "nunez JOSE", "elm 12", "mia", "2175550142", "555.0177"))
}

test "every word has to match, and a word with letters isn't a phone number" {
  expect not nunez().matches(each("jose oak", "555-0143", "x555"))
}

expect initial("Émond & Lee") == "E"
expect initial("de Vries") == "D"
