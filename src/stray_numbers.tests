table Gap   | text: Str {
  touching  | ""
  space     | " "
  hard      | "\u{a0}"
  dot       | "."
  dash      | "-"
  en_dash   | " – "
  round     | ") "
  square    | " ["
  invisible | "\u{200b}"
}

fn punctuated(gaps: [Gap]) -> Text { gaps.map(gap => "5{gap.text}").join("") }

test "seven digits make a number however they're punctuated, and six don't" (gaps: [Gap; 7]) {
  (start, end) = (each("", "12 Elm St, tel ", "Mia ("), each("", "(home)", "\nMillbrook"))
  expect holds_number("{start}{punctuated(gaps)}{end}")
  expect not holds_number("{start}{punctuated(gaps[1..])}{end}")
}

test "a comma, a line break or a word ends the run" (one: [Gap; 6], other: [Gap; 6]) {
  between = each(",", "\n", "\r\n", "\u{2028}", "Elm")
  expect not holds_number("{punctuated(one)}{between}{punctuated(other)}")
}

test "a postal code is let off only if it's the whole run" {
  expect not holds_number(each("62704-1234", "IL 62704-1234.", "(62704-1234)", "IL 62704–1234"))
  expect holds_number(each("627041234", "62704 1234", "6270-41234", "62704-12345", "62704 - 1234"))
  expect holds_number(each("Box 1 62704-1234", "62704-1234 5", "62704-1234, 555-0100"))
}

expect holds_number("５５５-０１００")

test "a number may be grouped in any way, but not end in a bracket or a lone digit" {
  number = each("555-0100", "(217) 555.0100", "+44 (0)20 7946 0958", "01 23 45 67 89")
  padding = each("", " ", ".")
  expect not has_extension("{number}{padding}")
  extension = each(" (2)", "(22)", " 2", "-2", ".2", " +2", " (2", ")", " (")
  expect has_extension("{number}{extension}{padding}")
}

expect not has_extension(each("", " "))
