import calls { Edit }
import server/private_rows { Private }
import server/saved_state { fake_tx }
import ./homes
import ./listing { Personal }
import ./parish { name_from }
import ./state { Adult, SavedHome, SavedPhone, State }

table Gap   | text: Str {
  touching  | ""
  space     | " "
  hard      | "\u{a0}"
  dot       | "."
  dash      | "-"
  en_dash   | " – "
  round     | ") "
  square    | " ["
  invisible | "\u{200b}"
}

fn punctuated(gaps: [Gap]) -> Text { gaps.map(gap => "5{gap.text}").join("") }

test "seven digits make a number however they're punctuated, and six don't" (gaps: [Gap; 7]) {
  (start, end) = (each("", "12 Elm St, tel ", "Mia ("), each("", "(home)", "\nMillbrook"))
  expect holds_number("{start}{punctuated(gaps)}{end}")
  expect not holds_number("{start}{punctuated(gaps[1..])}{end}")
}

test "a comma, a line break or a word ends the run" (one: [Gap; 6], other: [Gap; 6]) {
  between = each(",", "\n", "\r\n", "\u{2028}", "Elm")
  expect not holds_number("{punctuated(one)}{between}{punctuated(other)}")
}

test "a postal code is let off only if it's the whole run" {
  expect not holds_number(each("62704-1234", "IL 62704-1234.", "(62704-1234)", "IL 62704–1234"))
  expect holds_number(each("627041234", "62704 1234", "6270-41234", "62704-12345", "62704 - 1234"))
  expect holds_number(each("Box 1 62704-1234", "62704-1234 5", "62704-1234, 555-0100"))
}

expect holds_number("５５５-０１００")

test "a number may be grouped in any way, but not end in a bracket or a lone digit" {
  number = each("555-0100", "(217) 555.0100", "+44 (0)20 7946 0958", "01 23 45 67 89")
  padding = each("", " ", ".")
  expect not has_extension("{number}{padding}")
  extension = each(" (2)", "(22)", " 2", "-2", ".2", " +2", " (2", ")", " (")
  expect has_extension("{number}{extension}{padding}")
}

expect not has_extension(each("", " "))

test "what was saved earlier stays, and doesn't stop the rest of its form from being saved" {
  var db = State {}, tx = fake_tx("bo", Moment.epoch())
  bo = Personal { name: name_from("Bo Lee"), phone: "555-0100 (2)" }
  earlier = Home { address: "12 Elm St, tel 555-0100", phone: "555-0100 2" }
  db.adults.insert("bo", Adult {
    name: bo.name,
    household: "his",
    account: "bo",
    standing: :keeper,
  })

  db.phones.insert("bo", Private("bo", SavedPhone { number: bo.phone }))
  db.homes.insert("his", Private("his", SavedHome { details: earlier }))

  renamed = Personal { ..bo, name: name_from("Bo Kim") }
  expect listing.save(edit db, edit tx, Edit.of(bo, renamed)) == renamed
  with_mia = Home { ..earlier, children: "Mia" }
  expect homes.save(edit db, edit tx, "his", Edit.of(earlier, with_mia)) == with_mia
  reworded = Home { ..with_mia, address: "14 Elm St, tel 555-0100" }
  expect homes.save(edit db, edit tx, "his", Edit.of(with_mia, reworded)) fails calls.CallError(e)
    and e.kind is :invalid
}
