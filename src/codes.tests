import ./parish { name_from }

test "a sign-in name is a name that's easy to type, and four digits" {
  (name, stem) = each(
    ("Ann Lee", "ann.lee"),
    ("José  Núñez", "jose.nunez"),
    ("Mary O’Brien-Smith", "mary.obrien.smith"),
    ("ann@example.com Lee", "ann.example.com.lee"),
    ("Анна Ли", "анна.ли"),
    ("? !", "member"),
  )
  chosen = new_sign_in_name(name_from(name), _ => false) else panic("none is taken")
  expect chosen.strip_prefix("{stem}.") is some(digits)
    and digits.size == 4
    and digits.bytes.all(c => c.is_digit())
}

test "any name gives one that an account can have, and that isn't an address" (name: Name) {
  widest = Name { given: "𠀀".repeat(60), family: "𠀀".repeat(60) }
  for it in [name, widest, name_from("A\u{3164}nn Le\u{fe0f}e")] {
    chosen = new_sign_in_name(it, _ => false) else panic("none is taken")
    expect account.is_visible_name(chosen) and chosen.size <= 254
    expect not chosen.has('@') and not chosen.has('/')
  }
}

test "namesakes get different sign-in names, for as long as there are any" {
  ann = name_from("Ann Lee")
  expect new_sign_in_name(ann, it => it != "ann.lee.0007") == "ann.lee.0007"
  expect new_sign_in_name(ann, _ => true) is none
}

test "a code is the same in any case or spacing, and differs from the next" {
  code = new_code()
  expect code.size == 19
  expect hash(" {code.upper_ascii().replace("-", " ")}") == hash(code)
  expect hash(new_code()) != hash(code)
}
