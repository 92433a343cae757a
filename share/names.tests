test "a heading has each surname once, in alphabetical order whatever its case or accents" {
  names = [
    Name { given: "Ann", family: "Zeller" },
    Name { given: "Bo", family: "Émond " },
    Name { given: "Cy", family: "zeller" },
    Name { given: "Di", family: "de Vries" },
  ]

  expect heading(names) == "de Vries & Émond & Zeller"
}
