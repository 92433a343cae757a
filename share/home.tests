test "a phone number may be punctuated, but can't have words or too few digits" {
  expect is_phone_number(each("555-0142", "+1 (217) 555.0142", "020 7946 0000"))
  expect not is_phone_number(each("555-014", "ask Ann on 555-0142", "1234567890123456"))
}
