fn date(text: Str) -> Date { Date.read(text) else panic("that's a date") }

test "an age is reached on the birthday" {
  expect has_reached(18, date("2009-03-01"), date("2027-03-01"))
  expect not has_reached(18, date("2009-03-02"), date("2027-03-01"))
  expect not has_reached(18, date("9999-01-01"), date("2027-03-01"))
}

test "someone born on February 29 waits for March 1" {
  expect not has_reached(18, date("2008-02-29"), date("2026-02-28"))
  expect has_reached(18, date("2008-02-29"), date("2026-03-01"))
}
