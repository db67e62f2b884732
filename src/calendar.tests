fn moment(text: Str) -> Moment { time.parse(text) else panic("it's a timestamp") }

test "a day begins at 23:00 UTC, in summer too" {
  expect "{day_of(moment("2027-06-30T22:59:59.999Z"))}" == "2027-06-30"
  expect "{day_of(moment("2027-06-30T23:00:00Z"))}" == "2027-07-01"
}

test "years count from the end of the file's year" {
  (modified, year) = each(
    ("2024-01-01T00:00:00Z", 2032),
    ("2024-12-31T22:59:59Z", 2032),
    ("2024-12-31T23:00:00Z", 2033),
    ("1969-12-31T22:59:59Z", 1977),
    ("9991-06-01T00:00:00Z", 9999),
  )

  expect year_end_after(moment(modified).seconds(), 8) == Date { year, month: 12, day: 31 }
}

test "a time that's too far off has no last day" {
  seconds = each(moment("9999-01-01T00:00:00Z").seconds(), 500_000_000_000, Int.max_value())
  expect year_end_after(seconds, 1) is none
}
