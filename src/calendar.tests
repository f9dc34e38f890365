fn at(text: Str) -> Moment { time.parse(text) else panic("that isn't a time") }

const february = YearMonth { year: 2027, month: 2 }

test "a day has come once it has begun anywhere" {
  expect "{latest_day(at("2027-02-28T09:59:59Z"))}" == "2027-02-28"
  expect "{latest_day(at("2027-02-28T10:00:00Z"))}" == "2027-03-01"
}

test "a month is over at midnight UTC" {
  expect not is_over(february, at("2027-02-28T23:59:59Z"))
  expect is_over(february, at("2027-03-01T00:00:00Z"))
}
