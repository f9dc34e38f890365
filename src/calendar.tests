import ./testing/dates { february }

fn at(text: Str) -> Moment { time.parse(text) else panic("that isn't a time") }

test "a day has come once it has begun anywhere" {
  expect "{latest_day(at("2027-02-28T09:59:59Z"))}" == "2027-02-28"
  expect "{latest_day(at("2027-02-28T10:00:00Z"))}" == "2027-03-01"
}

test "a month is over at midnight UTC" {
  expect not is_over(february, at("2027-02-28T23:59:59Z"))
  expect is_over(february, at("2027-03-01T00:00:00Z"))
}
