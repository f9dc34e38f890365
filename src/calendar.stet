// Which days and months have come. The server doesn't know its drivers' time zone.
import time { Date, YearMonth }

// The latest date that it is anywhere, since no zone is more than 14 hours ahead of UTC.
pub fn latest_day(now: Moment) -> Date { time.date(now + 14h) }

pub fn latest_month(now: Moment) -> YearMonth { latest_day(now).year_month() }

pub fn is_over(month: YearMonth, now: Moment) -> Bool {
  claim result == (month < time.date(now).year_month())

  time.date(now) > month.last_day()
}

pub fn months_between(first: YearMonth, last: YearMonth) -> List<YearMonth> {
  claim every month: YearMonth { result.has(month) == (first <= month <= last) }
  claim are_in_order(result)

  months = first.through(last)
  prove every month: YearMonth {
    if first <= month <= last { months[first.months_until(month)] == month }
  }

  months
}

pub spec fn are_in_order(months: [YearMonth]) -> Bool {
  every j in 0..months.size {
    every i in 0..j { months[i] < months[j] }
  }
}
