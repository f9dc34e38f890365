// Which days and months have come. The server doesn't know its drivers' time zone.
import time { Date, YearMonth }

// The latest date that it is anywhere, since no zone is more than 14 hours ahead of UTC.
pub fn latest_day(now: Moment) -> Date { time.date(now + 14h) }

pub fn latest_month(now: Moment) -> YearMonth { latest_day(now).year_month() }

pub fn is_over(month: YearMonth, now: Moment) -> Bool { time.date(now) > month.last_day() }
