// The months that tests use. Scenes start on March 1, 2027, so February has just ended.
import time { Date, YearMonth }

pub const august = YearMonth { year: 2026, month: 8 }
pub const september = YearMonth { year: 2026, month: 9 }
pub const october = YearMonth { year: 2026, month: 10 }
pub const november = YearMonth { year: 2026, month: 11 }
pub const december = YearMonth { year: 2026, month: 12 }
pub const january = YearMonth { year: 2027, month: 1 }
pub const february = YearMonth { year: 2027, month: 2 }
pub const march = YearMonth { year: 2027, month: 3 }
pub const april = YearMonth { year: 2027, month: 4 }

pub fn feb(day: Int) -> Date { february.first_day().with_day(day) }
