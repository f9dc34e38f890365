import locale
import time { Date }

// The date where the person is.
pub fn today() -> Date {
  now = Clock.now()
  locale.local_date(now) else time.date(now)
}
