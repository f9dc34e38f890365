// The rules about closing a month, and about what has been closed.
import time { Date, YearMonth }
import server/saved_state { Tx }
import ../calendar
import ../car { Car, Closing }
import ../entry { Entry }
import ../state { State }

pub fn check(before: State, after: State, edit tx: Tx) {
  kept_signatures = tx.keeps_rule(
    "a month is closed in the name of whoever closed it",
    closings_are_signed(before, after, tx.user_id),
  )
  proved require kept_signatures

  kept_settled = tx.keeps_rule(
    "a month closes only when every mile has one owner",
    only_settled_months_close(before, after),
  )
  proved require kept_settled

  kept_order =
    tx.keeps_rule("each month closes once, and in order", months_close_in_order(before, after))
  proved require kept_order

  kept_past = tx.keeps_rule(
    "a month closes only once it's over",
    only_past_months_close(before, after, tx.now),
  )
  proved require kept_past

  kept_ends =
    tx.keeps_rule("a month closes where its miles end", months_close_at_their_ends(before, after))
  proved require kept_ends

  kept_very_long = tx.keeps_rule(
    "a month-end reading reaches each trip or write-off of over 1,000 miles that closes",
    very_long_entries_close_with_a_reading(before, after),
  )
  proved require kept_very_long

  kept_closed = tx.keeps_rule(
    "a closed month never changes",
    closings_stay(before, after)
      and closed_miles_stay(before, after)
      and closed_months_stay_in_the_log(before, after)
      and closed_end_readings_stay(before, after)
      and nothing_is_dated_in_a_closed_month(before, after),
  )
  proved require kept_closed
}

fn closings_are_signed(before: State, after: State, user_id: Str) -> Bool {
  all_new_closings(before, after, (_, _, closing) => closing.clerk_id == user_id)
}

// It starts where the month before it ended.
fn only_settled_months_close(before: State, after: State) -> Bool {
  all_new_closings(before, after, (id, car, closing) => {
    closing.first == car.open_reading() and after.is_settled(id, closing.first, closing.last)
  })
}

// The month is in the car's log, and is the first there that's open.
fn months_close_in_order(before: State, after: State) -> Bool {
  all_new_closings(before, after, (id, was, closing) => {
    car = after.cars.get(id) else return false
    car.first_month <= closing.month <= (car.last_month else closing.month)
      and calendar.months_between(car.first_month, closing.month).all(month => {
        was.closings.any(earlier => earlier.month == month) == (month != closing.month)
      })
  })
}

fn only_past_months_close(before: State, after: State, now: Moment) -> Bool {
  all_new_closings(before, after, (_, _, closing) => closing.month < time.date(now).year_month())
}

fn months_close_at_their_ends(before: State, after: State) -> Bool {
  all_new_closings(before, after, (id, _, closing) => {
    end_reading = after.end_readings.get((id, closing.month.last_day())) else 0
    is_the_end(closing.last, closing.month, end_reading, after.chain(id, closing.first))
  })
}

// A last reading reaches the month-end reading, and the end of all that's dated by then. It only
// goes further to finish a trip that has begun.
pub fn is_the_end(last: Int, month: YearMonth, end_reading: Int, open: [(Text, Entry)]) -> Bool {
  end_reading <= last and open.all(((_, entry)) => {
    if entry.date.year_month() <= month { return entry.span.end <= last }
    entry.span.start >= last
      or entry.span.start < end_reading
      or open.any(((_, own)) => own.date.year_month() <= month and entry.span.start < own.span.end)
  })
}

// A digit too many would otherwise be charged for, and would lock the miles that are still to come.
fn very_long_entries_close_with_a_reading(before: State, after: State) -> Bool {
  all_new_closings(before, after, (id, _, closing) => {
    end_reading = after.end_readings.get((id, closing.month.last_day()))
    after.chain(id, closing.first, closing.last).all(((_, entry)) => {
      entry.span.miles() <= 1000 or (end_reading is some(reading) and entry.span.end <= reading)
    })
  })
}

// Tests each month that a change closes, given its car's id and the car as it was. A change may
// close one month of a car at most.
fn all_new_closings(
  before: State,
  after: State,
  is_allowed: fn(Str, Car, Closing) -> Bool,
) -> Bool {
  after.cars.all_changes(before.cars, (id, old_car, new_car) => {
    car = new_car else return true
    closing = car.closings.last() else return true
    was = old_car else return false
    car.closings.size <= was.closings.size
      or (car.closings.size == was.closings.size + 1 and is_allowed(id, was, closing))
  })
}

fn closings_stay(before: State, after: State) -> Bool {
  after.cars.all_changes(before.cars, (_, old_car, new_car) => {
    was = old_car else return true
    car = new_car else return was.closings.is_empty()
    car.closings.size >= was.closings.size and car.closings[..was.closings.size] == was.closings
  })
}

// The start and end of a log decide which months are on its sheets, and in the report.
fn closed_months_stay_in_the_log(before: State, after: State) -> Bool {
  after.cars.all_changes(before.cars, (_, old_car, new_car) => {
    was = old_car else return true
    latest = was.closings.last() else return true
    new_car is some(car)
      and (car.first_month, car.first_reading) == (was.first_month, was.first_reading)
      and (car.last_month == was.last_month or latest.month <= (car.last_month else latest.month))
  })
}

fn closed_end_readings_stay(before: State, after: State) -> Bool {
  after.end_readings.all_changes(
    before.end_readings,
    ((car_id, day), _, _) => not is_closed_day(before, car_id, day),
  )
}

// A clerk's decision doesn't count as giving a trip its date.
fn nothing_is_dated_in_a_closed_month(before: State, after: State) -> Bool {
  after.entries.all_changes(before.entries, (_, old_entry, new_entry) => {
    entry = new_entry else return true
    if old_entry is some(was) and was.holds_miles() and was.has_same_facts(entry) { return true }
    not is_closed_day(before, entry.car_id, entry.date)
  })
}

pub fn is_closed_day(db: State, car_id: Str, day: Date) -> Bool {
  db.cars.get(car_id) is some(car)
    and car.closings.any(closing => closing.month == day.year_month())
}

fn closed_miles_stay(before: State, after: State) -> Bool {
  after.entries.all_changes(before.entries, (_, old_entry, new_entry) => {
    not has_closed_miles(before, old_entry) and not has_closed_miles(before, new_entry)
  })
}

fn has_closed_miles(db: State, changed: Entry?) -> Bool {
  changed is some(entry)
    and entry.holds_miles()
    and entry.span.start < db.open_reading(entry.car_id)
}
