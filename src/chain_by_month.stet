// Divides a car's chain into a sheet for each month. sheets.stet has the queries that show them.
part chain_by_month_truth

import calls
import time { YearMonth }
import ../share/miles { Reading, Span, max_reading }
import ../share/readiness { Readiness }
import ../share/words { month_text }
import ./calendar
import ./car { Car, Closing }
import ./chain { Gap, Overlap }
import ./entry { Entry }
import ./state { State }

// One month of one car. `entries` has its trips and write-offs, with their ids.
pub type Sheet {
  pub readonly month: YearMonth,
  pub readonly first: Reading,
  pub readonly last: Reading,
  pub readonly end_reading: Reading?,
  pub readonly entries: List<(Text, Entry)>,
}
  // They're in the odometer's order, and none reaches outside the month's two readings.
  claim chain.is_in_order(spans_of(@entries))
  claim chain.are_between(spans_of(@entries), @first, @last)

fn spans_of(entries: [(Text, Entry)]) -> List<Span> { entries.map(((_, entry)) => entry.span) }

pub fn Sheet.spans(self) -> List<Span> { spans_of(@entries) }
pub fn Sheet.gaps(self) -> List<Gap> { chain.gaps(@spans(), @first, @last) }
pub fn Sheet.overlaps(self) -> List<Overlap> { chain.overlaps(@spans()) }

pub fn Sheet.readiness(self, car: Car, now: Moment) -> Readiness {
  claim if result.open_before is none and @month <= calendar.latest_month(now) {
    every earlier: YearMonth {
      if car.is_in_pool(earlier) and earlier < @month { car.has_closed(earlier) }
    }
  }

  claim if result.overlaps == 0 {
    every j, (_, later) in @entries {
      every i in 0..j { @entries[i].1.span.end <= later.span.start }
    }
  }

  // No screen calls a month ready while its reading falls short of a very long trip or write-off.
  claim if result.is_ready() {
    every (_, entry) in @entries {
      entry.span.miles() <= 1000 or entry.span.end <= (@end_reading else 0)
    }
  }

  Readiness {
    month: @month,
    is_over: calendar.is_over(@month, now),
    open_before: open_months(car, now).first_where(month => month < @month),
    is_last: car.last_month == @month,
    end_reading: @end_reading,
    very_long: @spans().filter(span => span.is_very_long()),
    gaps: @gaps().size,
    overlaps: @overlaps().size,
    waiting: @entries.count(((_, entry)) => entry.status is :waiting),
  }
}

pub fn months(car: Car, now: Moment) -> List<YearMonth> {
  claim every month: YearMonth {
    result.has(month) == (car.is_in_pool(month) and month <= calendar.latest_month(now))
  }

  claim calendar.are_in_order(result)

  calendar.months_between(car.first_month, calendar.latest_month(now))
    .filter(month => car.is_in_pool(month))
}

fn open_months(car: Car, now: Moment) -> List<YearMonth> {
  claim every month: YearMonth {
    result.has(month)
      == (car.is_in_pool(month)
        and month <= calendar.latest_month(now)
        and not car.has_closed(month))
  }

  claim calendar.are_in_order(result)

  months(car, now).filter(month => car.closing(month) is none)
}

pub fn of_month(db: State, car_id: Str, month: YearMonth, now: Moment) -> Sheet {
  claim if succeeds { result.month == month and result.is_from(db, car_id) }

  // Its readings are those that it closed at, or else those of its turn among the open months.
  claim if succeeds {
    if db.car(car_id).has_closed(month) {
      any it in db.car(car_id).closings {
        (it.month, it.first, it.last) == (month, result.first, result.last)
      }
    } else {
      open_sheets(db, car_id, now).has(result)
    }
  }

  if db.car(car_id).closing(month) is some(Closing { first, last, .. }) {
    entries = db.chain(car_id, first, last)

    // The rules keep this true, but a proof about a query starts from any rows at all.
    if not chain.is_unbroken(spans_of(entries), first, last) { panic("a closed month has changed") }
    end_reading = db.end_readings.get((car_id, month.last_day()))
    return Sheet { month, first, last, end_reading, entries }
  }

  of_open_month(db, car_id, month, now)
}

pub fn of_open_month(db: State, car_id: Str, month: YearMonth, now: Moment) -> Sheet {
  claim if succeeds {
    result.month == month and result.is_an_open_month(db, car_id, db.car(car_id), now)
  }

  if db.car(car_id).closing(month) is not none {
    fail calls.invalid("{month_text(month)} is already closed.")
  }

  open_sheets(db, car_id, now).first_where(sheet => sheet.month == month)
    else fail calls.not_found("This car has no sheet for that month.")
}

// Returns a sheet for each month that has begun and isn't closed, oldest first.
pub fn open_sheets(db: State, car_id: Str, now: Moment) -> List<Sheet> {
  claim if succeeds {
    every sheet in result { sheet.is_an_open_month(db, car_id, db.car(car_id), now) }
  }

  claim if succeeds {
    result.map(sheet => sheet.month) == open_months(db.car(car_id), now)
  }

  // No mile falls between two sheets, or is on both.
  claim if succeeds { follow_on(result, db.open_reading(car_id)) }

  car = db.car(car_id)
  var first = car.open_reading(), sheets = List<Sheet>()
  var rest = db.chain(car_id, first)
  spec open = rest
  for done, month in open_months(car, now) {
    invariant sheets.size == done and every sheet in sheets { sheet.starts_right(car, now) }
    invariant chain.is_in_order(spans_of(rest))
    invariant db.has_just(rest, car_id, first, max_reading)
    invariant every sheet in sheets { sheet.is_from(db, car_id) }
    invariant every sheet in sheets { sheet.ends_right(db, car_id) }
    invariant every sheet in sheets { open_months(car, now).has(sheet.month) }
    invariant rest.size <= open.size and rest == open[open.size - rest.size..]
    invariant every i in 0..open.size - rest.size { open[i].1.span.end <= first }
    invariant sheets.map(sheet => sheet.month) == open_months(car, now)[..done]
    invariant follow_on(sheets, car.open_reading())
    invariant first == (sheets.last()?.last else car.open_reading())

    sheet = next_sheet(rest, month, first, db.end_readings.get((car_id, month.last_day())))
    rest.remove_range(0, sheet.entries.size)
    first = sheet.last
    sheets.push(sheet)
  }

  sheets
}

// A month reaches as far as its end reading and the entries that are dated in it. It also takes in
// any other that starts before then, so that none is split in two and no overlap is hidden.
fn next_sheet(
  rest: [(Text, Entry)],
  month: YearMonth,
  first: Reading,
  end_reading: Reading?,
) -> Sheet {
  proved require chain.is_in_order(spans_of(rest))
  proved require every (_, entry) in rest { first <= entry.span.start }
  claim result.month == month and result.first == first and result.ends_by(rest, end_reading)
  claim result.entries.size <= rest.size and result.entries == rest[..result.entries.size]
  claim every i in result.entries.size..rest.size { result.last <= rest[i].1.span.start }

  var last = max(first, end_reading else first), count: Size = 0
  for done, (_, entry) in rest {
    invariant first <= last and (end_reading else 0) <= last
    invariant every (_, own) in rest[..done] {
      if own.date.year_month() <= month { own.span.end <= last }
    }

    invariant last == first
      or last == end_reading
      or any (_, own) in rest { own.date.year_month() <= month and own.span.end == last }

    if entry.date.year_month() <= month { last = max(last, entry.span.end) }
  }

  spec own_end = last
  while rest.get(count) is some((_, entry)) and entry.span.start < last {
    invariant own_end <= last
      and (last == own_end or any i in 0..count { rest[i].1.span.end == last })

    last = max(last, entry.span.end)
    count += 1
  }

  Sheet { month, first, last, end_reading, entries: rest[..count] }
}
