// Where a sheet has to start and end, and what has to be on it. Only claims use this.
part of chain_by_month

pub spec fn Sheet.is_from(self, db: State, car_id: Str) -> Bool {
  db.has_just(@entries, car_id, @first, @last)
}

// Whether the last reading is just where the open entries and the month-end reading put it.
pub spec fn Sheet.ends_by(self, open: [(Text, Entry)], end_reading: Reading?) -> Bool {
  @end_reading == end_reading
    and (end_reading else 0) <= @last
    and (every (_, entry) in open {
      if entry.date.year_month() <= @month { entry.span.end <= @last }
    })
    and (every j, (_, entry) in @entries {
      entry.span.start < (end_reading else 0)
        or (any (_, own) in open {
          own.date.year_month() <= @month and entry.span.start < own.span.end
        })
        or (any i in 0..j { entry.span.start < @entries[i].1.span.end })
    })
}

pub spec fn Sheet.ends_right(self, db: State, car_id: Str) -> Bool {
  @ends_by(
    db.chain(car_id, db.open_reading(car_id)),
    db.end_readings.row((car_id, @month.last_day())),
  )
}

// The earliest open month starts where the closed ones end.
pub spec fn Sheet.starts_right(self, car: Car, now: Moment) -> Bool {
  @first == car.open_reading() or any earlier in open_months(car, now) { earlier < @month }
}

pub spec fn Sheet.is_an_open_month(self, db: State, car_id: Str, car: Car, now: Moment) -> Bool {
  open_months(car, now).has(@month)
    and @is_from(db, car_id)
    and @starts_right(car, now)
    and @ends_right(db, car_id)
}

spec fn follow_on(sheets: [Sheet], first: Int) -> Bool {
  every i, sheet in sheets {
    sheet.first == if i == 0 { first } else { sheets[i - 1].last }
  }
}
