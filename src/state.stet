// What the server saves, and how it's read. Rows are held in memory, and each change is
// synced to a log on disk before the reply is sent.
part state_amendments
part state_chain

import calls
import time { Date, YearMonth }
import server/members
import server/private_rows { Private }
import server/saved_state
import server/store
import ../share/amendment_line { Outcome }
import ../share/miles { Reading, Span, max_reading }
import ../share/money { Rate }
import ../share/trip { Usage }
import ./amendment { Amendment, AmendmentIndexes, Holding }
import ./billing
import ./car { Car }
import ./chain
import ./entry { Entry, EntryIndexes, Trip, look_back_miles }
import ./roles { Role }
import ./statement { Statement }
import ./rules/amendment_rules
import ./rules/car_rules
import ./rules/closing_rules
import ./rules/name_rules
import ./rules/statement_rules
import ./rules/trip_rules
import ./rules/waiting_rules

// A form shows the message that follows each `where`.
pub type UserName = Text
  where not it.is_blank() and it.char_count() <= 100, "Enter a name of up to 100 characters."

pub type State {
  // By user id. Show these to others, and not email addresses.
  pub names: store.Table<Text, UserName> = store.Table(),
  pub cars: store.Table<Text, Car> = store.Table(),
  pub entries: store.Table<Text, Entry, store.InMemory, EntryIndexes> = store.Table(),

  // What a clerk read from the odometer at a month's end, by car and that month's last day.
  pub end_readings: store.Table<(Text, Date), Reading> = store.Table(),

  // These two belong to a trip's driver, and their key is the driver's id and the trip's.
  pub notes: store.Table<(Text, Text), Private<Text>> = store.Table(),
  pub return_reasons: store.Table<(Text, Text), Private<Text>> = store.Table(),

  // By car, and the first day of the month that the rate starts in.
  pub rates: store.Table<(Text, Date), Rate> = store.Table(),
  pub amendments: store.Table<Text, Amendment, store.InMemory, AmendmentIndexes> = store.Table(),

  // These two belong to whoever asked, and their key is their id and the amendment's.
  pub amendment_reasons: store.Table<(Text, Text), Private<Text>> = store.Table(),
  pub decline_reasons: store.Table<(Text, Text), Private<Text>> = store.Table(),

  // By the first day of the month.
  pub statements: store.Table<Date, Statement> = store.Table(),
}

pub State is store.Tables { amendment_reasons as "request_reasons" }

pub fn State.name_of(self, user_id: Str) -> UserName {
  @names.get(user_id) else panic("every account is made with a name")
}

pub fn State.car(self, id: Str) -> Car {
  @cars.get(id) else fail calls.not_found("There's no such car.")
}

// Returns the month that the earliest car's log begins in.
pub fn State.earliest_log(self) -> YearMonth? {
  @cars.all().values().map(car => car.first_month).min()
}

pub fn State.open_reading(self, car_id: Str) -> Int { @cars.get(car_id)?.open_reading() else 0 }

pub fn State.is_closed(self, entry: Entry) -> Bool {
  entry.holds_miles() and entry.span.start < @open_reading(entry.car_id)
}

pub fn State.check_is_open(self, entry: Entry) {
  if @is_closed(entry) {
    fail calls.invalid("That month is closed, so it can't be changed.")
  }
}

pub fn State.trip(self, id: Str) -> Entry {
  if @entries.get(id) is some(entry) and entry.kind is :trip(_) { return entry }
  fail calls.not_found("That trip has been deleted.")
}

// This counts trips, claims and amendments, over all cars.
pub fn State.count_waiting(self, driver_id: Text) -> Int {
  claim result == @count_waiting_trips(driver_id) + @count_waiting_amendments(driver_id)

  @count_waiting_trips(driver_id) + @count_waiting_amendments(driver_id)
}

fn State.count_waiting_trips(self, driver_id: Text) -> Int {
  // The rules and the mutations both call this, so only these claims would notice a miscount.
  spec counted = @entries.rows_with(it => it.waiting, driver_id)
  claim result == min(counted.size(), 1 << 50)  // The store counts no further.
  claim every id: Text {
    counted.has(id)
      == (@entries.row(id) is some(entry)
        and entry.status is :waiting
        and entry.kind is :trip(trip)
        and trip.driver_id == driver_id)
  }

  @entries.count_by(it => it.waiting, driver_id)
}

pub fn State.count_waiting_amendments(self, driver_id: Text) -> Int {
  spec counted = @amendments.rows_with(it => it.waiting, driver_id)
  claim result == min(counted.size(), 1 << 50)
  claim every id: Text {
    counted.has(id)
      == (@amendments.row(id) is some(asked)
        and asked.outcome is :waiting
        and asked.driver_id == driver_id)
  }

  @amendments.count_by(it => it.waiting, driver_id)
}

pub fn State.rate(self, car_id: Str, month: YearMonth) -> Rate? {
  // It's the car's latest that has started by then.
  claim if result is some(rate) {
    any day: Date {
      @rates.row((car_id, day)) == rate and day <= month.first_day() and every later: Date {
        if day < later <= month.first_day() { @rates.row((car_id, later)) is none }
      }
    }
  } else {
    every day: Date {
      if day <= month.first_day() { @rates.row((car_id, day)) is none }
    }
  }

  started = @rates.all().under(car_id).to_list().filter(it => it.0.1 <= month.first_day())
  (key, rate) = try started.max_by(it => it.0.1)
  prove key.0 == car_id and @rates.row((car_id, key.1)) == rate and key.1 <= month.first_day()
  prove every later: Date {
    if key.1 < later <= month.first_day() { @rates.row((car_id, later)) is none }
  }

  rate
}

// Returns the latest month that a statement has covered for a car.
pub fn State.covered_through(self, car_id: Str) -> YearMonth? {
  // The rule and the mutation both call this, so only this claim would notice if it missed one.
  claim every day: Date {
    if @statements.row(day) is some(statement) {
      every cover in statement.covers {
        if cover.car_id == car_id { result is some(latest) and cover.through <= latest }
      }
    }
  }

  var latest: YearMonth? = none
  statements = @statements.all().values()
  for done, statement in statements {
    invariant every earlier in statements[..done] {
      every cover in earlier.covers {
        if cover.car_id == car_id { latest is some(month) and cover.through <= month }
      }
    }

    own = statement.covers.filter(cover => cover.car_id == car_id)
    through = own.map(cover => cover.through).max() else continue
    if (latest else through) <= through { latest = through }
  }

  latest
}

pub const database = saved_state.Database<State>.new()

// Users sign in with an email address that they've shown is theirs. Their session is in a cookie.
pub const store_options: saved_state.Options = saved_state.Options {
  members: members.Options {
    token_transport: :cookie,
    names: :confirmed_emails,
    // So that an admin who leaves can be removed by another.
    top_role: Role.admin.rank(),
  },
}

pub State is saved_state.Stored {
  keeps_members = true
  keeps_jobs = true
  staff_role = Role.clerk.rank()  // The lowest rank for an export that takes `Staff`.

  // This runs after every change. If a rule is broken, nothing is saved. The rules repeat what the
  // mutations test on purpose, so that a slip in one is caught by the other.
  fn rules(before: State, after: State, edit tx: saved_state.Tx) {
    is_clerk = tx.role >= Role.clerk.rank()
    name_rules.check(before, after, edit tx, is_clerk)
    trip_rules.check(before, after, edit tx, is_clerk)
    closing_rules.check(before, after, edit tx)
    car_rules.check(before, after, edit tx, is_clerk)
    amendment_rules.check(before, after, edit tx, is_clerk)
    statement_rules.check(before, after, edit tx, is_clerk)

    // This one spans two of those groups. It also has to be named here, since only a function with
    // a `proved require` of its own passes the groups' on, for each mutation to prove.
    kept_limit = tx.keeps_rule(
      "nobody who has 500 trips and amendments waiting gets another of either",
      waiting_rules.waiting_trips_are_limited(before, after)
        and waiting_rules.waiting_amendments_are_limited(before, after),
    )
    proved require kept_limit
  }
}
