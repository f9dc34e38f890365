// What the server saves, and the rules that it follows. Rows are held in memory, and each change is
// synced to a log on disk before the reply is sent.
part state_amendments
part state_chain

import calls
import time { Date, YearMonth }
import server/members
import server/private_rows { Private }
import server/saved_state
import server/store
import ../share/amendment_line { Outcome }
import ../share/miles { Reading, Span, max_reading }
import ../share/money { Rate }
import ../share/trip { Usage }
import ./amendment { Amendment, AmendmentIndexes, Holding }
import ./amendment_rules
import ./billing
import ./car { Car }
import ./chain
import ./entry { Entry, EntryIndexes, Trip, max_short_miles }
import ./roles { Role }
import ./rules
import ./statement { Statement }
import ./statement_rules

// A form shows the message that follows each `where`.
pub type UserName = Text
  where not it.is_blank() and it.char_count() <= 100, "Enter a name of up to 100 characters."

pub type State {
  // By user id. Show these to others, and not email addresses.
  pub names: store.Table<Text, UserName> = store.Table(),
  pub cars: store.Table<Text, Car> = store.Table(),
  pub entries: store.Table<Text, Entry, store.InMemory, EntryIndexes> = store.Table(),

  // What a clerk read from the odometer at a month's end, by car and that month's last day.
  pub end_readings: store.Table<(Text, Date), Reading> = store.Table(),

  // These two belong to a trip's driver, and their key is the driver's id and the trip's.
  pub notes: store.Table<(Text, Text), Private<Text>> = store.Table(),
  pub return_reasons: store.Table<(Text, Text), Private<Text>> = store.Table(),

  // By car, and the first day of the month that the rate starts in.
  pub rates: store.Table<(Text, Date), Rate> = store.Table(),
  pub amendments: store.Table<Text, Amendment, store.InMemory, AmendmentIndexes> = store.Table(),

  // These two belong to whoever asked, and their key is their id and the amendment's.
  pub request_reasons: store.Table<(Text, Text), Private<Text>> = store.Table(),
  pub decline_reasons: store.Table<(Text, Text), Private<Text>> = store.Table(),

  // By the first day of the month.
  pub statements: store.Table<Date, Statement> = store.Table(),
}

pub State is store.Tables

pub fn State.name_of(self, user_id: Str) -> UserName {
  @names.get(user_id) else panic("every account is made with a name")
}

pub fn State.car(self, id: Str) -> Car {
  @cars.get(id) else fail calls.not_found("There's no such car.")
}

// Returns the month that the earliest car's log begins in.
pub fn State.earliest_log(self) -> YearMonth? {
  @cars.all().values().map(car => car.first_month).min()
}

pub fn State.open_reading(self, car_id: Str) -> Int { @cars.get(car_id)?.open_reading() else 0 }

pub fn State.is_closed(self, entry: Entry) -> Bool {
  entry.holds_miles() and entry.span.start < @open_reading(entry.car_id)
}

pub fn State.check_is_open(self, entry: Entry) {
  if @is_closed(entry) {
    fail calls.invalid("That month is closed, so it can't be changed.")
  }
}

pub fn State.trip(self, id: Str) -> Entry {
  if @entries.get(id) is some(entry) and entry.kind is :trip(_) { return entry }
  fail calls.not_found("That trip has been deleted.")
}

// This counts trips, claims and requests, over all cars.
pub fn State.count_waiting(self, driver_id: Text) -> Int {
  claim result == @count_waiting_trips(driver_id) + @count_waiting_requests(driver_id)

  @count_waiting_trips(driver_id) + @count_waiting_requests(driver_id)
}

fn State.count_waiting_trips(self, driver_id: Text) -> Int {
  // The rules and the mutations both call this, so only these claims would notice a miscount.
  spec counted = @entries.rows_with(it => it.waiting, driver_id)
  claim result == min(counted.size(), 1 << 50)  // The store counts no further.
  claim every id: Text {
    counted.has(id)
      == (@entries.row(id) is some(entry)
        and entry.status is :waiting
        and entry.kind is :trip(trip)
        and trip.driver_id == driver_id)
  }

  @entries.count_by(it => it.waiting, driver_id)
}

pub fn State.count_waiting_requests(self, driver_id: Text) -> Int {
  spec counted = @amendments.rows_with(it => it.waiting, driver_id)
  claim result == min(counted.size(), 1 << 50)
  claim every id: Text {
    counted.has(id)
      == (@amendments.row(id) is some(asked)
        and asked.outcome is :waiting
        and asked.driver_id == driver_id)
  }

  @amendments.count_by(it => it.waiting, driver_id)
}

pub fn State.rate(self, car_id: Str, month: YearMonth) -> Rate? {
  // It's the car's latest that has started by then.
  claim if result is some(rate) {
    any day: Date {
      @rates.row((car_id, day)) == rate and day <= month.first_day() and every later: Date {
        if day < later <= month.first_day() { @rates.row((car_id, later)) is none }
      }
    }
  } else {
    every day: Date {
      if day <= month.first_day() { @rates.row((car_id, day)) is none }
    }
  }

  started = @rates.all().under(car_id).to_list().filter(it => it.0.1 <= month.first_day())
  (key, rate) = try started.max_by(it => it.0.1)
  prove key.0 == car_id and @rates.row((car_id, key.1)) == rate and key.1 <= month.first_day()
  prove every later: Date {
    if key.1 < later <= month.first_day() { @rates.row((car_id, later)) is none }
  }

  rate
}

// Returns the latest month that a statement has covered for a car.
pub fn State.covered_through(self, car_id: Str) -> YearMonth? {
  // The rule and the mutation both call this, so only this claim would notice if it missed one.
  claim every day: Date {
    if @statements.row(day) is some(statement) {
      every cover in statement.covers {
        if cover.car_id == car_id { result is some(latest) and cover.through <= latest }
      }
    }
  }

  var latest: YearMonth? = none
  statements = @statements.all().values()
  for done, statement in statements {
    invariant every earlier in statements[..done] {
      every cover in earlier.covers {
        if cover.car_id == car_id { latest is some(month) and cover.through <= month }
      }
    }

    own = statement.covers.filter(cover => cover.car_id == car_id)
    through = own.map(cover => cover.through).max() else continue
    if (latest else through) <= through { latest = through }
  }

  latest
}

pub const database = saved_state.Database<State>.new()

// Users sign in with an email address that they've shown is theirs. Their session is in a cookie.
pub const store_options: saved_state.Options = saved_state.Options {
  members: members.Options {
    token_transport: :cookie,
    names: :confirmed_emails,
    // So that an admin who leaves can be removed by another.
    top_role: Role.admin.rank(),
  },
}

pub State is saved_state.Stored {
  keeps_members = true
  keeps_jobs = true
  staff_role = Role.clerk.rank()  // The lowest rank for an export that takes `Staff`.

  // This runs after every change. If a rule is broken, nothing is saved.
  fn rules(before: State, after: State, edit tx: saved_state.Tx) {
    State { names, cars, end_readings, rates, .. } = after
    is_clerk = tx.role >= Role.clerk.rank()

    names_are_untouched = names.all_changes(before.names, (_, _, _) => false)
    kept_names = tx.keeps_rule("only a clerk changes a name", is_clerk or names_are_untouched)
    proved require kept_names

    tx.guard_rule("nobody is given a colleague's name", rules.names_differ(before, after))

    cars_are_untouched = cars.all_changes(before.cars, (_, _, _) => false)
      and end_readings.all_changes(before.end_readings, (_, _, _) => false)
      and rates.all_changes(before.rates, (_, _, _) => false)
    kept_cars = tx.keeps_rule("only a clerk changes a car", is_clerk or cars_are_untouched)
    proved require kept_cars

    tx.guard_rule("no car is given another's plate", rules.plates_differ(before, after))
    tx.guard_rule(
      "a new name or plate has only characters that can be read",
      rules.names_and_plates_are_legible(before, after),
    )

    kept_own_trips = tx.keeps_rule(
      "nobody changes another driver's trip",
      rules.only_own_trips(before, after, tx.user_id)
        and rules.only_own_notes(before, after, tx.user_id),
    )
    proved require kept_own_trips

    kept_reasons = tx.keeps_rule(
      "only its driver is told why a trip was returned",
      rules.reasons_go_to_their_drivers(before, after),
    )
    proved require kept_reasons

    kept_free_miles = tx.keeps_rule(
      "a claim or a write-off takes only miles that nobody has",
      rules.gaps_are_filled_once(before, after),
    )
    proved require kept_free_miles

    kept_claims = tx.keeps_rule("a claim stays a claim", rules.claims_stay_claims(before, after))
    proved require kept_claims

    kept_decisions = tx.keeps_rule(
      "only a clerk accepts, returns or writes off",
      is_clerk or rules.decides_nothing(before, after),
    )
    proved require kept_decisions

    kept_turns = tx.keeps_rule(
      "a trip only waits again when it's returned and its driver sends it",
      rules.trips_move_in_turn(before, after, tx.user_id),
    )
    proved require kept_turns

    kept_limit = tx.keeps_rule(
      "nobody who has 500 trips waiting gets another",
      rules.waiting_trips_are_limited(before, after)
        and amendment_rules.waiting_requests_are_limited(before, after),
    )
    proved require kept_limit

    kept_signatures = tx.keeps_rule(
      "a decision is saved in the name of whoever made it",
      rules.decisions_are_signed(before, after, tx.user_id),
    )
    proved require kept_signatures

    kept_accepted =
      tx.keeps_rule("an accepted trip doesn't change", rules.accepted_trips_stay(before, after))
    proved require kept_accepted

    kept_once =
      tx.keeps_rule("no mile is accepted twice", rules.miles_are_accepted_once(before, after))
    proved require kept_once

    kept_settled = tx.keeps_rule(
      "a month closes only when every mile has one owner",
      rules.only_settled_months_close(before, after),
    )
    proved require kept_settled

    kept_order = tx.keeps_rule(
      "each month closes once, and in order",
      rules.months_close_in_order(before, after),
    )
    proved require kept_order

    kept_past = tx.keeps_rule(
      "a month closes only once it's over",
      rules.only_past_months_close(before, after, tx.now),
    )
    proved require kept_past

    kept_ends = tx.keeps_rule(
      "a month closes where its miles end",
      rules.months_close_at_their_ends(before, after),
    )
    proved require kept_ends

    kept_long_entries = tx.keeps_rule(
      "a month-end reading reaches each trip or write-off of over 1,000 miles that closes",
      rules.long_entries_close_with_a_reading(before, after),
    )
    proved require kept_long_entries

    kept_closed = tx.keeps_rule(
      "a closed month never changes",
      rules.closings_stay(before, after)
        and rules.closed_miles_stay(before, after)
        and rules.closed_months_stay_in_the_log(before, after)
        and rules.closed_end_readings_stay(before, after)
        and rules.nothing_is_dated_in_a_closed_month(before, after),
    )
    proved require kept_closed

    kept_miles = tx.keeps_rule(
      "no miles are left outside their car's log",
      rules.nothing_is_dated_outside_a_log(before, after)
        and rules.logs_keep_their_miles(before, after),
    )
    proved require kept_miles

    kept_last_readings = tx.keeps_rule(
      "no log comes to end in a closed month that has no month-end reading",
      rules.logs_end_with_a_reading(before, after),
    )
    proved require kept_last_readings

    kept_logs = tx.keeps_rule(
      "a car is never deleted",
      cars.all_changes(before.cars, (_, _, car) => car is not none),
    )
    proved require kept_logs

    kept_own_requests = tx.keeps_rule(
      "nobody makes or withdraws a request for someone else",
      amendment_rules.only_own_requests(before, after, tx.user_id),
    )
    proved require kept_own_requests

    kept_outcomes = tx.keeps_rule(
      "a clerk decides a request once, as it was made, and in their own name",
      amendment_rules.requests_are_decided_once(before, after, tx.user_id, is_clerk),
    )
    proved require kept_outcomes

    kept_decline_reasons = tx.keeps_rule(
      "only its driver is told why a request was declined",
      amendment_rules.reasons_go_to_their_drivers(before, after),
    )
    proved require kept_decline_reasons

    kept_write_offs = tx.keeps_rule(
      "a takeover is of one write-off's miles, in a closed month",
      amendment_rules.takeovers_fit(before, after),
    )
    proved require kept_write_offs

    kept_taken_once = tx.keeps_rule(
      "no written-off mile is taken over twice",
      amendment_rules.miles_are_taken_over_once(before, after),
    )
    proved require kept_taken_once

    kept_switches = tx.keeps_rule(
      "a switch is of its driver's own closed miles, and only one waits for them",
      amendment_rules.switches_fit(before, after),
    )
    proved require kept_switches

    tx.guard_rule(
      "an approved switch leaves its miles with the use that was asked for",
      amendment_rules.switches_take_effect(before, after),
    )

    kept_statements = tx.keeps_rule(
      "an issued statement never changes",
      after.statements.all_old_rows(before.statements, _ => false),
    )
    proved require kept_statements

    kept_issuers = tx.keeps_rule(
      "only a clerk issues a statement, in their own name",
      statement_rules.only_clerks_issue(before, after, tx.user_id, is_clerk),
    )
    proved require kept_issuers

    kept_beginning = tx.keeps_rule(
      "the first statement is never for a month before the earliest log",
      statement_rules.statements_begin_after_a_log(before, after),
    )
    proved require kept_beginning

    kept_accounts = tx.keeps_rule(
      "a statement is issued in its turn, and charges just what's due",
      statement_rules.statements_charge_what_is_due(before, after, tx.now),
    )
    proved require kept_accounts

    kept_rates = tx.keeps_rule(
      "no rate starts in or before a month that a statement has covered",
      statement_rules.covered_rates_stay(before, after),
    )
    proved require kept_rates
  }
}
