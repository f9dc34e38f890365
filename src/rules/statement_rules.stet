// The rules about statements, and the rates that they cover.
import time { YearMonth }
import server/saved_state { Tx }
import ../billing
import ../state { State }

pub fn check(before: State, after: State, edit tx: Tx, is_clerk: Bool) {
  kept_statements =
    tx.keeps_rule("an issued statement never changes", statements_stay(before, after))
  proved require kept_statements

  kept_issuers = tx.keeps_rule(
    "only a clerk issues a statement, in their own name",
    only_clerks_issue(before, after, tx.user_id, is_clerk),
  )
  proved require kept_issuers

  kept_beginning = tx.keeps_rule(
    "the first statement is never for a month before the earliest log",
    statements_begin_after_a_log(before, after),
  )
  proved require kept_beginning

  kept_accounts = tx.keeps_rule(
    "a statement is issued in its turn, and charges just what's due",
    statements_charge_what_is_due(before, after, tx.now),
  )
  proved require kept_accounts

  kept_rates = tx.keeps_rule(
    "no rate starts in or before a month that a statement has covered",
    covered_rates_stay(before, after),
  )
  proved require kept_rates
}

fn statements_stay(before: State, after: State) -> Bool {
  after.statements.all_old_rows(before.statements, _ => false)
}

fn only_clerks_issue(before: State, after: State, user_id: Str, is_clerk: Bool) -> Bool {
  after.statements.all_changes(before.statements, (_, _, statement) => {
    is_clerk and statement?.clerk_id == user_id
  })
}

// This leaves no way to issue one but billing.stet's, whose claims say what that comes to.
fn statements_charge_what_is_due(before: State, after: State, now: Moment) -> Bool {
  after.statements.all_changes(before.statements, (day, _, new_statement) => {
    statement = new_statement else return true
    month = day.year_month()
    day == month.first_day()
      and after.statements.size() == before.statements.size() + 1
      and billing.obstacles(before, month, now).is_empty()
      and statement.charges == billing.charges_due(before, month)
      and statement.covers == billing.covers(before, month)
  })
}

// Every month from the first statement's has to be issued, so one that's too early holds up the
// real ones. Statements that an earlier build began too early can carry on.
fn statements_begin_after_a_log(before: State, after: State) -> Bool {
  if before.statements.all().keys().first()?.year_month() is some(first) {
    return after.cars.all_changes(before.cars, (_, old_car, _) => {
      was = old_car else return true
      first < was.first_month or has_log_by(after, first)
    })
  }

  after.statements.all_changes(
    before.statements,
    (day, _, _) => has_log_by(after, day.year_month()),
  )
}

fn has_log_by(db: State, month: YearMonth) -> Bool {
  db.cars.all().values().any(car => car.first_month <= month)
}

fn covered_rates_stay(before: State, after: State) -> Bool {
  after.rates.all_changes(before.rates, ((car_id, day), _, _) => {
    covered = after.covered_through(car_id) else return true
    covered < day.year_month()
  })
}
