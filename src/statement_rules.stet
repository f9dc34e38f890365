// The rules about charging that every change has to pass. `State.rules` names them.
import ./billing
import ./state { State }

pub fn only_clerks_issue(before: State, after: State, user_id: Str, is_clerk: Bool) -> Bool {
  after.statements.all_changes(before.statements, (_, _, statement) => {
    is_clerk and statement?.clerk_id == user_id
  })
}

// This leaves no way to issue one but billing.stet's, whose claims say what that comes to.
pub fn statements_charge_what_is_due(before: State, after: State, now: Moment) -> Bool {
  after.statements.all_changes(before.statements, (day, _, new_statement) => {
    statement = new_statement else return true
    month = day.year_month()
    day == month.first_day()
      and after.statements.size() == before.statements.size() + 1
      and billing.obstacles(before, month, now).is_empty()
      and statement.charges == billing.charges_due(before, month)
      and statement.covers == billing.covers(before, month)
  })
}

pub fn covered_rates_stay(before: State, after: State) -> Bool {
  after.rates.all_changes(before.rates, ((car_id, day), _, _) => {
    covered = after.covered_through(car_id) else return true
    covered < day.year_month()
  })
}
