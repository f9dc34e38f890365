// How a clerk previews and issues the pool's statement for a month, and what a driver sees of it.
import calls { Seen }
import codec
import sha256
import time { YearMonth }
import server/backend { Now, Staff, Tx, User }
import ../share/money { Bill, Charge, bills }
import ./access
import ./billing
import ./calendar
import ./first_statement
import ./state { State }
import ./statement { Statement }

pub data Issued { clerk: Text, at: Moment }

// `is_first` says that issuing it leaves every earlier month uncharged. `waiting_requests` counts
// amendments, under the word that the screen uses. The page sends `fingerprint` back with the
// issue, since a large pool's figures wouldn't fit in a call.
pub data Preview { obstacles: List<Text>, is_first: Bool, waiting_requests: Int, fingerprint: Text }

pub type Stage = issued(Issued) | preview(Preview)

// A bill, with today's names for its driver and for the car of each of its charges.
pub data BillLine { bill: Bill, driver: Text, cars: List<Text> }

// `months` has those to choose from, newest first. A preview has no lines while it has obstacles.
pub data StatementPage {
  month: YearMonth,
  months: List<YearMonth>,
  stage: Stage,
  lines: List<BillLine>,
}

// With no month, this gives the latest to choose from that's over.
export query show(_clerk: Staff, now: Now, db: State, chosen: YearMonth?) -> StatementPage {
  months = months_to_choose(db, now)
  month =
    chosen else months.first_where(it => calendar.is_over(it, now)) else calendar.latest_month(now)
  if db.statements.get(month.first_day()) is some(Statement { charges, clerk_id, at, .. }) {
    issued = Issued { clerk: db.name_of(clerk_id), at }
    return StatementPage {
      month,
      months,
      stage: :issued(issued),
      lines: named(db, bills(month, charges)),
    }
  }

  obstacles = billing.obstacles(db, month, now)
  due = if obstacles.is_empty() { bills(month, billing.charges_due(db, month)) } else { [] }
  preview = Preview {
    obstacles,
    is_first: first_statement.may_be_for(db, month),
    waiting_requests: db.amendments.all_by(it => it.waiting).count(),
    fingerprint: fingerprint(due),
  }

  StatementPage { month, months, stage: :preview(preview), lines: named(db, due) }
}

fn fingerprint(due: [Bill]) -> Text {
  var figures = ""
  for bill in due {
    for Charge { driver_id, car_id, month, rate, miles } in bill.charges {
      figures.add("{bill.month} {driver_id} {car_id} {month} {rate} {miles}\n")
    }
  }

  codec.hex(sha256.sha256(figures))
}

// Those that are issued and the next. Until the first statement, any that a car has a sheet for.
fn months_to_choose(db: State, now: Moment) -> List<YearMonth> {
  last = billing.next_month(db) else calendar.latest_month(now)
  first_statement.charged_from(db, db.earliest_log() else last).through(last).reversed()
}

// Gives the caller's lines of the issued statements, newest first.
export query mine(user: User, db: State) -> List<BillLine> {
  claim if succeeds {
    every line in result { is_all_for(line.bill, user.id) }
  }

  var own = List<Bill>()
  for (day, statement) in db.statements.all().reversed().to_list() {
    invariant every bill in own { is_all_for(bill, user.id) }

    own += own_bill(access.viewer(user), day.year_month(), statement)
  }

  named(db, own)
}

// The list is empty if they have no line.
fn own_bill(viewer: access.Viewer, month: YearMonth, statement: Statement) -> List<Bill> {
  claim every bill in result { is_all_for(bill, viewer.id) }

  bills(month, statement.charges.filter(charge => viewer.pays(charge)))
}

spec fn is_all_for(bill: Bill, driver_id: Str) -> Bool {
  bill.driver_id == driver_id and every charge in bill.charges { charge.driver_id == driver_id }
}

fn named(db: State, shown: [Bill]) -> List<BillLine> {
  claim result.map(line => line.bill) == shown

  cars = Map.of(db.cars.all().to_list(), ((id, car)) => (id, Text(car.name)))
  shown.map(bill => BillLine {
    bill,
    driver: db.name_of(bill.driver_id),
    cars: bill.charges.map(it => Text(cars.get(it.car_id) else panic("no car is deleted"))),
  })
}

export mutation issue(
  _clerk: Staff,
  edit db: State,
  edit tx: Tx,
  month: YearMonth,
  seen: Seen<Text>,
) {
  // Each private mile is charged exactly once.
  claim if succeeds {
    every driver_id: Text {
      billing.charged_to(db, driver_id)
        == billing.owed_by(old db, driver_id, first_statement.charged_from(old db, month), month)
    }
  }

  obstacles = billing.obstacles(db, month, tx.now)
  if not obstacles.is_empty() {
    fail calls.invalid("The statement can't be issued: {obstacles.join("; ")}.")
  }

  charges = billing.charges_due(db, month)
  seen.check_unchanged(
    fingerprint(bills(month, charges)),
    message: "The figures have changed since you saw them, so the statement wasn't issued.",
  )

  covers = billing.covers(db, month)
  db.statements.insert(month.first_day(), Statement {
    charges,
    covers,
    clerk_id: tx.user_id,
    at: tx.now,
  })
}
