// How a clerk previews and issues the pool's statement for a month.
import calls { Seen }
import time { YearMonth }
import server/backend { Now, Staff, Tx }
import ../share/money { Bill, bills }
import ./billing
import ./state { State }
import ./statement { Statement }

pub data Issued { clerk: Text, at: Moment }

// `is_first` says that issuing it leaves every earlier month uncharged.
pub data Preview { obstacles: List<Text>, is_first: Bool, waiting_requests: Int }

pub type Stage = issued(Issued) | preview(Preview)

// A preview has no bills while it has obstacles.
pub data StatementPage { month: YearMonth, stage: Stage, bills: List<Bill> }

export query show(_clerk: Staff, now: Now, db: State, month: YearMonth) -> StatementPage {
  if db.statements.get(month.first_day()) is some(Statement { charges, clerk_id, at, .. }) {
    issued = Issued { clerk: db.name_of(clerk_id), at }
    return StatementPage { month, stage: :issued(issued), bills: bills(month, charges) }
  }

  preview = Preview {
    obstacles: billing.obstacles(db, month, now),
    is_first: db.statements.size() == 0,
    waiting_requests: db.amendments.all_by(it => it.waiting).count(),
  }

  charges = if preview.obstacles.is_empty() { billing.charges_due(db, month) } else { [] }
  StatementPage { month, stage: :preview(preview), bills: bills(month, charges) }
}

export mutation issue(
  _clerk: Staff,
  edit db: State,
  edit tx: Tx,
  month: YearMonth,
  seen: Seen<List<Bill>>,
) {
  obstacles = billing.obstacles(db, month, tx.now)
  if not obstacles.is_empty() {
    fail calls.invalid("The statement can't be issued: {obstacles.join("; ")}.")
  }

  charges = billing.charges_due(db, month)
  seen.check_unchanged(
    bills(month, charges),
    message: "The figures have changed since you saw them, so the statement wasn't issued.",
  )

  covers = billing.covers(db, month)
  db.statements.insert(month.first_day(), Statement {
    charges,
    covers,
    clerk_id: tx.user_id,
    at: tx.now,
  })
}
