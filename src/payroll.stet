// An issued statement, as a file for payroll.
import csv
import error
import time { YearMonth }
import server/backend { Request, Staff }
import server/http
import server/members { Members }
import server/sheets as spreadsheets
import ../share/money { Bill, bills, pounds }
import ./state { State, database }

pub fn download(_clerk: Staff, request: Request, month: YearMonth) -> http.Response {
  accounts = database.members()
  database.read(request, db => {
    statement = error.found(db.statements.get(month.first_day()))
    var writer = csv.Writer.for_people(',', [:general, :words, :words])
    writer.write_row(headings)
    for bill in bills(month, statement.charges)
        .sorted_by(bill => email_of(bill, accounts).lower_ascii()) {
      writer.write_row(cells(db, bill, accounts))
    }

    spreadsheets.download("statement-{month}.csv", writer)
  })
}

const headings: List<Text> = [
  "Month", "Driver", "Email", "Private miles", "Charge", "Adjustments", "Total",
]

fn cells(db: State, bill: Bill, accounts: Members) -> List<Text> {
  [
    "{bill.month}",
    db.name_of(bill.driver_id),
    email_of(bill, accounts),
    "{bill.private_miles()}",
    pounds(bill.charge()),
    pounds(bill.adjustments()),
    pounds(bill.total()),
  ]
}

fn email_of(bill: Bill, accounts: Members) -> Text {
  accounts.get(bill.driver_id)?.name else panic("an account that has been used is kept")
}
