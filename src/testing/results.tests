// Reads back what a scene has come to, in forms that are easy to compare.
import csv
import time { YearMonth }
import server/scenarios { TestClient }
import ../../share/sheet_rows { Sides }
import ../sheets
import ../statements { BillLine }
import ./dates { february }

// Describes each of a sheet's rows in a few words.
pub fn outline(reader: TestClient, car: Str, month: YearMonth = february) -> List<Text> {
  reader.send(Server.sheets.show(car, month)).rows.map(row => {
    what: Text = match row.content {
      :trip(line) => line.driver
      :write_off(_) => "written off"
      :gap(around) => "gap {names(around)}"
      :overlap(around) => "overlap {names(around)}"
    }

    "{row.span.start}-{row.span.end} {what}"
  })
}

fn names(around: Sides) -> Text {
  "{around.before?.driver else "-"}/{around.after?.driver else "-"}"
}

// Gives each line's driver, private miles, charge, adjustments and total, in pence.
pub fn figures(clerk: TestClient, month: YearMonth) -> List<Text> {
  clerk.send(Server.statements.show(month)).lines.map(line => {
    BillLine { bill, driver, .. } = line
    "{driver} {bill.private_miles()} {bill.charge()} {bill.adjustments()} {bill.total()}"
  })
}

// Returns the mileage report's cells, starting with the headings.
pub fn report_file(clerk: TestClient, month: YearMonth) -> List<List<Text>> {
  downloaded(clerk, "/downloads/{month}")
}

// Returns a statement's lines after the headings, with their cells joined by commas.
pub fn payroll_file(clerk: TestClient, month: YearMonth) -> List<Text> {
  rows = downloaded(clerk, "/downloads/statements/{month}")
  expect rows[0] == ["Month", "Driver", "Email", "Private miles", "Charge", "Adjustments", "Total"]
  rows[1..].map(cells => cells.join(", "))
}

fn downloaded(clerk: TestClient, address: Str) -> List<List<Text>> {
  csv.rows(clerk.get(address).body, ',') catch e { panic("the file isn't CSV: {e}") }
}
