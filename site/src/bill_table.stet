// Lines of statements, each with its breakdown.
import fields
import extra/data_table { Table, column }
import ../../share/money { pounds }
import ../../share/words { miles_text, month_text }
import ../../src/statements { BillLine }

// The table sorts by these fields.
data BillRecord {
  month: Text,
  driver: Text,
  private_miles: Int,
  charge: Int,
  adjustments: Int,
  total: Int,
  line: BillLine,
}

BillRecord is fields.Fields

fn record_of(line: BillLine) -> BillRecord {
  BillRecord {
    month: "{line.bill.month}",
    driver: line.driver,
    private_miles: line.bill.private_miles(),
    charge: line.bill.charge(),
    adjustments: line.bill.adjustments(),
    total: line.bill.total(),
    line,
  }
}

view Money(pence: Int) {
  <span class="amount">
    if pence < 0 { "-£{pounds(-pence)}" } else { "£{pounds(pence)}" }
  </span>
}

// `without` is a column that would be the same on every row. The rows start in the order of the
// column `sort_by`, or if there's none, as they're given.
pub view BillTable(lines: [BillLine], label: Str, empty: Str, without: Str, sort_by: Str = "") {
  live columns = [
    column("month", "Month"),
    column("driver", "Driver"),
    column("breakdown", "Breakdown", sortable: false, cell_class: "wrap", has_data: false),
    column("private_miles", "Private miles"),
    column("charge", "Charge"),
    column("adjustments", "Adjustments"),
    column("total", "Total"),
  ].filter(it => it.field != without)
  live table = data_table.table(
    lines.map(record_of),
    record => "{record.month} {record.line.bill.driver_id}",
    @columns,
    default_sort: sort_by,
  )

  <Table table={@table} label={label} empty={empty} class="bills">
    view cell(record, field) {
      match field {
        "month" => "{month_text(record.line.bill.month)}"
        "breakdown" => <Breakdown line={record.line}/>
        "private_miles" => "{record.private_miles.with_commas()}"
        "charge" => <Money pence={record.charge}/>
        "adjustments" => <Money pence={record.adjustments}/>
        "total" => {
          if record.total < 0 { <span class="badge success">"Refund"</span> " " }
          <strong><Money pence={record.total}/></strong>
        }
        else => "{record.driver}"
      }
    }
  </Table>
  if @table.page_count > 1 { <data_table.Footer table={@table}/> }
}

view Breakdown(line: BillLine) {
  <ul class="breakdown">
    for i, charge in line.bill.charges key i {
      car = line.cars.get(i) else panic("a line names each of its cars")
      miles = if charge.miles < 0 {
        "-{miles_text(-charge.miles)}"
      } else {
        miles_text(charge.miles)
      }
      <li>
        "{car}, {month_text(charge.month)}: "
        <span class="amount">{miles}</span>
        " at {charge.rate}p = "
        <Money pence={charge.pence()}/>
        if charge.month != line.bill.month { " " <span class="badge">"Adjustment"</span> }
      </li>
    }
  </ul>
}
