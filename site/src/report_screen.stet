// A month's miles across the pool, by driver and by car.
import fields
import icons { Icon }
import time { YearMonth }
import extra/data_table { Table, column }
import ../../share/sheet_rows { DriverMiles, Row, Totals, add_up, miles_by_driver }
import ../../share/words { month_text }
import ../../src/report { Report }
import ./layout { Shell }
import ./month_menu { MonthMenu }
import ./strip { Legend }

view ReportScreen(month: YearMonth? = none) at "/report" in Shell {
  live shown = await Server.report.show(month)
  live rows = @shown.cars.flat_map(car => car.rows)

  <title>"Report for {month_text(@shown.month)}"</title>
  <header>
    <hgroup>
      <h1>"Report"</h1>
      <p>
        "{@shown.cars.count(car => car.is_closed)} of {@shown.cars.size.with_noun("car", "cars")} closed. An open month's figures can still change."
      </p>
    </hgroup>
    <MonthMenu shown={@shown.month} months={@shown.months} address={it => "/report?month={it}"}/>
    <a class="button primary" href="/downloads/{@shown.month}" rel="external">
      <Icon name={icons.download}/>"Download CSV"
    </a>
  </header>
  <div class="card"><Legend totals={add_up(@rows)}/></div>
  <h2>"Miles by driver"</h2>
  <DriverTable rows={@rows}/>
  <h2>"Miles by car"</h2>
  <CarTable shown={@shown}/>
}

view DriverTable(rows: [Row]) {
  live columns = [
    column("name", "Driver"),
    column("trips", "Trips"),
    column("business", "Business"),
    column("private", "Private"),
    column("total", "Total"),
    column("unaccepted", "Not yet accepted"),
  ]
  live table = data_table.table(miles_by_driver(rows), driver => driver.id, @columns)

  <Table
    table={@table}
    label="Miles by driver"
    empty="Nobody logged a trip in this month."
    class="by-driver"
  >
    view cell(driver, field) {
      if field == "name" { "{driver.name}" } else { "{figure(@table.cell_text(driver, field))}" }
    }
  </Table>
  if @table.page_count > 1 { <data_table.Footer table={@table}/> }
}

data CarRecord { id: Text, name: Text, miles: Int, totals: Totals, is_closed: Bool }

CarRecord is fields.Fields

view CarTable(shown: Report) {
  live columns = [
    column("name", "Car"),
    column("totals.business", "Business"),
    column("totals.private", "Private"),
    column("totals.written_off", "Written off"),
    column("totals.unclaimed", "Unclaimed"),
    column("totals.overlapping", "Logged twice"),
    column("miles", "Driven"),
    column("is_closed", "Month"),
  ]
  live records = shown.cars.map(car => CarRecord {
    id: car.car_id,
    name: car.car,
    miles: car.miles,
    totals: add_up(car.rows),
    is_closed: car.is_closed,
  })

  live table = data_table.table(@records, car => car.id, @columns)

  <Table
    table={@table}
    label="Miles by car"
    empty="No car was in the pool in this month."
    class="by-car"
  >
    view cell(car, field) {
      match field {
        "name" => <a href="/cars/{car.id}/{shown.month}">{car.name}</a>
        "is_closed" => if car.is_closed {
          <span class="badge success">"Closed"</span>
        } else {
          <span class="badge">"Open"</span>
        }
        else => "{figure(@table.cell_text(car, field))}"
      }
    }
  </Table>
  if @table.page_count > 1 { <data_table.Footer table={@table}/> }
}

// Adds thousands separators to what a table has in a numeric cell.
fn figure(cell_text: Str) -> Text { cell_text.to_int()?.with_commas() else Text(cell_text) }
