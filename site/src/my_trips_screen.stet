// A driver's own trips, in every car.
import extra/data_table { DataTable, actions_column, column }
import ../../share/trip { TripLine, Usage }
import ../../src/amendments
import ../../src/trips
import ./amendment_table { AmendmentTable }
import ./layout { Shell }
import ./parts { Stat, StatusMark }
import ./trip_table { TripCell, record_of, trip_columns }

view MyTripsScreen() at "/trips" in Shell {
  live lines = await Server.trips.mine()
  live amendments = await Server.amendments.mine()
  live columns = trip_columns() + [
    column("month", "Month", sortable: false, filter: true, hidden: true, cell_class: "words"),
    column("status", "Status", filter: true),
    actions_column("Actions", width: 170),
  ]
  live table = data_table.table(@lines.map(record_of), record => record.line.version.id, @columns)
  live counted = @table.matching_rows()
    .map(record => record.line)
    .filter(line => line.version.status is not :returned)

  <title>"My trips"</title>
  <header>
    <hgroup>
      <h1>"My trips"</h1>
      <p>"The totals follow the filters, and leave out returned trips."</p>
    </hgroup>
  </header>
  <dl class="stats">
    <Stat label="Business miles" count={miles_for(@counted, :business)}/>
    <Stat label="Private miles" count={miles_for(@counted, :private)}/>
    <Stat label="Trips waiting" count={@counted.count(line => line.version.status is :waiting)}/>
  </dl>
  <DataTable
    table={@table}
    label="My trips"
    class="trips listing in-pane"
    empty="You haven't logged a trip yet. Start from a car."
  >
    view cell(record, field) {
      match field {
        "car" => <a href="/trips/{record.line.version.id}">{record.car}</a>
        "usage" => <UseMark line={record.line}/>
        "status" => <StatusMark line={record.line}/>
        else => <TripCell table={@table} record={record} field={field}/>
      }
    }
  </DataTable>
  <AmendmentTable title="My requests to amend closed months" lines={@amendments} without="driver"/>
}

view UseMark(line: TripLine) {
  live logged = line.version.details.usage

  if line.switched_to is some(usage) {
    <div>
      <div class="muted">"Logged as {@logged.name}"</div>
      <div>"Now counts as {usage.name}"</div>
    </div>
  } else {
    {@logged.label}
  }
}

fn miles_for(lines: [TripLine], usage: Usage) -> Int {
  lines.filter(line => line.version.details.usage == usage).sum(line => line.span.miles())
}
