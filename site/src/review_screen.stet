// The clerk's screen, with every trip and amendment that's waiting and every month that's due to
// close.
import calls { Seen }
import icons { Icon }
import extra/data_table { DataTable, actions_column, column }
import widgets/toasts
import ../../share/words { month_text }
import ../../src/desk { DueMonth, WaitingTrip }
import ../../src/review
import ./amendment_table { AmendmentTable }
import ./layout { Shell }
import ./trip_table { Readings, TripCell, record_of, trip_columns }

view ReviewScreen() at "/review" in Shell {
  live desk = await Server.desk.to_do()

  <title>"Review"</title>
  <header>
    <hgroup>
      <h1>"Review"</h1>
      <p>
        "{@desk.trips.size.with_noun("trip", "trips")} and "
        "{@desk.requests.size.with_noun("request", "requests")} waiting, and "
        "{@desk.months.size.with_noun("month", "months")} to close."
      </p>
    </hgroup>
  </header>
  <WaitingTable waiting={@desk.trips}/>
  <AmendmentTable title="Requests to amend closed months" lines={@desk.requests} without="outcome"/>
  <h2>"Months to close"</h2>
  if @desk.months.is_empty() {
    <p class="empty">"Every month that's over has been closed."</p>
  } else {
    <div class="card slim">
      <ul class="list">
        for due in @desk.months key "{due.car_id} {due.readiness.month}" { <DueItem due={due}/> }
      </ul>
    </div>
  }
}

view WaitingTable(waiting: [WaitingTrip]) {
  live by_id = Map.of(waiting, trip => (trip.line.version.id, trip))
  live columns = [column("driver", "Driver", filter: true, cell_class: "name")]
    + trip_columns()
    + [actions_column("Decision", width: 140)]
  live table = data_table.table(
    waiting.map(trip => record_of(trip.line)),
    record => record.line.version.id,
    @columns,
    selectable: true,
  )

  action accept_selected() {
    skip if running

    seen = @table.rows_when_selected().map(record => record.line.version)
    @table.clear_selection()

    // allow(unchecked-edit): These are the trips as they were when each was ticked.
    await Server.review.accept_all(Seen.of(seen))
    toasts.show("{seen.size.with_noun("trip", "trips")} accepted.", kind: :success)
  }

  <DataTable
    table={@table}
    label="Waiting trips"
    class="trips listing in-pane"
    empty="No trips are waiting."
  >
    view buttons() {
      <button class="primary" disabled={@table.selected.is_empty()} on.click={accept_selected()}>
        <Icon name={icons.check_check}/>"Accept selected"
      </button>
    }
    view cell(record, field) {
      trip = @by_id.get(record.line.version.id) else return
      match field {
        "car" => <a href="/cars/{record.line.car_id}/{trip.month}">{record.car}</a>
        "start" => {
          if trip.overlaps { <span class="badge danger">"Overlaps"</span> }
          " " <Readings span={record.line.span}/>
        }
        else => <TripCell table={@table} record={record} field={field}/>
      }
    }
  </DataTable>
}

view DueItem(due: DueMonth) {
  live month = due.readiness.month

  <li>
    <div>
      <strong>"{due.car}, {month_text(@month)}"</strong>
      <small>
        if due.readiness.is_ready() {
          <span class="success">"Ready to close"</span>
        } else {
          {due.readiness.obstacles().join(" · ")}
        }
      </small>
    </div>
    <a class="button small" href="/cars/{due.car_id}/{@month}">"See the sheet"</a>
  </li>
}
