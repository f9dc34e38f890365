// What the tables of trips share.
import fields
import locale
import time { Date }
import extra/data_table { Column, column }
import ../../share/miles { Span }
import ../../share/trip { TripLine }
import ../../share/words { month_text, span_text }
import ./trip_actions { TripActions }

// A table sorts, searches and filters by these fields.
pub data TripRecord {
  date: Date,
  month: Text,
  driver: Text,
  car: Text,
  start: Int,
  end: Int,
  miles: Int,
  usage: Text,
  note: Text,
  status: Text,
  line: TripLine,
}

pub TripRecord is fields.Fields

pub fn record_of(line: TripLine) -> TripRecord {
  details = line.version.details
  TripRecord {
    date: details.date,
    month: month_text(details.date.year_month()),
    driver: line.driver,
    car: line.car,
    start: details.start,
    end: details.end,
    miles: line.span.miles(),
    usage: details.usage.label,
    note: details.note,
    status: line.version.status.label,
    line,
  }
}

pub fn trip_columns() -> List<Column> {
  [
    column("date", "Date"),
    column("car", "Car", filter: true, cell_class: "name"),
    column("start", "Readings", cell_class: "words", also_shows: ["end"]),
    column("miles", "Miles"),
    column("usage", "Use", filter: true, cell_class: "words"),
    column("note", "Note", cell_class: "wrap"),
  ]
}

// Draws the cells that are alike in every table of trips.
pub view TripCell(table: data_table.table<TripRecord>, record: TripRecord, field: Str) {
  match field {
    "date" => "{locale.date(record.date)}"
    "miles" => "{record.miles.with_commas()}"
    "start" => <Readings span={record.line.span}/>
    "actions" => <div class="row-actions"><TripActions line={record.line}/></div>
    else => "{table.cell_text(record, field)}"
  }
}

pub view Readings(span: Span) { <span class="readings">{span_text(span)}</span> }
