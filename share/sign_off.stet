// All that closing a month rests on. The page sends this back with the closing, which is refused if
// any of it has changed.
import ./miles { Reading }
import ./sheet_rows { Row }
import ./trip { TripLine, TripVersion }

// `trips` includes the returned ones. A write-off is never edited, so its id is enough.
pub data SignOff {
  readings: (Int, Int),
  end_reading: Reading?,
  trips: List<TripVersion>,
  write_off_ids: List<Text>,
}

pub fn SignOff.new(
  readings: (Int, Int),
  end_reading: Reading?,
  rows: [Row],
  returned: [TripLine],
) -> SignOff {
  var trips = returned.map(line => line.version), write_off_ids = List<Text>()
  for row in rows {
    if row.content is :trip(line) { trips.push(line.version) }
    if row.content is :write_off(_) { write_off_ids.push(row.id) }
  }

  SignOff { readings, end_reading, trips, write_off_ids }
}
