// What the people in a scene do, by calling the server as the page would. A helper that returns an
// `ExportCall` leaves it to the test to send.
import calls { Edit, ExportCall, Seen }
import time { Date, YearMonth }
import server/scenarios { TestClient }
import ../../share/miles { Reading }
import ../../share/money { Rate }
import ../../share/sign_off { SignOff }
import ../../share/trip { Split, TripDetails, TripVersion, Usage }
import ../amendments
import ../cars { CarDetails }
import ../closing
import ../fleet
import ../months { EndReading }
import ../rates { RateChange }
import ../review
import ../sheets
import ../statements
import ../trips
import ./dates { feb, february }
import ./results { figures }
import ./samples { drive }

// ## Trips

// Logs a trip, and returns it as it was saved.
pub fn logged(driver: TestClient, car: Str, details: TripDetails) -> TripVersion {
  current(driver, driver.send(Server.trips.log(car, details)))
}

// Each is a mile long, and they leave a gap from 1,000 to 2,000.
pub fn log_many(driver: TestClient, car: Str, count: Int, on: Date = feb(10)) {
  for i in 0..count {
    _ = driver.send(Server.trips.log(car, drive(2000 + i, 2001 + i, on: on)))
  }
}

// Returns one of a driver's trips as it is now.
pub fn current(driver: TestClient, id: Str) -> TripVersion {
  lines = driver.send(Server.trips.mine())
  copy (lines.first_where(line => line.version.id == id) else panic("it isn't theirs")).version
}

// Logs a trip and accepts it. Returns its id.
pub fn accepted(
  clerk: TestClient,
  driver: TestClient,
  car: Str,
  month: YearMonth,
  start: Int,
  end: Int,
  usage: Usage,
) -> Text {
  trip = logged(driver, car, drive(start, end, usage, on: month.first_day()))
  clerk.send(Server.review.accept(Seen.of(trip)))
  trip.id
}

// Has an accepted trip returned, corrected and accepted again.
pub fn redo(clerk: TestClient, driver: TestClient, id: Str, details: TripDetails) {
  was = current(driver, id)
  clerk.send(Server.review.return_trip(Seen.of(was), "Please check"))
  _ = driver.send(Server.trips.correct(id, Edit.of(was.details, details)))
  clerk.send(Server.review.accept(Seen.of(current(driver, id))))
}

pub fn splitting(
  trip: TripVersion,
  at: Int,
  first: Usage = :business,
  second: Usage = :private,
) -> ExportCall<Text> {
  Server.trips.split(Seen.of(trip), Split { at, first, second })
}

// ## Cars and months

// Gives a car a last month, or with none, puts it back in the pool.
pub fn end_log(clerk: TestClient, car: Str, month: YearMonth?) {
  shown = clerk.send(Server.fleet.overview()).first_where(it => it.id == car) else panic("no car")
  ended = CarDetails { ..shown.details, last_month: month }
  _ = clerk.send(Server.cars.update(car, Edit.of(shown.details, ended)))
}

pub fn read_odometer(clerk: TestClient, car: Str, month: YearMonth, reading: Reading?) {
  was = EndReading { reading: clerk.send(Server.sheets.show(car, month)).end_reading }
  _ = clerk.send(Server.months.set_end_reading(car, month, Edit.of(was, EndReading { reading })))
}

// Returns the call that would close a month as it stands now.
pub fn closing_call(clerk: TestClient, car: Str, month: YearMonth = february) -> ExportCall<()> {
  shown = clerk.send(Server.sheets.show(car, month))
  seen = SignOff((shown.first, shown.last), shown.end_reading, shown.rows, shown.returned)
  Server.closing.close(car, month, Seen.of(seen))
}

// ## Amendments and statements

pub fn switching(id: Str, to: Usage) -> ExportCall<Text> {
  Server.amendments.switch(id, to, "I marked it wrongly")
}

// Asks for an amendment and approves it. Returns its id.
pub fn approved(clerk: TestClient, driver: TestClient, asking: ExportCall<Text>) -> Text {
  id = driver.send(asking)
  clerk.send(Server.review.approve(id))
  id
}

pub fn set_rate(clerk: TestClient, car: Str, from: YearMonth, rate: Rate) {
  clerk.send(Server.rates.set(car, RateChange { from, rate }))
}

// Returns the call that would issue a month as it stands now.
pub fn issuing(clerk: TestClient, month: YearMonth) -> ExportCall<()> {
  stage = clerk.send(Server.statements.show(month)).stage
  Server.statements.issue(month, Seen.of(if stage is :preview(it) { it.fingerprint } else { "" }))
}

// Issues a month, and returns its figures.
pub fn issued(clerk: TestClient, month: YearMonth) -> List<Text> {
  clerk.send(issuing(clerk, month))
  figures(clerk, month)
}

// ## Comparing with a model

// Returns the call's result. It has to succeed if it's allowed, and otherwise to be refused
// politely.
pub fn attempt<T: Owned>(user: TestClient, call: ExportCall<T>, is_allowed: Bool) -> T? {
  answer = user.send(call) catch refusal {
    expect not is_allowed and refusal.kind is :invalid | :forbidden
    return none
  }

  expect is_allowed
  some(answer)
}
