// What the scenes share: a clerk, two drivers and a Golf whose log starts in February, at 1,000.
import server/scenarios { TestClient }
import ../share/trip { TripDetails, TripVersion, Usage }
import ./account { joined, signed_in }
import ./trips
import ./testing/samples { golf }
import ./cars

pub data Office { clerk: TestClient, ann: TestClient, bo: TestClient, car: Text }

pub fn open_office() -> Office {
  clerk = signed_in("admin")
  car = clerk.send(Server.cars.add(golf()))
  Office { clerk, ann: joined("Ann"), bo: joined("Bo"), car }
}

// Logs a trip, and returns it as it was saved.
pub fn logged(driver: TestClient, car: Str, details: TripDetails) -> TripVersion {
  current(driver, driver.send(Server.trips.log(car, details)))
}

pub fn current(driver: TestClient, id: Str) -> TripVersion {
  lines = driver.send(Server.trips.mine())
  copy (lines.first_where(line => line.version.id == id) else panic("it isn't theirs")).version
}
