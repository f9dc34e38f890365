// What the scenes share: a clerk, two drivers and a Golf whose log starts in February, at 1,000.
import server/scenarios { TestClient }
import ./cars
import ./testing/accounts { joined, signed_in }
import ./testing/samples { golf }

pub data Office { clerk: TestClient, ann: TestClient, bo: TestClient, car: Text }

pub fn open_office() -> Office {
  clerk = signed_in("admin")
  car = clerk.send(Server.cars.add(golf()))
  Office { clerk, ann: joined("Ann"), bo: joined("Bo"), car }
}
