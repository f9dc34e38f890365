// Where scenes start. Each has a clerk, the drivers Ann and Bo, and a Golf whose log starts at
// 1,000.
import time { YearMonth }
import server/scenarios { TestClient }
import ../../share/trip { TripVersion }
import ../cars { CarDetails }
import ../months
import ./accounts { invited, joined, signed_in }
import ./actions { accepted, closing_call, logged, set_rate }
import ./dates { december, november, october }
import ./samples { garage, golf, leeds, polo }

pub data Office { clerk: TestClient, ann: TestClient, bo: TestClient, car: Text }

// The clerk is the admin, and the log starts in February, which has just ended.
pub fn open_office() -> Office {
  clerk = signed_in("admin")
  car = clerk.send(Server.cars.add(golf()))
  Office { clerk, ann: joined("Ann"), bo: joined("Bo"), car }
}

// The clerk is Cat, and the log starts in October, at 15p a private mile.
pub fn october_office() -> Office {
  (ann, bo, (clerk, _)) = (joined("Ann"), joined("Bo"), invited("Cat", :clerk))
  car = clerk.send(Server.cars.add(CarDetails { ..golf(), first_month: october }))
  set_rate(clerk, car, october, 15)
  Office { clerk, ann, bo, car }
}

// October's office, and the one trip that Ann has waiting there.
pub fn day_out() -> (Office, TripVersion) {
  office = october_office()
  trip = logged(office.ann, office.car, leeds(1000, 1120))
  (office, trip)
}

// October's office with miles to charge for. The other clerk is Dee, and the other car is a Polo
// whose log starts as the Golf's does. The last four are ids on the Golf's October sheet.
pub data Autumn {
  clerk: TestClient,
  ann: TestClient,
  bo: TestClient,
  car: Text,
  other_clerk: TestClient,
  other_car: Text,
  anns_business: Text,
  bos_private: Text,
  write_off: Text,
  anns_private: Text,
}

// All the miles are accepted, and no month is closed.
pub fn open_autumn(polo_rate: Int? = 12) -> Autumn {
  Office { clerk, ann, bo, car } = october_office()
  (other_clerk, _) = invited("Dee", :clerk)
  other_car = clerk.send(Server.cars.add(CarDetails { ..polo(), first_month: october }))
  set_rate(clerk, car, november, 20)
  if polo_rate is some(rate) { set_rate(clerk, other_car, october, rate) }
  anns_business = accepted(clerk, ann, car, october, 1000, 1100, :business)
  bos_private = accepted(clerk, bo, car, october, 1100, 1133, :private)
  anns_private = accepted(clerk, ann, car, october, 1173, 1200, :private)
  write_off = clerk.send(Server.months.write_off(car, october, garage(1133, 1173)))
  _ = accepted(clerk, bo, other_car, october, 1000, 1050, :private)
  _ = accepted(clerk, ann, car, november, 1200, 1210, :private)
  Autumn {
    clerk,
    ann,
    bo,
    car,
    other_clerk,
    other_car,
    anns_business,
    bos_private,
    write_off,
    anns_private,
  }
}

pub fn closed_autumn(polo_rate: Int? = 12) -> Autumn {
  pool = open_autumn(polo_rate: polo_rate)
  for car in [pool.car, pool.other_car] { pool.close(car) }
  pool
}

pub fn Autumn.close(self, car: Str, months: [YearMonth] = [october, november, december]) {
  for month in months { @clerk.send(closing_call(@clerk, car, month)) }
}
