// What the scenes about charges share: two clerks, two drivers, and a Golf and a Polo whose logs
// start in October, at 1,000.
import calls
import time { YearMonth }
import server/scenarios { TestClient }
import ./cars { CarDetails }
import ./months
import ./testing/accounts { invited, joined }
import ./testing/actions { accepted, closing_call, set_rate }
import ./testing/dates { december, november, october }
import ./testing/samples { garage }

// The last four are ids on the Golf's October sheet.
pub data Autumn {
  ann: TestClient,
  bo: TestClient,
  cat: TestClient,
  dee: TestClient,
  golf: Text,
  polo: Text,
  anns_business: Text,
  bos_private: Text,
  write_off: Text,
  anns_private: Text,
}

// All the miles are accepted, and no month is closed.
pub fn open_autumn(polo_rate: Int? = 12) -> Autumn {
  (ann, bo) = (joined("Ann"), joined("Bo"))
  ((cat, _), (dee, _)) = (invited("Cat", :clerk), invited("Dee", :clerk))
  golf = cat.send(Server.cars.add(CarDetails { ..samples.golf(), first_month: october }))
  polo = cat.send(Server.cars.add(CarDetails { ..samples.polo(), first_month: october }))
  set_rate(cat, golf, october, 15)
  set_rate(cat, golf, november, 20)
  if polo_rate is some(rate) { set_rate(cat, polo, october, rate) }
  anns_business = accepted(cat, ann, golf, october, 1000, 1100, :business)
  bos_private = accepted(cat, bo, golf, october, 1100, 1133, :private)
  anns_private = accepted(cat, ann, golf, october, 1173, 1200, :private)
  write_off = cat.send(Server.months.write_off(golf, october, garage(1133, 1173)))
  _ = accepted(cat, bo, polo, october, 1000, 1050, :private)
  _ = accepted(cat, ann, golf, november, 1200, 1210, :private)
  Autumn { ann, bo, cat, dee, golf, polo, anns_business, bos_private, write_off, anns_private }
}

pub fn closed_autumn(polo_rate: Int? = 12) -> Autumn {
  pool = open_autumn(polo_rate: polo_rate)
  for car in [pool.golf, pool.polo] { pool.close(car) }
  pool
}

pub fn Autumn.close(self, car: Str, months: [YearMonth] = [october, november, december]) {
  for month in months { @cat.send(closing_call(@cat, car, month)) }
}

// A smaller pool, which has just the Golf, at 15p, and no trips.
pub data OneCar { ann: TestClient, bo: TestClient, cat: TestClient, golf: Text }

pub fn one_car() -> OneCar {
  (ann, bo, (cat, _)) = (joined("Ann"), joined("Bo"), invited("Cat", :clerk))
  golf = cat.send(Server.cars.add(CarDetails { ..samples.golf(), first_month: october }))
  set_rate(cat, golf, october, 15)
  OneCar { ann, bo, cat, golf }
}
