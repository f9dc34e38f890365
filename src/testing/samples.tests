// Sample values. None of these needs a server.
import time { Date }
import ../../share/miles { Span }
import ../../share/trip { TripDetails, Usage }
import ../amendments { TakeoverDetails }
import ../car { Car }
import ../cars { CarDetails }
import ../entry { Entry, Trip }
import ../months { WriteOffDetails }
import ../state { State }
import ./dates { feb, february, october }

pub fn span(start: Int, end: Int) -> Span { Span { start, end } }

pub fn golf() -> CarDetails {
  CarDetails { name: "Golf", plate: "AB12 CDE", first_month: february, first_reading: 1000 }
}

pub fn polo() -> CarDetails { CarDetails { ..golf(), name: "Polo", plate: "XY34 ZZZ" } }

pub fn drive(
  start: Int,
  end: Int,
  usage: Usage = :business,
  on: Date = feb(10),
  note: Str = "",
) -> TripDetails {
  TripDetails { date: on, start, end, usage, note }
}

pub fn leeds(start: Int, end: Int, usage: Usage = :business) -> TripDetails {
  drive(start, end, usage, on: october.first_day().with_day(5), note: "Leeds")
}

// A write-off.
pub fn garage(start: Int, end: Int) -> WriteOffDetails {
  WriteOffDetails { start, end, reason: "Garage" }
}

// A takeover.
pub fn forgot(start: Int, end: Int, usage: Usage = :private) -> TakeoverDetails {
  TakeoverDetails { start, end, usage, reason: "I forgot" }
}

// A saved state in which Ann has this many trips waiting, with a gap after each.
pub fn backlog(trip_count: Int) -> State {
  var db = State {}
  db.cars.insert("golf", Car { name: "Golf", plate: "G1", first_month: february, first_reading: 0 })
  for i in 0..trip_count {
    db.entries.insert("{i}", Entry {
      car_id: "golf",
      date: feb(10),
      span: span(i * 30, i * 30 + 25),
      kind: :trip(Trip { driver_id: "ann", usage: :business, is_claim: false }),
    })
  }

  db
}
