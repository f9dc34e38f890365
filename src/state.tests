import ./entry { Trip }
import ./testing/dates { feb }
import ./testing/samples { span }

type Small = Int where 0 <= it <= 6
type Make = audi | golf | polo

test "the chain has each of a car's trips once, and finds the nearest to a reading" (
  trips: List<(Make, Small, Bool)>,
  reading: Small,
  open_reading: Small,
) {
  var db = State {}, starts = List<Int>()
  db.cars.insert("golf", Car {
    name: "Golf",
    plate: "G1",
    first_month: feb(1).year_month(),
    first_reading: open_reading,
  })

  for i, (make, start, is_returned) in trips {
    if make is :golf and not is_returned { starts.push(start) }
    db.entries.insert("{i}", Entry {
      car_id: make.name,
      date: feb(10),
      span: span(start, start + 1),
      kind: :trip(Trip { driver_id: "ann", usage: :business, is_claim: false }),
      status: if is_returned { :returned } else { :waiting },
    })
  }

  expect db.chain("golf", 0).map(((_, entry)) => Int(entry.span.start)) == starts.sorted()
  expect db.entry_before("golf", reading)?.span.start == starts.filter(it => it < reading).max()
  expect db.entry_after("golf", reading)?.span.start == starts.filter(it => it >= reading).min()
}
