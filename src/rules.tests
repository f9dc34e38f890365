// These tests break each rule on purpose. The mutations never do, so nothing else would notice if a
// rule were weakened or removed.
import time { YearMonth }
import server/private_rows { Private }
import server/saved_state
import ../share/amendment_line { Outcome }
import ../share/money { Charge }
import ../share/trip { Status }
import ./amendment { Amendment }
import ./car { Car, Closing }
import ./entry { Entry, Trip }
import ./roles { Role }
import ./rules/trip_rules
import ./rules/waiting_rules
import ./state { State }
import ./statement { Cover, Statement }
import ./testing/dates { april, feb, february, january, march }
import ./testing/samples { backlog, span }

const summer = YearMonth { year: 2027, month: 7 }.first_day().start_of_day()

fn golf() -> Car {
  Car { name: "Golf", plate: "G1", first_month: february, first_reading: 0 }
}

fn closing(month: YearMonth, first: Int, last: Int) -> Closing {
  Closing { month, first, last, clerk_id: "clerk", at: Moment.epoch() }
}

fn closed(first: Int, last: Int, month: YearMonth = february) -> Car {
  Car { ..golf(), closings: [closing(month, first, last)] }
}

// The van, after it has also closed some months in which it didn't move.
fn idle_van(months: [YearMonth]) -> Car {
  Car { ..golf(), closings: closed(0, 10).closings + months.map(month => closing(month, 10, 10)) }
}

// Only an earlier build could have saved this.
fn left_unread() -> Car { Car { ..closed(0, 0), last_month: february } }

// February's trips are those that start in the first ten miles.
fn trip_by(
  driver_id: Str,
  start: Int,
  end: Int,
  status: Status = :waiting,
  is_claim: Bool = false,
) -> Entry {
  trip = Trip { driver_id, usage: :business, is_claim }
  date = if start < 10 { feb(10) } else { march.first_day() }
  clerk_id: Text? = if status is :waiting { none } else { "clerk" }
  Entry { car_id: "golf", date, span: span(start, end), kind: :trip(trip), status, clerk_id }
}

fn write_off(start: Int, end: Int) -> Entry {
  Entry { ..trip_by("clerk", start, end, :accepted), kind: :write_off("Garage") }
}

// A takeover of some of the van's write-off.
fn takeover(driver_id: Str, start: Int, end: Int) -> Amendment {
  Amendment {
    kind: :takeover,
    subject_id: "closed",
    car_id: "van",
    span: span(start, end),
    driver_id,
    usage: :private,
  }
}

// A switch to make Cy's approved takeover business.
fn switch() -> Amendment {
  Amendment { ..takeover("cy", 4, 6), kind: :switch, subject_id: "approved", usage: :business }
}

fn answered(amendment: Amendment, outcome: Outcome = :approved) -> Amendment {
  Amendment { ..amendment, outcome, clerk_id: "clerk" }
}

// Returns the rule that an edit breaks, if any. The user "clerk" is one, and the others are
// drivers.
fn broken_rule(user_id: Str, make_edit: fn(edit State), now: Moment = summer) -> Text? {
  var before = State {}
  before.names.insert("bo", "Bo")
  before.cars.insert("golf", golf())
  before.cars.insert("van", closed(0, 10))
  before.cars.insert("unread", closed(0, 0))
  before.cars.insert("left unread", left_unread())
  before.entries.insert("closed", Entry { ..write_off(0, 10), car_id: "van" })
  before.entries.insert("accepted", trip_by("ann", 0, 10, :accepted))
  before.entries.insert("waiting", trip_by("ann", 20, 30))
  before.entries.insert("clerk's", trip_by("clerk", 50, 60, :accepted))
  before.entries.insert("claim", trip_by("bo", 70, 80, is_claim: true))
  before.entries.insert("returned", trip_by("ann", 80, 90, :returned))
  before.end_readings.insert(("golf", april.last_day()), 90)
  before.end_readings.insert(("van", february.last_day()), 10)
  before.notes.insert(("ann", "waiting"), Private("ann", Text("Leeds")))
  before.amendments.insert("asked", takeover("cy", 0, 2))
  before.amendments.insert("approved", answered(takeover("cy", 4, 6)))
  rule_broken_from(before, user_id, make_edit, now)
}

fn rule_broken_from(before: State, user_id: Str, make_edit: fn(edit State), now: Moment) -> Text? {
  role: Role = if user_id == "clerk" { :clerk } else { :driver }
  var after = copy before, tx = saved_state.fake_tx(user_id, now, role.rank())
  make_edit(edit after)
  saved_state.run_rules(before, after, edit tx)
  tx.broken_rule.map(rule => "{rule.text()}")
}

// ## Names and plates

test "only a clerk changes a name" {
  (rule, whose) = ("only a clerk changes a name", each("ann", "bo", "clerk"))
  expect broken_rule("clerk", db => db.names.put(whose, "Lee")) is none
  expect broken_rule("bo", db => db.names.put(whose, "Lee")) == rule
  expect broken_rule("bo", db => db.names.remove("bo")) == rule
}

test "nobody is given a colleague's name" {
  expect broken_rule("clerk", db => db.names.put("bo", "BO")) is none
  expect broken_rule("clerk", db => db.names.put("ann", "BO"))
    == "nobody is given a colleague's name"
}

test "no car is given another's plate" {
  expect broken_rule("clerk", db => db.cars.put("polo", Car { ..golf(), plate: "g-1" }))
    == "no car is given another's plate"
}

test "a new name or plate has only characters that can be read" {
  rule = "a new name or plate has only characters that can be read"
  odd = Car { ..golf(), plate: "P\u{2800}" }
  expect broken_rule("clerk", db => db.names.put(each("bo", "cy"), "Lee\u{2800}")) == rule
  expect broken_rule("clerk", db => db.cars.put(each("golf", "polo"), odd)) == rule

  var before = State {}
  before.names.insert("cy", "Lee\u{2800}")
  before.cars.insert("polo", odd)
  broken = rule_broken_from(before, "clerk", db => {
    db.names.put("cy", "Lee\u{2800}")
    db.cars.put("polo", Car { ..odd, name: "Polo" })
  }, summer)

  expect broken is none
}

// ## Trips

test "nobody changes another driver's trip" {
  (rule, other) = ("nobody changes another driver's trip", each("bo", "clerk"))
  expect broken_rule("ann", db => db.entries.put("waiting", trip_by("ann", 20, 35))) is none
  expect broken_rule(other, db => db.entries.put("waiting", trip_by("ann", 20, 35))) == rule
  expect broken_rule(other, db => db.entries.put("waiting", trip_by(other, 20, 30))) == rule
  expect broken_rule(other, db => db.entries.put("new", trip_by("ann", 30, 40))) == rule
  expect broken_rule(other, db => db.entries.remove("waiting")) == rule
  expect broken_rule(other, db => db.notes.put(("ann", "waiting"), Private("ann", Text("York"))))
    == rule
}

test "only its driver is told why a trip was returned" {
  (filed_under, owner) = (each("ann", "bo"), each("ann", "bo"))
  broken = broken_rule(
    "clerk",
    db => db.return_reasons.put((filed_under, "waiting"), Private(owner, Text("Ill"))),
  )
  expect if filed_under == "ann" and owner == "ann" {
    broken is none
  } else {
    broken == "only its driver is told why a trip was returned"
  }
}

test "a claim or a write-off takes only miles that nobody has" {
  rule = "a claim or a write-off takes only miles that nobody has"
  expect broken_rule("clerk", db => db.entries.put("new", write_off(10, 20))) is none
  expect broken_rule("clerk", db => db.entries.put("new", write_off(10, 21))) == rule
  expect broken_rule("bo", db => db.entries.put("new", trip_by("bo", 10, 20, is_claim: true)))
    is none
  expect broken_rule("bo", db => db.entries.put("new", trip_by("bo", 9, 20, is_claim: true)))
    == rule
  expect broken_rule("bo", db => db.entries.put("new", trip_by("bo", 10, 21, is_claim: true)))
    == rule
}

fn claim_by(driver_id: Str, start: Int, end: Int) -> Entry {
  trip_by(driver_id, start, end, is_claim: true)
}

// Returns whether one entry may become these, when Ann has logged a trip over all of their miles.
fn may_become(whole: Entry, parts: [Entry]) -> Bool {
  var before = State {}
  before.entries.insert("Ann's", trip_by("ann", 60, 90))
  before.entries.insert("0", whole)
  var after = copy before
  for i, entry in parts { after.entries.put("{i}", entry) }
  trip_rules.gaps_are_filled_once(before, after)
}

test "the second part of a claim may have just the taken miles that the first gives up" {
  (whole, first, second) = (claim_by("bo", 70, 80), claim_by("bo", 70, 75), claim_by("bo", 75, 80))
  expect may_become(whole, [first, second])

  expect not may_become(whole, [whole, second])
  expect not may_become(whole, [first, second, second])
  expect not may_become(whole, [first, claim_by("bo", 74, 80)])
  expect not may_become(whole, [first, claim_by("bo", 75, 81)])
  expect not may_become(whole, [claim_by("bo", 69, 75), second])
  expect not may_become(whole, [first, claim_by("cy", 75, 80)])
  expect not may_become(whole, [first, write_off(75, 80)])
  expect not may_become(trip_by("bo", 70, 80), [trip_by("bo", 70, 75), second])
  expect not may_become(Entry { ..whole, car_id: "van" }, [
    Entry { ..first, car_id: "van" },
    second,
  ])
  expect not may_become(Entry { ..whole, status: :returned }, [
    Entry { ..first, status: :returned },
    second,
  ])
}

test "a claim stays a claim" {
  rule = "a claim stays a claim"
  expect broken_rule("bo", db => db.entries.put("claim", trip_by("bo", 70, 75, is_claim: true)))
    is none
  expect broken_rule("bo", db => db.entries.put("claim", trip_by("bo", each(55, 70), 80))) == rule
  expect broken_rule("ann", db => db.entries.put("waiting", trip_by("ann", 20, 30, is_claim: true)))
    == rule
}

test "only a clerk accepts, returns or writes off" {
  rule = "only a clerk accepts, returns or writes off"
  decided = trip_by("ann", 20, 30, each(:accepted, :returned))
  expect broken_rule("clerk", db => db.entries.put("waiting", decided)) is none
  expect broken_rule(each("ann", "bo"), db => db.entries.put("waiting", decided)) == rule
  expect broken_rule("ann", db => db.entries.put("accepted", trip_by("ann", 0, 10))) == rule
  expect broken_rule("ann", db => db.entries.put("new", write_off(10, 20))) == rule
}

test "a trip only waits again when it's returned and its driver sends it" {
  rule = "a trip only waits again when it's returned and its driver sends it"
  sent_again = trip_by("ann", 80, 90)
  expect broken_rule("ann", db => db.entries.put("returned", sent_again)) is none
  expect broken_rule(each("bo", "clerk"), db => db.entries.put("returned", sent_again)) == rule
  expect broken_rule("clerk", db => db.entries.put("returned", trip_by("ann", 80, 90, :accepted)))
    == rule
  expect broken_rule("clerk", db => db.entries.put("accepted", trip_by("ann", 0, 10))) == rule
}

test "a decision is saved in the name of whoever made it" {
  rule = "a decision is saved in the name of whoever made it"
  decided = Entry { ..trip_by("ann", 20, 30, each(:accepted, :returned)), clerk_id: "bo" }
  expect broken_rule("clerk", db => db.entries.put("waiting", decided)) == rule
  expect broken_rule("clerk", db => db.entries.put("new", Entry {
    ..write_off(10, 20),
    clerk_id: none,
  })) == rule
}

test "an accepted trip doesn't change" {
  // Only a clerk's own trip could get past the other rules.
  rule = "an accepted trip doesn't change"
  expect broken_rule("clerk", db => db.entries.put("clerk's", trip_by("clerk", 50, 61, :accepted)))
    == rule
  expect broken_rule("clerk", db => db.entries.remove("clerk's")) == rule
  expect broken_rule(
    "clerk",
    db => db.notes.put(("clerk", "clerk's"), Private("clerk", Text("York"))),
  ) == rule
}

test "no mile is accepted twice" {
  expect broken_rule("clerk", db => db.entries.put("new", trip_by("clerk", 10, 25, :accepted)))
    is none
  expect broken_rule("clerk", db => db.entries.put("new", trip_by("clerk", 9, 20, :accepted)))
    == "no mile is accepted twice"
}

// ## The limit on what waits

test "nobody who has 500 trips and amendments waiting gets another of either" {
  // Ann has a trip waiting and Bo a claim. Accepted and returned trips don't count.
  ((driver_id, room), extra) = (each(("ann", 499), ("bo", 499), ("clerk", 500)), each(0, 1))
  broken = broken_rule(driver_id, db => {
    for i in 0..room + extra {
      db.entries.put("{i}", Entry { ..trip_by(driver_id, 30, 40), car_id: "van" })
    }
  })

  expect if extra == 0 {
    broken is none
  } else {
    broken == "nobody who has 500 trips and amendments waiting gets another of either"
  }
}

test "someone at the limit can't swap a waiting trip for a new one in a single change" {
  count = each(499, 500, 600)
  var after = backlog(count)
  after.entries.remove("0")
  after.entries.insert("new", trip_by("ann", 0, 25))
  expect waiting_rules.waiting_trips_are_limited(backlog(count), after) == (count == 499)
}

test "a waiting amendment counts toward the limit" {
  (rule, count) =
    ("nobody who has 500 trips and amendments waiting gets another of either", each(498, 499))
  broken = broken_rule("cy", db => {
    for i in 0..count { db.entries.put("{i}", trip_by("cy", 30, 40)) }
    db.amendments.put("new", takeover("cy", 8, 10))
  })

  expect if count == 498 { broken is none } else { broken == rule }

  var after = backlog(count + 1)
  after.amendments.insert("new", takeover("ann", 8, 10))
  expect waiting_rules.waiting_amendments_are_limited(backlog(count + 1), after) == (count == 498)
}

// ## Closing

test "a month is closed in the name of whoever closed it" {
  rule = "a month is closed in the name of whoever closed it"
  forged = Car { ..golf(), closings: [Closing { ..closing(february, 0, 10), clerk_id: "bo" }] }
  expect broken_rule("clerk", db => db.cars.put("golf", forged)) == rule
}

test "a month closes only when every mile has one owner" {
  rule = "a month closes only when every mile has one owner"
  expect broken_rule("clerk", db => db.cars.put("golf", closed(0, 10))) is none
  expect broken_rule("clerk", db => db.cars.put("golf", closed(0, each(9, 11)))) == rule
  expect broken_rule("clerk", db => db.cars.put("golf", closed(50, 60))) == rule

  with_waiting_trip = broken_rule("clerk", db => {
    db.entries.put("new", write_off(10, 20))
    db.cars.put("golf", closed(0, 30))
  })

  with_overlap = broken_rule("clerk", db => {
    db.entries.put("new", trip_by("clerk", 5, 10))
    db.cars.put("golf", closed(0, 10))
  })

  expect with_waiting_trip == rule and with_overlap == rule
}

test "each month closes once, and in order" {
  rule = "each month closes once, and in order"
  expect broken_rule("clerk", db => db.cars.put("van", idle_van([march]))) is none
  for month in [january, february, april] {
    expect broken_rule("clerk", db => db.cars.put("van", idle_van([month]))) == rule
  }

  retired = Car { ..idle_van([march]), last_month: february }
  expect broken_rule("clerk", db => db.cars.put("van", retired)) == rule
  expect broken_rule("clerk", db => db.cars.put("golf", closed(0, 10, march))) == rule
  expect broken_rule("clerk", db => db.cars.put("golf", Car {
    ..closed(0, 10),
    first_month: january,
  })) == rule

  expect broken_rule("clerk", db => db.cars.put("van", idle_van([february, march]))) is not none
}

test "a month closes only once it's over" {
  midnight = march.first_day().start_of_day()
  expect broken_rule("clerk", db => db.cars.put("golf", closed(0, 10)), now: midnight) is none
  expect broken_rule("clerk", db => db.cars.put("golf", closed(0, 10)), now: midnight - 1ms)
    == "a month closes only once it's over"
}

test "a month closes where its miles end" {
  rule = "a month closes where its miles end"
  expect broken_rule("clerk", db => db.cars.put("golf", closed(0, 0))) == rule

  // February's own trip ends at 10, and one of March's runs from there to 20.
  for (reading, last, is_right) in [
    (5, 10, true), (10, 10, true), (11, 10, false), (10, 20, false), (11, 20, true),
  ] {
    broken = broken_rule("clerk", db => {
      db.entries.put("new", trip_by("clerk", 10, 20, :accepted))
      db.end_readings.put(("golf", february.last_day()), reading)
      db.cars.put("golf", closed(0, last))
    })

    expect if is_right { broken is none } else { broken == rule }
  }
}

test "a month-end reading reaches each trip or write-off of over 1,000 miles that closes" {
  rule = "a month-end reading reaches each trip or write-off of over 1,000 miles that closes"
  is_trip = each(true, false)
  cases: List<(Int, Int?, Bool)> = [
    (1000, none, true), (1001, none, false), (1001, 1000, false), (1001, 1001, true),
  ]
  for (end, reading, is_right) in cases {
    var before = State {}
    before.cars.insert("golf", golf())
    entry = if is_trip { trip_by("ann", 0, end, :accepted) } else { write_off(0, end) }
    before.entries.insert("long", entry)
    if reading is some(it) {
      before.end_readings.insert(("golf", february.last_day()), it)
    }

    broken = rule_broken_from(before, "clerk", db => db.cars.put("golf", closed(0, end)), summer)
    expect if is_right { broken is none } else { broken == rule }
  }
}

test "a closed month never changes" {
  rule = "a closed month never changes"
  expect broken_rule("ann", db => db.entries.put("new", Entry {
    ..trip_by("ann", 10, 20),
    car_id: "van",
  })) is none

  expect broken_rule("ann", db => db.entries.put("new", Entry {
    ..trip_by("ann", 9, 20),
    car_id: "van",
  })) == rule

  expect broken_rule("clerk", db => db.entries.remove("closed")) == rule
  expect broken_rule("clerk", db => db.cars.put("van", each(golf(), closed(0, 9)))) == rule
  expect broken_rule("clerk", db => db.cars.remove("van")) == rule
}

test "a closed month keeps its place in the log, its month-end reading and its days" {
  rule = "a closed month never changes"
  van = closed(0, 10)
  expect broken_rule("clerk", db => db.cars.put("van", Car { ..van, last_month: february })) is none
  for moved in [
    Car { ..van, first_month: january },
    Car { ..van, first_reading: 5 },
    Car { ..van, last_month: january },
  ] {
    expect broken_rule("clerk", db => db.cars.put("van", moved)) == rule
  }

  expect broken_rule("clerk", db => db.end_readings.put(("van", march.last_day()), 20)) is none
  expect broken_rule("clerk", db => db.end_readings.put(("van", february.last_day()), 20)) == rule

  backdated = Entry { ..trip_by("ann", 10, 20), car_id: "van", date: feb(28) }
  expect broken_rule("ann", db => db.entries.put("new", backdated)) == rule
}

// ## Cars and their logs

test "only a clerk changes a car, a month-end reading or a rate" {
  rule = "only a clerk changes a car, a month-end reading or a rate"
  polo = Car { ..golf(), plate: "P1" }
  expect broken_rule("clerk", db => db.cars.put("polo", polo)) is none
  expect broken_rule("ann", db => db.cars.put("polo", polo)) == rule
  expect broken_rule("clerk", db => db.end_readings.put(("golf", april.last_day()), 95)) is none
  expect broken_rule("ann", db => db.end_readings.put(("golf", april.last_day()), 95)) == rule
  expect broken_rule("clerk", db => db.rates.put(("golf", april.first_day()), 9)) is none
  expect broken_rule("ann", db => db.rates.put(("golf", april.first_day()), 9)) == rule
}

test "a car is never deleted" {
  expect broken_rule("clerk", db => db.cars.remove("golf")) == "a car is never deleted"
}

test "no miles are left outside their car's log" {
  rule = "no miles are left outside their car's log"
  expect broken_rule("clerk", db => db.cars.put("golf", Car { ..golf(), last_month: april }))
    is none
  for moved in [
    Car { ..golf(), first_month: march },
    Car { ..golf(), first_reading: 1 },
    Car { ..golf(), last_month: march },
  ] {
    expect broken_rule("clerk", db => db.cars.put("golf", moved)) == rule
  }

  early = Entry { ..trip_by("ann", 30, 40), date: january.last_day() }
  expect broken_rule("ann", db => db.entries.put("new", early)) == rule
  expect broken_rule("clerk", db => db.end_readings.put(("golf", early.date), 5)) == rule
}

test "no log comes to end in a closed month that has no month-end reading" {
  rule = "no log comes to end in a closed month that has no month-end reading"
  ended = Car { ..idle_van([march]), last_month: march }
  expect broken_rule("clerk", db => db.cars.put("van", ended)) == rule
  expect broken_rule("clerk", db => db.cars.put("unread", left_unread())) == rule
  expect broken_rule("clerk", db => {
    db.end_readings.put(("van", march.last_day()), 10)
    db.cars.put("van", ended)
  }) is none

  // A log that already ends that way can't do it again in another month.
  var car = Car { ..left_unread(), name: "Old Golf", plate: "G2" }
  expect broken_rule("clerk", db => db.cars.put("left unread", car)) is none
  car.last_month = march
  car.closings.push(closing(march, 0, 0))
  expect broken_rule("clerk", db => db.cars.put("left unread", car)) == rule
}

// ## Amendments

test "nobody makes or withdraws an amendment for someone else" {
  (rule, other) = ("nobody makes or withdraws an amendment for someone else", each("bo", "clerk"))
  expect broken_rule("cy", db => db.amendments.put("new", takeover("cy", 8, 10))) is none
  expect broken_rule("cy", db => db.amendments.remove("asked")) is none
  expect broken_rule(other, db => db.amendments.put("new", takeover("cy", 8, 10))) == rule
  expect broken_rule(other, db => db.amendments.remove("asked")) == rule
  expect broken_rule("cy", db => db.amendments.remove("approved")) == rule
  expect broken_rule("clerk", db => db.amendments.put("new", answered(takeover("clerk", 8, 10))))
    == rule
  for (filed_under, owner) in [("cy", "cy"), (other, "cy"), ("cy", other)] {
    reason = Private(owner, Text("Ill"))
    expect broken_rule(other, db => db.amendment_reasons.put((filed_under, "asked"), reason))
      == rule
  }
}

test "a clerk decides an amendment once, as it was made, and in their own name" {
  rule = "a clerk decides an amendment once, as it was made, and in their own name"
  fair = answered(takeover("cy", 0, 2), each(:approved, :declined))
  expect broken_rule("clerk", db => db.amendments.put("asked", fair)) is none
  expect broken_rule("cy", db => db.amendments.put("asked", Amendment { ..fair, clerk_id: "cy" }))
    == rule
  expect broken_rule("cy", db => db.amendments.put("asked", takeover("cy", 0, 3))) == rule
  for (id, amendment) in [
    ("asked", Amendment { ..fair, clerk_id: "bo" }),
    ("asked", Amendment { ..fair, usage: :business }),
    ("asked", Amendment { ..fair, driver_id: "bo" }),
    ("approved", answered(takeover("cy", 4, 6), each(:waiting, :declined))),
  ] {
    expect broken_rule("clerk", db => db.amendments.put(id, amendment)) == rule
  }
}

test "only its driver is told why an amendment was declined" {
  (filed_under, owner) = (each("cy", "bo"), each("cy", "bo"))
  broken = broken_rule("clerk", db => {
    db.amendments.put("asked", answered(takeover("cy", 0, 2), :declined))
    db.decline_reasons.put((filed_under, "asked"), Private(owner, Text("Ill")))
  })

  expect if filed_under == "cy" and owner == "cy" {
    broken is none
  } else {
    broken == "only its driver is told why an amendment was declined"
  }
}

test "a takeover is of one write-off's miles, in a closed month" {
  for amendment in [
    takeover("bo", 8, 11),
    Amendment { ..takeover("bo", 8, 10), car_id: "golf" },
    Amendment { ..takeover("bo", 8, 10), car_id: "golf", subject_id: "accepted" },
    Amendment { ..takeover("bo", 8, 10), subject_id: "nothing" },
  ] {
    expect broken_rule("bo", db => db.amendments.put("new", amendment))
      == "a takeover is of one write-off's miles, in a closed month"
  }
}

test "no written-off mile is taken over twice" {
  expect broken_rule("bo", db => db.amendments.put("new", takeover("bo", 2, 4))) is none
  expect broken_rule("bo", db => db.amendments.put("new", takeover("bo", each(1, 3), 5)))
    == "no written-off mile is taken over twice"
}

test "a switch is of its driver's own closed miles, and only one waits for them" {
  rule = "a switch is of its driver's own closed miles, and only one waits for them"
  expect broken_rule("cy", db => db.amendments.put("new", switch())) is none
  expect broken_rule("cy", db => {
    for id in ["new", "another"] { db.amendments.put(id, switch()) }
  }) == rule

  open_trip = Amendment {
    ..switch(),
    subject_id: "accepted",
    car_id: "golf",
    span: span(0, 10),
    driver_id: "ann",
    usage: :private,
  }

  for amendment in [
    Amendment { ..switch(), driver_id: "bo" },
    Amendment { ..switch(), usage: :private },
    Amendment { ..switch(), span: span(4, 5) },
    Amendment { ..switch(), subject_id: "asked", span: span(0, 2) },
    open_trip,
  ] {
    expect broken_rule(amendment.driver_id, db => db.amendments.put("new", amendment)) == rule
  }
}

test "an approved switch leaves its miles with the use that was asked for" {
  // No change could have saved the second of these.
  asked = Amendment { ..switch(), usage: each(:business, :private) }
  var before = State {}
  before.amendments.insert("approved", answered(takeover("cy", 4, 6)))
  before.amendments.insert("switch", asked)
  broken =
    rule_broken_from(before, "clerk", db => db.amendments.put("switch", answered(asked)), summer)
  expect if asked.usage is :business {
    broken is none
  } else {
    broken == "an approved switch leaves its miles with the use that was asked for"
  }
}

// ## Statements

// February's statement, for Cy's two miles at 10p.
fn februarys() -> Statement {
  charge = Charge { driver_id: "cy", car_id: "van", month: february, rate: 10, miles: 2 }
  covers: List<Cover> = [Cover { car_id: "van", through: february }]
  Statement { charges: [charge], covers, clerk_id: "clerk", at: summer }
}

// Like `broken_rule`, for a pool that has just the van, whose February is ready to issue or issued.
fn broken_billing_rule(user_id: Str, is_issued: Bool, make_edit: fn(edit State)) -> Text? {
  var before = State {}
  before.cars.insert("van", closed(0, 10))
  before.entries.insert("closed", Entry { ..write_off(0, 10), car_id: "van" })
  before.amendments.insert("approved", answered(takeover("cy", 4, 6)))
  before.rates.insert(("van", february.first_day()), 10)
  if is_issued { before.statements.insert(february.first_day(), februarys()) }
  rule_broken_from(before, user_id, make_edit, summer)
}

test "an issued statement never changes" {
  (rule, day) = ("an issued statement never changes", february.first_day())
  emptied = Statement { ..februarys(), charges: [] }
  expect broken_billing_rule("clerk", true, db => db.statements.put(day, emptied)) == rule
  expect broken_billing_rule("clerk", true, db => db.statements.remove(day)) == rule
}

test "only a clerk issues a statement, in their own name" {
  (user_id, signer) = (each("clerk", "cy"), each("clerk", "cy"))
  signed = Statement { ..februarys(), clerk_id: signer }
  broken =
    broken_billing_rule(user_id, false, db => db.statements.put(february.first_day(), signed))
  expect if user_id == "clerk" and signer == "clerk" {
    broken is none
  } else {
    broken == "only a clerk issues a statement, in their own name"
  }
}

test "a statement is issued in its turn, and charges just what's due" {
  rule = "a statement is issued in its turn, and charges just what's due"
  blank = Statement { ..februarys(), charges: [], covers: [] }
  for (is_issued, day, statement) in [
    (false, february.first_day(), Statement { ..februarys(), charges: [] }),
    (false, february.first_day(), Statement { ..februarys(), covers: [] }),
    (false, february.last_day(), februarys()),
    (false, march.first_day(), blank),
    (true, january.first_day(), blank),
  ] {
    expect broken_billing_rule("clerk", is_issued, db => db.statements.put(day, statement)) == rule
  }

  // Either of these could be the first, but not both.
  var before = State {}
  before.cars.insert("golf", Car { ..golf(), last_month: february })
  for months in [[march, march], [april, april], [march, april]] {
    broken = rule_broken_from(before, "clerk", db => {
      for month in months { db.statements.put(month.first_day(), blank) }
    }, summer)

    expect if months[0] == months[1] { broken is none } else { broken == rule }
  }
}

test "the first statement is never for a month before the earliest log" {
  rule = "the first statement is never for a month before the earliest log"
  blank = Statement { ..februarys(), charges: [], covers: [] }
  expect broken_billing_rule("clerk", false, db => db.statements.put(january.first_day(), blank))
    == rule
  expect rule_broken_from(
    State {},
    "clerk",
    db => db.statements.put(march.first_day(), blank),
    summer,
  ) == rule

  var before = State {}
  before.cars.insert("golf", golf())
  before.statements.insert(march.first_day(), blank)
  month = each(march, april)
  moved = Car { ..golf(), first_month: month }
  broken = rule_broken_from(before, "clerk", db => db.cars.put("golf", moved), summer)
  expect if month == march { broken is none } else { broken == rule }
}

// Only an earlier build could have issued the first of these.
test "statements that began before the earliest log can carry on, and the log can still move" {
  blank = Statement { ..februarys(), charges: [], covers: [] }
  var before = State {}
  before.cars.insert("golf", Car { ..golf(), first_month: march })
  before.statements.insert(january.first_day(), blank)
  moved = Car { ..golf(), first_month: april }
  expect rule_broken_from(before, "clerk", db => db.cars.put("golf", moved), summer) is none
  expect rule_broken_from(
    before,
    "clerk",
    db => db.statements.put(february.first_day(), blank),
    summer,
  ) is none
}

test "no rate starts in or before a month that a statement has covered" {
  rule = "no rate starts in or before a month that a statement has covered"
  key = (Text("van"), each(january, february).first_day())
  expect broken_billing_rule("clerk", false, db => db.rates.put(key, 11)) is none
  expect broken_billing_rule("clerk", true, db => db.rates.put(key, 11)) == rule
  expect broken_billing_rule("clerk", true, db => db.rates.remove(("van", february.first_day())))
    == rule
  expect broken_billing_rule("clerk", true, db => db.rates.put(("van", march.first_day()), 11))
    is none
  expect broken_billing_rule("clerk", true, db => db.rates.put(("golf", key.1), 11)) is none
}
