// A plain model of charging, written from NOTES.md. It goes mile by mile, and shares no code with
// the server. Months are numbered from 0 for October, and cars from 0 in the order they're added.
import ../share/amendment_line { Outcome }
import ../share/trip { Usage }

// `holder` is the id of the trip, write-off or takeover that has the mile, and `paid` is what its
// driver has paid for it so far, in pence.
pub data Mile {
  car: Int,
  month: Int,
  reading: Int,
  holder: Text,
  driver: Text?,
  usage: Usage = :business,
  paid: Int = 0,
}

// `subject` is the holder that the miles had when they were asked for.
pub data LedgerAmendment {
  id: Text = "",
  subject: Text,
  is_takeover: Bool,
  start: Int,
  end: Int,
  driver: Text,
  usage: Usage,
  outcome: Outcome = :waiting,
}

// `closed` counts the months from October that are closed or come before the car's log.
pub data LedgerCar {
  first_month: Int,
  closed: Int,
  rates: Map<Int, Int> = Map(),
  covered: Int? = none,
}

pub data Ledger {
  cars: List<LedgerCar> = [],
  miles: List<Mile> = [],
  amendments: List<LedgerAmendment> = [],
  issued: List<Int> = [],
}

pub fn Ledger.rate(self, car: Int, month: Int) -> Int? {
  for from in reverse 0..=month {
    if @cars[car].rates.get(from) is some(rate) { return rate }
  }

  none
}

pub fn Ledger.may_set_rate(self, car: Int, month: Int) -> Bool {
  month > (@cars[car].covered else -1)
}

fn LedgerAmendment.has(self, mile: Mile) -> Bool {
  mile.holder == @subject and @start <= mile.reading < @end
}

pub fn Ledger.may_ask(self, amendment: LedgerAmendment) -> Bool {
  wanted = @miles.filter(mile => amendment.has(mile))
  wanted.size == amendment.end - amendment.start and wanted.all(mile => {
    is_theirs_to_ask = if amendment.is_takeover {
      mile.driver is none
    } else {
      mile.driver == amendment.driver and mile.usage != amendment.usage
    }

    is_theirs_to_ask
      and mile.month < @cars[mile.car].closed
      and not @amendments.any(other => other.outcome is :waiting and other.has(mile))
  })
}

pub fn Ledger.approve(edit self, at: Int) {
  @amendments[at].outcome = :approved
  amendment = copy @amendments[at]
  for edit mile in @miles {
    if not amendment.has(mile) { continue }
    mile.usage = amendment.usage
    if amendment.is_takeover {
      (mile.holder, mile.driver) = (amendment.id, amendment.driver)
    }
  }
}

pub fn Ledger.may_issue(self, month: Int) -> Bool {
  if @issued.last() is some(latest) and month != latest + 1 { return false }
  if @issued.is_empty() and @cars.all(car => month < car.first_month) { return false }
  for car, log in @cars {
    for covered in max(log.first_month, @issued.first() else month)..=month {
      if covered >= log.closed or @rate(car, covered) is none { return false }
    }
  }

  true
}

// In pence.
pub data Sums { private_miles: Int = 0, charge: Int = 0, adjustments: Int = 0 }

// Returns the statement's lines, by driver.
pub fn Ledger.issue(edit self, month: Int) -> Map<Text, Sums> {
  @issued.push(month)
  for edit car in @cars {
    if car.first_month <= month { car.covered = month }
  }

  var lines = Map<Text, Sums>()
  for at, mile in copy @miles {
    driver = mile.driver else continue
    if not @issued.has(mile.month) { continue }
    price = @price(mile)
    edit line = lines.get_or_insert(driver, Sums {})
    if mile.month < month {
      line.adjustments += price - mile.paid
    } else if mile.usage is :private {
      line.private_miles += 1
      line.charge += price
    }

    @miles[at].paid = price
  }

  lines.retain((_, line) => line.private_miles > 0 or line.adjustments != 0)
  lines
}

fn Ledger.price(self, mile: Mile) -> Int {
  if mile.usage is :business { return 0 }
  @rate(mile.car, mile.month) else panic("an issued month has a rate")
}

// What all of a driver's totals have to come to.
pub fn Ledger.owed_by(self, driver: Str) -> Int {
  @miles.filter(mile => mile.driver == driver and @issued.has(mile.month)).sum(mile => @price(mile))
}
