// Plays generated histories of rates, amendments and statements on both the server and a plain
// ledger. They have to allow the same calls, and tell payroll the same.
import server/scenarios { TestClient, kill, start }
import ../share/trip { Usage }
import ./amendments
import ./cars { CarDetails }
import ./ledger { Ledger, LedgerAmendment, LedgerCar, Mile }
import ./main { play }
import ./months
import ./rates { RateChange }
import ./review
import ./statements
import ./testing/accounts { email_of, joined, signed_in }
import ./testing/actions {
  accepted, attempt, closing_call, issuing, read_odometer, set_rate, switching,
}
import ./testing/dates { december, february, january, november, october }
import ./testing/results { payroll_file }
import ./testing/samples { forgot, garage, golf }

const season = [october, november, december, january, february]
const names: [Str; 2] = ["Ann", "Bo"]

type Month = Int where 0 <= it <= 4
type EarlyMonth = Int where 0 <= it <= 1
type Person = Int where 0 <= it <= 1
type Offset = Int where 0 <= it <= 3
type Length = Int where 1 <= it <= 2
type Verdict = approve | decline | withdraw(Person)

// Each u8 picks one of the cars, miles or amendments that there are by then. An amendment that has
// no verdict is left to wait.
type Action =
  | add_car(EarlyMonth)
  | close(u8)
  | set_rate(u8, Month, Rate)
  | take_over(Person, u8, Offset, Length, Usage, Verdict?)
  | switch(Person, u8, Usage, Verdict?)
  | amend(u8)
  | decide(u8, Verdict)
  | issue(Month)
  | catch_up_and_issue
  | restart

type History = List<Action> where 20 <= it.size <= 40

// `files` has each statement as it was when it was issued.
data Pool {
  drivers: List<TestClient>,
  clerk: TestClient,
  cars: List<Text> = [],
  write_offs: Map<(Int, Int), Text> = Map(),  // by car and month
  ledger: Ledger = Ledger {},
  files: List<List<Text>> = [],
}

test "the server charges each driver just what a plain ledger does" (
  history: History,
  first: EarlyMonth,
  first_log: EarlyMonth,
) with scenarios {
  set_time_limit(5m)
  play(() => {
    var pool = Pool { drivers: names.map(joined), clerk: signed_in("admin") }
    pool.add_car(first_log)
    pool.catch_up(first)
    if history.size % 2 == 0 { pool.issue(first) }
    for action in history { pool.act(action) }
    pool.act(:catch_up_and_issue)
    expect pool.ledger.issued.map(month => payroll_file(pool.clerk, season[month])) == pool.files
  })
}

fn Pool.act(edit self, action: Action) {
  match action {
    :add_car(first_month) => if @cars.size < 3 { @add_car(first_month) }
    :close(car) => @close(Int(car) % @cars.size)
    :set_rate(car, month, rate) => @set_rate(Int(car) % @cars.size, month, rate)
    :take_over(person, which, offset, length, usage, verdict) => {
      mile = @pick(which)
      from = mile.month * 10 + 6 + offset
      subject = @write_offs.get((mile.car, mile.month)) else panic("each month has one")
      @ask(
        LedgerAmendment {
          subject,
          is_takeover: true,
          start: from,
          end: from + length,
          driver: names[person],
          usage,
        },
        verdict,
      )
    }
    :switch(person, which, usage, verdict) => @switch(names[person], @pick(which), usage, verdict)
    :amend(which) => @amend(@pick(which))
    :decide(which, verdict) => if not @ledger.amendments.is_empty() {
      @decide(Int(which) % @ledger.amendments.size, verdict)
    }
    :issue(month) => @issue(month)
    :catch_up_and_issue => {
      month = @ledger.issued.last().map(it => min(it + 1, 4)) else @ledger.cars[0].first_month
      @catch_up(month)
      @issue(month)
    }
    :restart => {
      kill()
      start([])
    }
  }
}

// Picks a mile of a closed month, or of a car's first open one.
fn Pool.pick(self, which: u8) -> Mile {
  near = @ledger.miles.filter(mile => mile.month <= @ledger.cars[mile.car].closed)
  copy near[Int(which) * 7 % near.size]
}

// Each month has ten miles: two of Ann's, four of Bo's, and four that are written off.
fn Pool.add_car(edit self, first_month: Int) {
  car = @cars.size
  details = CarDetails {
    ..golf(),
    plate: "{car}",
    first_month: season[first_month],
    first_reading: first_month * 10,
  }

  id = @clerk.send(Server.cars.add(details))
  @cars.push(id)
  @ledger.cars.push(LedgerCar { first_month, closed: first_month })
  for month in first_month..season.size {
    base = month * 10
    read_odometer(@clerk, id, season[month], base + 10)
    for (person, from, to) in [(0, base, base + 2), (1, base + 2, base + 6)] {
      usage = Usage.all[(car + month + person) % 2]
      holder = accepted(@clerk, @drivers[person], id, season[month], from, to, usage)
      for reading in from..to {
        @ledger.miles.push(Mile { car, month, reading, holder, driver: names[person], usage })
      }
    }

    holder = @clerk.send(Server.months.write_off(id, season[month], garage(base + 6, base + 10)))
    @write_offs[(car, month)] = holder
    for reading in base + 6..base + 10 {
      @ledger.miles.push(Mile { car, month, reading, holder, driver: none })
    }
  }
}

fn Pool.close(edit self, car: Int) {
  month = season.get(@ledger.cars[car].closed) else return
  @clerk.send(closing_call(@clerk, @cars[car], month))
  @ledger.cars[car].closed += 1
}

fn Pool.set_rate(edit self, car: Int, month: Int, rate: Int) {
  call = Server.rates.set(@cars[car], RateChange { from: season[month], rate })
  if attempt(@clerk, call, @ledger.may_set_rate(car, month)) is not none {
    @ledger.cars[car].rates[month] = rate
  }
}

// Does all of the clerk's work, since a statement would seldom be ready by chance.
fn Pool.catch_up(edit self, month: Int) {
  for car in 0..@cars.size {
    while @ledger.cars[car].closed <= month { @close(car) }
    from = max(@ledger.cars[car].first_month, @ledger.issued.first() else month)
    if @ledger.rate(car, from) is none { @set_rate(car, from, 11 + car * 100) }
  }
}

// Asks for whichever amendment of a mile is likely to be fair, and approves it.
fn Pool.amend(edit self, mile: Mile) {
  if mile.driver is some(driver) {
    @switch(driver, mile, if mile.usage is :private { :business } else { :private }, :approve)
    return
  }

  (from, driver) = (mile.reading, names[mile.reading % 2])
  @ask(
    LedgerAmendment {
      subject: mile.holder,
      is_takeover: true,
      start: from,
      end: from + 1,
      driver,
      usage: :private,
    },
    :approve,
  )
}

fn Pool.switch(edit self, driver: Str, mile: Mile, usage: Usage, verdict: Verdict?) {
  held = @ledger.miles.filter(other => other.holder == mile.holder)
  (from, to) = (held[0].reading, held[0].reading + held.size)
  @ask(
    LedgerAmendment {
      subject: mile.holder,
      is_takeover: false,
      start: from,
      end: to,
      driver,
      usage,
    },
    verdict,
  )
}

fn Pool.ask(edit self, take amendment: LedgerAmendment, verdict: Verdict?) {
  call = if amendment.is_takeover {
    Server.amendments.take_over(
      amendment.subject,
      forgot(amendment.start, amendment.end, amendment.usage),
    )
  } else {
    switching(amendment.subject, amendment.usage)
  }

  driver = @drivers[names.find(amendment.driver) else panic("every driver is named")]
  amendment.id = driver.send(call) catch refusal {
    expect not @ledger.may_ask(amendment) and refusal.kind is :invalid | :forbidden | :not_found
    return
  }

  expect @ledger.may_ask(amendment)
  @ledger.amendments.push(amendment)
  if verdict is some(at_once) { @decide(@ledger.amendments.size - 1, at_once) }
}

fn Pool.decide(edit self, at: Int, verdict: Verdict) {
  LedgerAmendment { id, driver, outcome, .. } = copy @ledger.amendments[at]
  is_waiting = outcome is :waiting
  match verdict {
    :approve => if attempt(@clerk, Server.review.approve(id), is_waiting) is not none {
      @ledger.approve(at)
    }
    :decline => if attempt(@clerk, Server.review.decline(id, "No"), is_waiting) is not none {
      @ledger.amendments[at].outcome = :declined
    }
    :withdraw(person) => {
      is_allowed = is_waiting and driver == names[person]
      if attempt(@drivers[person], Server.amendments.withdraw(id), is_allowed) is not none {
        @ledger.amendments.remove(at)
      }
    }
  }
}

fn Pool.issue(edit self, month: Int) {
  if attempt(@clerk, issuing(@clerk, season[month]), @ledger.may_issue(month)) is none { return }
  lines = @ledger.issue(month)
  expected = names.filter_map(name => {
    line = try lines.get(name)
    amounts = [line.charge, line.adjustments, line.charge + line.adjustments].map(in_pounds)
    "{season[month]}, {name}, {email_of(name)}, {line.private_miles}, {amounts.join(", ")}"
  })

  expect payroll_file(@clerk, season[month]) == expected
  @files.push(expected)
  for person, name in names {
    totals = @drivers[person].send(Server.statements.mine()).sum(line => line.bill.total())
    expect totals == @ledger.owed_by(name)
  }
}

fn in_pounds(pence: Int) -> Text {
  "{if pence < 0 { "-" } else { "" }}{pence.abs() / 100}.{(pence.abs() % 100).zero_pad(2)}"
}
