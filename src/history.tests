// Plays generated histories on both the server and a plain logbook. A server that refused
// everything would keep every proved rule, so this also checks that each fair request succeeds.
import calls { Edit, ExportCall, Seen }
import server/scenarios { TestClient, kill, start }
import ../share/trip { Split, TripDetails, TripVersion, Usage }
import ./cars { CarDetails }
import ./logbook { Line, Logbook, may_change }
import ./main { play }
import ./months { EndReading }
import ./review
import ./trips
import ./testing/accounts { joined, signed_in }
import ./testing/actions { attempt, closing_call, end_log, log_many }
import ./testing/dates { december, february, january, march }
import ./testing/results { report_file }
import ./testing/samples { drive, garage, golf, polo }

const quarter = [january, february, march]
const names: [Str; 3] = ["Ann", "Bo", "Admin"]

type Month = Int where 0 <= it <= 2
type Person = Int where 0 <= it <= 2
type Mile = Int where 0 <= it <= 12
type Length = Int where 1 <= it <= 4

data Stretch { start: Mile, length: Length, month: Month, usage: Usage }

// `after` is how far into the trip it's split. With no `by`, its own driver tries it.
data Cut { after: Length, first: Usage, second: Usage, by: Person? }

// What someone tries to do to a trip or a write-off.
type Change =
  | correct(Stretch)
  | split(Cut)
  | send_again
  | delete
  | meddle(Person)
  | accept
  | take_back

type Action =
  | log(Person, Stretch)
  | claim_gap(Person, Stretch)
  | write_off(Stretch)
  | change(u8, Change)
  | set_end_reading(Month, Mile?)
  | end_log(Month?)
  | close(Month)
  | settle_and_close
  | restart

type History = List<Action> where 10 <= it.size <= 30

data Pool { people: List<TestClient>, clerk: TestClient, car: Text, book: Logbook = Logbook {} }

test "the server allows just what a plain logbook does, and tells payroll the same" (
  history: History,
) with scenarios {
  set_time_limit(5m)
  play(() => {
    var pool = open_pool()
    pool.play_out(history)
  })
}

type Room = Int where 0 <= it <= 2

test "the server and the logbook agree about a driver who's near the limit on waiting trips" (
  history: History,
  room: Room,
) with scenarios {
  set_time_limit(10m)
  play(() => {
    var pool = open_pool()
    pool.give_ann_a_backlog(500 - room)
    pool.play_out(history)
  })
}

type PastMonth = Int where 0 <= it <= 1
type Nudge = Int where -1 <= it <= 1

table Distance | miles: Int {
  short        | 60
  just_short   | 1000
  just_long    | 1001
  mistyped     | 5000
}

// Ann's accepted trip, or a write-off, that starts where the one before it ends.
data Leg { distance: Distance, month: PastMonth, is_write_off: Bool }

type Legs = List<Leg> where 1 <= it.size <= 4

// Each month-end reading is within a mile of the end of one of the legs, which its u8 picks.
test "the server and the logbook agree about which months a long trip holds up" (
  legs: Legs,
  readings: [(u8, Nudge)?; 2],
) with scenarios {
  set_time_limit(5m)
  play(() => {
    var pool = open_pool()
    for leg in legs { pool.add_leg(leg) }
    for month, reading in readings {
      ends = pool.book.lines.map(line => line.end)
      pool.set_end_reading(month, reading.map(((leg, nudge)) => ends[Int(leg) % ends.size] + nudge))
      pool.close(month)
    }
  })
}

fn Pool.add_leg(edit self, leg: Leg) {
  from = @book.lines.last()?.end else 0
  to = from + leg.distance.miles
  if leg.is_write_off {
    // Only a gap can be written off, and this reading makes one.
    @set_end_reading(leg.month, to)
    @write_off(leg.month, from, to)
    @set_end_reading(leg.month, none)
    return
  }

  line = Line { driver: names[0], start: from, end: to, month: leg.month }
  @book.lines.push(Line { ..line, id: @people[0].send(Server.trips.log(@car, details(line))) })
  @change(@book.lines.size - 1, :accept)
}

fn open_pool() -> Pool {
  clerk = signed_in("admin")
  car = clerk.send(Server.cars.add(pool_car(none)))
  Pool { people: [joined("Ann"), joined("Bo"), copy clerk], clerk, car }
}

// Its car left in December, so it isn't in the quarter's downloads.
fn Pool.give_ann_a_backlog(edit self, count: Int) {
  gone = CarDetails { ..polo(), first_month: december, last_month: december }
  log_many(@people[0], @clerk.send(Server.cars.add(gone)), count, on: december.first_day())
  @book.waiting_elsewhere["Ann"] = count
}

fn Pool.play_out(edit self, history: History) {
  for action in history { @act(action) }
  for month in 0..quarter.size { @check_download(month) }
}

fn pool_car(last_month: Int?) -> CarDetails {
  CarDetails {
    ..golf(),
    first_month: january,
    first_reading: 0,
    last_month: last_month.map(month => quarter[month]),
  }
}

fn Pool.act(edit self, action: Action) {
  match action {
    :log(person, stretch) => @add_trip(person, stretch, is_claim: false)
    :claim_gap(person, stretch) => @add_trip(person, stretch, is_claim: true)
    :write_off(stretch) => @write_off(stretch.month, stretch.start, stretch.start + stretch.length)
    :change(which, change) => if not @book.lines.is_empty() {
      @change(Int(which) % @book.lines.size, change)
    }
    :set_end_reading(month, reading) => @set_end_reading(month, reading.map(it => Int(it)))
    :end_log(month) => @end_log(month.map(it => Int(it)))
    :close(month) => @close(month)
    :settle_and_close => @settle_and_close(@book.closed.size)
    :restart => {
      kill()
      start([])
    }
  }
}

// Like `attempt`, for the clerk's work on a month that may be past the end of the log.
fn Pool.attempt_in<T: Owned>(self, month: Int, call: ExportCall<T>, is_allowed: Bool) -> T? {
  if @book.has_sheet(month) { return attempt(@clerk, call, is_allowed) }
  expect @clerk.send(call) fails e and e.kind is :not_found
  none
}

fn details(line: Line) -> TripDetails {
  drive(line.start, line.end, line.usage, on: quarter[line.month].first_day())
}

fn moved(line: Line, to: Stretch) -> Line {
  Line { ..line, start: to.start, end: to.start + to.length, month: to.month, usage: to.usage }
}

fn Pool.add_trip(edit self, person: Person, stretch: Stretch, is_claim: Bool) {
  line = moved(Line { driver: names[person], start: 0, end: 0, month: 0, is_claim }, stretch)
  call = if is_claim {
    Server.trips.claim_gap(@car, details(line))
  } else {
    Server.trips.log(@car, details(line))
  }

  id = attempt(@people[person], call, @book.may_add(line)) else return
  @book.lines.push(Line { ..line, id })
}

fn Pool.write_off(edit self, month: Int, from: Int, to: Int) {
  line = Line { driver: none, start: from, end: to, month, status: :accepted }
  call = Server.months.write_off(@car, quarter[month], garage(from, to))
  id = @attempt_in(month, call, @book.may_write_off(line)) else return
  @book.lines.push(Line { ..line, id })
}

fn Pool.change(edit self, at: Int, change: Change) {
  line = copy @book.lines[at]
  name = line.driver else {
    undoing = Server.months.undo_write_off(line.id)
    if attempt(@clerk, undoing, @book.may_take_back(line)) is not none { @book.lines.remove(at) }
    return
  }

  driver = names.find(name) else panic("every driver is named")
  seen = Seen.of(TripVersion { id: line.id, details: details(line), status: line.status })
  match change {
    :correct(stretch) => @correct(driver, at, moved(line, stretch))
    :split(cut) => @split(cut.by else driver, at, seen, cut)
    :send_again => @correct(driver, at, line)
    :meddle(person) => @correct(person, at, Line { ..line, end: line.end + 1 })
    :delete => if attempt(@people[driver], Server.trips.delete(seen), may_change(line, name))
        is not none {
      @book.lines.remove(at)
    }
    :accept => if attempt(@clerk, Server.review.accept(seen), @book.may_accept(line)) is not none {
      @book.lines[at].status = :accepted
    }
    :take_back => {
      returning = Server.review.return_trip(seen, "Please check")
      if attempt(@clerk, returning, @book.may_take_back(line)) is not none {
        @book.lines[at].status = :returned
      }
    }
  }
}

fn Pool.correct(edit self, person: Int, at: Int, now: Line) {
  was = copy @book.lines[at]
  call = Server.trips.correct(was.id, Edit.of(details(was), details(now)))
  is_allowed = may_change(was, names[person]) and @book.may_correct(was, now)
  if attempt(@people[person], call, is_allowed) is not none {
    @book.lines[at] = Line { ..now, status: :waiting }
  }
}

fn Pool.split(edit self, person: Int, at: Int, seen: Seen<TripVersion>, cut: Cut) {
  whole = copy @book.lines[at]
  reading = whole.start + cut.after
  call = Server.trips.split(seen, Split { at: reading, first: cut.first, second: cut.second })
  id = attempt(@people[person], call, @book.may_split(whole, names[person], reading)) else return
  @book.lines[at] = Line { ..whole, end: reading, usage: cut.first }
  @book.lines.push(Line { ..whole, id, start: reading, usage: cut.second })
}

fn Pool.set_end_reading(edit self, month: Month, reading: Int?) {
  change = Edit.of(EndReading { reading: @book.end_readings[month] }, EndReading { reading })
  call = Server.months.set_end_reading(@car, quarter[month], change)
  if @attempt_in(month, call, @book.may_end_at(month, reading)) is not none {
    @book.end_readings[month] = reading
  }
}

fn Pool.end_log(edit self, month: Int?) {
  call = Server.cars.update(@car, Edit.of(pool_car(@book.last_month), pool_car(month)))
  if attempt(@clerk, call, @book.may_end_log(month)) is not none { @book.last_month = month }
}

fn Pool.close(edit self, month: Int) {
  if not @book.has_sheet(month) {
    expect closing_call(@clerk, @car, quarter[month]) fails e and e.kind is :not_found
    return
  }

  call = closing_call(@clerk, @car, quarter[month])
  if attempt(@clerk, call, @book.may_close(month)) is not none {
    @book.closed.push(@book.readings(month).1)
  }
}

// Does all of the clerk's work, since a month with any miles would seldom be ready by chance.
fn Pool.settle_and_close(edit self, month: Int) {
  for at in 0..@book.lines.size {
    if @book.lines[at].status is :waiting and @book.lines[at].start < @book.readings(month).1 {
      @change(at, :accept)
      if @book.lines[at].status is :waiting { @change(at, :take_back) }
    }
  }

  (first, last) = @book.readings(month)
  for mile in first..last {
    if @book.owners(mile).is_empty() { @write_off(month, mile, mile + 1) }
  }

  @close(month)
}

// Each of the month's miles is on just the lines that it should be, and counts once.
fn Pool.check_download(self, month: Int) {
  (first, last) = @book.readings(month)
  file = report_file(@clerk, quarter[month])
  expect file[1..].sum(cells => number(cells[4])) == last - first
  for mile in first..last {
    var expected = @book.owners(mile).map(describe)
    if expected.is_empty() { expected.push("Unclaimed") }
    for _ in 1..@book.owners(mile).size { expected.push("Logged twice") }

    found = file[1..].filter(cells => number(cells[2]) <= mile < number(cells[3]))
    expect found.map(cells => Text("{cells[5]} {cells[7]} {cells[8]}".trim())).sorted()
      == expected.sorted()
  }
}

fn describe(line: Line) -> Text {
  driver = line.driver else return "Written off"
  "{line.usage.label} {driver} {line.status.label}"
}

fn number(cell: Str) -> Int { cell.to_int() else panic("that cell isn't a number") }
