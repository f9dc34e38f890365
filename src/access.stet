// Who may see and do what. An export that's only for clerks takes `Staff`, and every other test of
// who the user is belongs here. There are two exceptions. Stet's `members` compares ranks itself
// when an account is changed, and the store's rules and the claims repeat these tests on purpose.
import calls
import server/backend { Staff, Tx, User }
import server/members { Member }
import server/private_rows { Private }
import ../share/amendment_line { AmendmentLine }
import ../share/money { Charge }
import ../share/trip { TripDetails, TripLine, TripVersion, Usage }
import ./amendment { Amendment, Holding }
import ./entry { Entry }
import ./roles { Role }
import ./state { State }

// Whoever is calling. Only this module can make one, so no export can ask as someone else.
pub type Viewer { pub readonly id: Text, pub readonly is_clerk: Bool }

pub fn viewer(user: User) -> Viewer { Viewer { id: user.id, is_clerk: is_clerk(user) } }
pub fn clerk(staff: Staff) -> Viewer { Viewer { id: staff.id, is_clerk: true } }

pub fn is_clerk(user: User) -> Bool { user.role >= Role.clerk.rank() }
pub fn is_admin(user: User) -> Bool { user.role >= Role.admin.rank() }

// The People screen's menus go by this too.
pub fn may_rename(staff: Staff, member: Member) -> Bool {
  member.id == staff.id or member.role < Role.clerk.rank() or staff.role >= Role.admin.rank()
}

pub fn check_may_rename(staff: Staff, member: Member) {
  if not may_rename(staff, member) {
    fail calls.forbidden("Only an admin can change another clerk's or an admin's name.")
  }
}

// Says whose account `members` would let someone change, so that the menus offer just those. It's
// anyone of a lower rank, or for an admin, anyone else.
pub fn may_change_account(staff: Staff, member: Member) -> Bool {
  member.role < staff.role
    or (member.role == staff.role and staff.role >= Role.admin.rank() and member.id != staff.id)
}

pub fn check_may_give_roles(staff: Staff) {
  if staff.role < Role.admin.rank() { fail calls.forbidden("You aren't allowed to do that.") }
}

pub fn check_may_invite(staff: Staff, role: Role) {
  if role is not :driver { check_may_give_roles(staff) }
}

pub fn private_text(reader: Viewer, stored: Private<Text>?) -> Text? {
  claim if result is not none { reader.is_clerk or stored?.owner == reader.id }

  row = try stored
  if not reader.is_clerk and row.owner != reader.id { return none }
  copy try row.read(private_rows.read_as(row.owner))
}

pub fn Viewer.drove(self, entry: Entry) -> Bool { entry.driver_id() == @id }
pub fn Viewer.pays(self, charge: Charge) -> Bool { charge.driver_id == @id }

// Says why someone may not correct or delete a trip. The page's buttons go by this too.
fn change_refusal(user_id: Str, entry: Entry) -> Str? {
  if entry.driver_id() != user_id { return "Only its driver can change a trip." }
  if entry.status is :accepted {
    return "That trip has been accepted. It can only change if the clerk returns it."
  }

  none
}

pub fn trip_to_change(db: State, tx: Tx, id: Str) -> Entry {
  entry = db.trip(id)
  if change_refusal(tx.user_id, entry) is some(reason) { fail calls.forbidden(reason) }
  db.check_is_open(entry)
  entry
}

// The page's button goes by this too.
fn split_refusal(user_id: Str, entry: Entry) -> Str? {
  if change_refusal(user_id, entry) is some(reason) { return reason }
  if entry.status is :returned {
    return "That trip was returned. Send it again before splitting it."
  }

  if entry.span.miles() < 2 { return "A trip of one mile can't be split." }
  none
}

pub fn trip_to_split(db: State, tx: Tx, id: Str) -> Entry {
  entry = trip_to_change(db, tx, id)
  if split_refusal(tx.user_id, entry) is some(reason) { fail calls.forbidden(reason) }
  entry
}

// Returns as much of a trip as the viewer may see.
pub fn Viewer.trip_line(self, db: State, id: Str) -> TripLine {
  entry = db.trip(id)
  :trip(trip) = entry.kind else panic("State.trip refuses a write-off")
  details = TripDetails {
    date: entry.date,
    start: entry.span.start,
    end: entry.span.end,
    usage: trip.usage,
    note: private_text(self, db.notes.get((trip.driver_id, id))) else "",
  }

  held = if @drove(entry) { db.holding(id) } else { none }
  TripLine {
    version: TripVersion { id, details, status: entry.status },
    span: entry.span,
    car_id: entry.car_id,
    car: db.car(entry.car_id).name,
    driver_id: trip.driver_id,
    driver: db.name_of(trip.driver_id),
    clerk: entry.clerk_id.map(clerk_id => db.name_of(clerk_id)),
    return_reason: private_text(self, db.return_reasons.get((trip.driver_id, id))),
    switched_to: if held?.usage != trip.usage { held?.usage } else { none },
    is_claim: trip.is_claim,
    is_mine: @drove(entry),
    may_change: change_refusal(@id, entry) is none,
    may_split: split_refusal(@id, entry) is none,
    may_accept: @is_clerk and entry.status is :waiting,
    may_return: @is_clerk and entry.holds_miles() and not db.is_closed(entry),
    may_switch_to: open_switch(db, id, held),
  }
}

// Returns the use that the driver of a trip or a takeover could now ask for.
fn open_switch(db: State, id: Text, holding: Holding?) -> Usage? {
  held = try holding
  if db.count_waiting_switches(id) == 0 { held.usage.other() } else { none }
}

pub fn holding_to_switch(db: State, tx: Tx, id: Text) -> Holding {
  held = db.holding(id) else fail calls.not_found(
    "Only a trip or an approved takeover in a closed month can be switched."
  )

  if held.driver_id != tx.user_id {
    fail calls.forbidden("Only their driver can switch those miles.")
  }

  held
}

// The page's button goes by this too.
fn withdrawal_refusal(user_id: Str, amendment: Amendment) -> Str? {
  if amendment.driver_id != user_id { return "Only its driver can withdraw a request." }
  if amendment.outcome is not :waiting { return "A clerk has already decided that request." }
  none
}

pub fn check_may_withdraw(tx: Tx, amendment: Amendment) {
  if withdrawal_refusal(tx.user_id, amendment) is some(reason) { fail calls.forbidden(reason) }
}

// Returns as much of an amendment as the viewer may see.
pub fn Viewer.amendment_line(self, db: State, id: Str) -> AmendmentLine {
  amendment = db.amendment(id)
  car = db.car(amendment.car_id)
  AmendmentLine {
    id,
    kind: amendment.kind,
    car_id: amendment.car_id,
    car: car.name,
    month: car.month_closed_with(amendment.span.start) else panic("only a closed month is amended"),
    span: amendment.span,
    usage: amendment.usage,
    driver: db.name_of(amendment.driver_id),
    reason: private_text(self, db.amendment_reasons.get((amendment.driver_id, id))),
    outcome: amendment.outcome,
    clerk: amendment.clerk_id.map(clerk_id => db.name_of(clerk_id)),
    decline_reason: private_text(self, db.decline_reasons.get((amendment.driver_id, id))),
    may_withdraw: withdrawal_refusal(@id, amendment) is none,
    may_decide: @is_clerk and amendment.outcome is :waiting,
    may_switch_to: if amendment.driver_id == @id {
      open_switch(db, id, db.holding(id))
    } else {
      none
    },
  }
}
