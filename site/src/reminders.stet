// What a driver should look into: their returned trips, and the gaps and overlaps beside their own.
import icons { Icon }
import time { YearMonth }
import ../../share/trip { TripLine }
import ../../share/words { miles_text }
import ../../src/fleet { PoolCar }
import ./neighbors { gap_sentence, overlap_sentence }
import ./trip_actions { ReturnedTrip }

data Reminder { car_id: Text, month: YearMonth, is_gap: Bool, title: Text, detail: Text }

// `returned` has the driver's returned trips. Each has a reminder, which stands for its gap too.
fn reminders_for(car: PoolCar, returned: [TripLine]) -> List<Reminder> {
  given_up = returned.filter(line => line.car_id == car.id).map(line => line.span)
  var found = List<Reminder>()
  for open in car.open_months {
    for row in open.rows {
      (what, detail) = match row.content {
        :gap(_) if given_up.any(span => span.overlaps(row.span)) => continue
        :gap(sides) if sides.include_me() => ("unclaimed", gap_sentence(sides))
        :overlap(sides) if sides.include_me() => ("logged twice", overlap_sentence(sides))
        else => continue
      }

      title = "{car.details.name}: {miles_text(row.span.miles())} {what}"
      found.push(Reminder {
        car_id: car.id,
        month: open.month,
        is_gap: row.content is :gap(_),
        title,
        detail,
      })
    }
  }

  found
}

pub view Reminders(cars: [PoolCar], returned: [TripLine]) {
  live reminders = cars.flat_map(car => reminders_for(car, returned))

  if not @reminders.is_empty() or not returned.is_empty() {
    <h2>"For you to check"</h2>
    <div class="card slim reminders">
      <ul class="list">
        for line in returned key line.version.id { <ReturnedTrip line={line}/> }
        for i, reminder in @reminders key i { <ReminderItem reminder={reminder}/> }
      </ul>
    </div>
  }
}

view ReminderItem(reminder: Reminder) {
  <li>
    if reminder.is_gap {
      <Icon name={icons.search} class="warning"/>
    } else {
      <Icon name={icons.triangle_alert} class="danger"/>
    }
    <div><strong>{reminder.title}</strong><small>{reminder.detail}</small></div>
    <a class="button small" href="/cars/{reminder.car_id}/{reminder.month}">"See the sheet"</a>
  </li>
}
