// A car on the first screen, with the miles that aren't closed yet.
import icons { Icon }
import ../../share/sheet_rows { Totals, add_up }
import ../../share/words { miles_text, month_text }
import ../../src/fleet { PoolCar }
import ./car_forms { EditCarDialog }
import ./parts { Odometer, Plate }
import ./strip { Strip }
import ./trip_forms { LogTripDialog }

pub view CarCard(car: PoolCar, may_edit: Bool) {
  live name = car.details.name
  var is_editing = false
  var is_logging = false

  <article class="card stack car-card">
    <div class="top">
      <div>
        <h2><a href="/cars/{car.id}/{car.month}">{@name}</a></h2>
        <Plate text={car.details.plate}/>
      </div>
      <Odometer reading={car.odometer}/>
    </div>
    <Strip
      rows={car.open_months.flat_map(open => open.rows)}
      first={car.open_reading}
      last={car.odometer}
    />
    <ul class="open-months">
      for open in car.open_months.reversed() key "{open.month}" {
        <li>
          <a href="/cars/{car.id}/{open.month}">{month_text(open.month)}</a>
          if open.rows.is_empty() {
            <span class="badge">"No trips"</span>
          } else {
            <Badges totals={add_up(open.rows)}/>
          }
        </li>
      }
    </ul>
    if car.details.last_month is some(month) {
      <p class="muted">"Its last month in the pool is {month_text(month)}."</p>
    }
    <div class="row buttons">
      if not car.open_months.is_empty() {
        <button class="primary" aria-label="Log a trip in {@name}" on.click={@is_logging = true}>
          <Icon name={icons.plus}/>"Log a trip"
        </button>
      }
      <a class="button" href="/cars/{car.id}/{car.month}">"Open the sheet"</a>
      if may_edit {
        <button class="ghost icon end" aria-label="Edit {@name}" on.click={@is_editing = true}>
          <Icon name={icons.pencil}/>
        </button>
      }
    </div>
  </article>
  if @is_editing {
    <EditCarDialog car={car} on.close={@is_editing = false}/>
  }
  if @is_logging {
    <LogTripDialog car_id={car.id} car={@name} on.close={@is_logging = false}/>
  }
}

view Badges(totals: Totals) {
  if totals.unclaimed > 0 {
    <span class="badge warning">"{totals.unclaimed.with_commas()} mi unclaimed"</span>
  }
  if totals.overlapping > 0 {
    <span class="badge danger">"{totals.overlapping.with_commas()} mi twice"</span>
  }
  if totals.unclaimed == 0 and totals.overlapping == 0 {
    <span class="badge success">"Unbroken"</span>
  }
}
