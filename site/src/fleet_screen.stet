// The first screen, which has a card for each car.
import icons { Icon }
import ../../src/account
import ../../src/fleet { PoolCar }
import ../../src/trips
import ./car_card { CarCard }
import ./car_forms { NewCarDialog }
import ./layout { Shell }
import ./reminders { Reminders }

view FleetScreen() at "/" in Shell {
  live me = await Server.account.me()
  live cars = await Server.fleet.overview()
  live returned = await Server.trips.returned()
  live former_cars = @cars.filter(car => car.open_months.is_empty())
  var is_adding = false

  <title>"Pool cars"</title>
  <header>
    <hgroup><h1>"Pool cars"</h1><p>"Every mile on the odometer belongs to someone."</p></hgroup>
    if @me.is_clerk {
      <button on.click={@is_adding = true}><Icon name={icons.plus}/>"Add a car"</button>
    }
  </header>
  if @cars.is_empty() {
    <div class="empty">
      <Icon name={icons.car_front}/>
      <h2>"There are no cars yet"</h2>
      <p>
        if @me.is_clerk {
          "Add one, and then invite its drivers under People."
        } else {
          "The fleet clerk will add them."
        }
      </p>
    </div>
  }
  <div class="car-cards">
    for car in @cars if not car.open_months.is_empty() {
      <CarCard car={car} may_edit={@me.is_clerk}/>
    }
  </div>
  <Reminders cars={@cars} returned={@returned}/>
  if not @former_cars.is_empty() {
    <details>
      <summary>"Cars that have left the pool"</summary>
      <div class="car-cards">
        for car in @former_cars { <CarCard car={car} may_edit={@me.is_clerk}/> }
      </div>
    </details>
  }
  if @is_adding { <NewCarDialog on.close={@is_adding = false}/> }
}
