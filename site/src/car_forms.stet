// The clerk's forms for a car.
import editing { Draft }
import time { YearMonth }
import ../../share/words { month_text }
import ../../src/cars { CarDetails }
import ../../src/fleet { PoolCar }
import ./form_parts { FormDialog }
import ./layout { Field }
import ./today { today }

pub view NewCarDialog(on.close) {
  var this_month = today().year_month()
  var draft = Draft<CarDetails>.blank().preset((edit car) => car.first_month.set(@this_month))

  <FormDialog
    label="New car"
    submit="Add the car"
    edits={edit @draft}
    key={1}
    on.submit={
      _ = await Server.cars.add(form)
      on.close()
    }
    on.close={on.close()}
  >
    <h2>"New car"</h2>
    <NameFields car={edit @draft}/>
    <OpeningFields car={edit @draft}/>
  </FormDialog>
}

pub view EditCarDialog(car: PoolCar, on.close) {
  var draft = Draft.of(car.details)

  <FormDialog
    label="Edit a car"
    submit="Save"
    edits={edit @draft}
    key={car.id}
    on.submit={
      await Server.cars.update(car.id, form)
      on.close()
    }
    on.close={on.close()}
  >
    <h2>"Edit a car"</h2>
    <NameFields car={edit @draft}/>
    if not car.has_closed_month { <OpeningFields car={edit @draft}/> }
    <LastMonthField car={edit @draft}/>
  </FormDialog>
}

view NameFields(edit car: Draft<CarDetails>) {
  <div class="pair">
    <Field label="Name" value={edit @car.name} placeholder="Blue estate" required autofocus/>
    <Field label="Plate" value={edit @car.plate} required/>
  </div>
}

view OpeningFields(edit car: Draft<CarDetails>) {
  var months = past_year(@car.first_month.value())

  <div class="pair">
    <div>
      <label>
        "Its log starts in"
        <select value={edit @car.first_month}>
          for month in @months key "{month}" { <option value={month}>{month_text(month)}</option> }
        </select>
      </label>
    </div>
    <Field label="Opening reading" inputmode="numeric" value={edit @car.first_reading} required/>
  </div>
  <p class="muted">"Every mile after that has to be accounted for."</p>
}

view LastMonthField(edit car: Draft<CarDetails>) {
  var months = past_year(@car.last_month.value())

  <div>
    <label>
      "Its log ends in"
      <select value={edit @car.last_month}>
        <option value="">"It's still in the pool"</option>
        for month in @months key "{month}" { <option value={month}>{month_text(month)}</option> }
      </select>
    </label>
  </div>
}

// Returns the months to choose from, newest first. They include the saved one, however old it is.
fn past_year(saved: YearMonth?) -> List<YearMonth> {
  this_month = today().year_month()
  var months = (this_month.plus_months(-11) else this_month).through(this_month)
  if saved is some(month) and not months.has(month) { months.push(month) }
  months.sorted().reversed()
}
