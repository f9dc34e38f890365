// The clerk's forms for a car.
import editing { Draft }
import widgets/dialog
import ../../src/cars { CarDetails }
import ../../src/fleet { PoolCar }
import ./layout { Field }
import ./today { today }

pub view NewCarDialog(on.close) {
  var this_month = today().year_month()
  var draft = Draft<CarDetails>.blank().preset((edit car) => car.first_month.set(@this_month))

  <dialog.Dialog aria-label="New car" on.close={on.close()}>
    <form
      edits={edit @draft}
      key={1}
      on.submit={
        _ = await Server.cars.add(form)
        on.close()
      }
    >
      <h2>"New car"</h2>
      <NameFields car={edit @draft}/>
      <OpeningFields car={edit @draft}/>
      <footer>
        <button type="button" on.click={on.close()}>"Cancel"</button>
        <button class="primary">"Add the car"</button>
      </footer>
    </form>
  </dialog.Dialog>
}

pub view EditCarDialog(car: PoolCar, on.close) {
  var draft = Draft.of(car.details)

  <dialog.Dialog aria-label="Edit a car" on.close={on.close()}>
    <form
      edits={edit @draft}
      key={car.id}
      on.submit={
        await Server.cars.update(car.id, form)
        on.close()
      }
    >
      <h2>"Edit a car"</h2>
      <NameFields car={edit @draft}/>
      if not car.has_closed_month { <OpeningFields car={edit @draft}/> }
      <Field label="Last month" type="month" placeholder="YYYY-MM" value={edit @draft.last_month}/>
      <p class="muted">"Leave that blank until the car leaves the pool."</p>
      <footer>
        <button type="button" on.click={on.close()}>"Cancel"</button>
        <button class="primary">"Save"</button>
      </footer>
    </form>
  </dialog.Dialog>
}

view NameFields(edit car: Draft<CarDetails>) {
  <div class="pair">
    <Field label="Name" value={edit @car.name} placeholder="Blue estate" required autofocus/>
    <Field label="Plate" value={edit @car.plate} required/>
  </div>
}

view OpeningFields(edit car: Draft<CarDetails>) {
  <div class="pair">
    <Field
      label="First month"
      type="month"
      placeholder="YYYY-MM"
      value={edit @car.first_month}
      required
    />
    <Field label="Opening reading" inputmode="numeric" value={edit @car.first_reading} required/>
  </div>
  <p class="muted">"Every mile after the opening reading will have to be accounted for."</p>
}
