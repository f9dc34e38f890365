// The pool at a glance.
import server/backend { User }
import ./state { State }

pub data PoolCar { key id: Text, name: Text, plate: Text, odometer: Int }

export query overview(_user: User, db: State) -> List<PoolCar> {
  db.cars.all().to_list().map(((id, car)) => PoolCar {
    id,
    name: car.name,
    plate: car.plate,
    odometer: car.first_reading,
  })
}
