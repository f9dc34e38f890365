// The rules about people's names and cars' plates.
import server/saved_state { Tx }
import ../spelling
import ../state { State }

pub fn check(before: State, after: State, edit tx: Tx, is_clerk: Bool) {
  kept_names =
    tx.keeps_rule("only a clerk changes a name", is_clerk or names_are_untouched(before, after))
  proved require kept_names

  tx.guard_rule("nobody is given a colleague's name", names_differ(before, after))
  tx.guard_rule("no car is given another's plate", plates_differ(before, after))
  tx.guard_rule(
    "a new name or plate has only characters that can be read",
    names_and_plates_are_legible(before, after),
  )
}

fn names_are_untouched(before: State, after: State) -> Bool {
  after.names.all_changes(before.names, (_, _, _) => false)
}

// This only tests a name as it's given, so two people who already share one can go on working.
fn names_differ(before: State, after: State) -> Bool {
  after.names.all_new_values(
    before.names,
    name => spelling.name_key(name),
    key => after.names.all().values().count(name => spelling.name_key(name) == key) == 1,
  )
}

// Likewise for two cars that already share one.
fn plates_differ(before: State, after: State) -> Bool {
  after.cars.all_new_values(
    before.cars,
    car => spelling.plate_key(car.plate),
    key => after.cars.all().values().count(car => spelling.plate_key(car.plate) == key) == 1,
  )
}

// One that an earlier build saved can stay as it is.
fn names_and_plates_are_legible(before: State, after: State) -> Bool {
  after.names.all_new_values(before.names, name => name, name => spelling.is_legible(name))
    and after.cars.all_new_values(
      before.cars,
      car => car.plate,
      plate => spelling.is_legible(plate),
    )
}
