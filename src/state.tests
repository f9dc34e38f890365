// These tests break each rule in `State.rules` on purpose. The mutations never do, so nothing else
// would notice if a rule were weakened or removed.
import ./cars { february }

fn is_allowed(user_id: Str, role: Role, make_edit: fn(edit State)) -> Bool {
  before = State {}
  var after = copy before, tx = saved_state.fake_tx(user_id, Moment.epoch(), role.rank())
  make_edit(edit after)
  saved_state.run_rules(before, after, edit tx)
  tx.broken_rule is none
}

test "only a clerk can set someone else's name" {
  expect is_allowed("ann", :driver, db => db.names.put("ann", "Ann"))
  expect not is_allowed("bo", :driver, db => db.names.put("ann", "Ann"))
  expect is_allowed("bo", :clerk, db => db.names.put("ann", "Ann"))
}

test "only a clerk changes a car" {
  golf = Car { name: "Golf", plate: "G1", first_month: february, first_reading: 0 }
  expect is_allowed("ann", :clerk, db => db.cars.put("golf", golf))
  expect not is_allowed("ann", :driver, db => db.cars.put("golf", golf))
}
