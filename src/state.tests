// These tests break each rule in `State.rules` on purpose. The mutations never do, so nothing else
// would notice if a rule were weakened or removed.

const tea = Product {
  name: "Tea",
  packing: Packing { strips_per_carton: 5, sachets_per_strip: 12 },
}

// Returns whether the rules let `user_id` make this edit.
fn is_allowed(user_id: Str, make_edit: fn(edit State)) -> Bool {
  before = State {}
  role = if user_id == "keeper" { Role.storekeeper.rank() } else { 0 }
  var after = copy before, tx = saved_state.fake_tx(user_id, Moment.epoch(), role)
  make_edit(edit after)
  saved_state.run_rules(before, after, edit tx)
  tx.broken_rule is none
}

test "only a storekeeper can set someone else's name" {
  expect is_allowed(each("ravi", "keeper"), current => current.names.put("ravi", "Ravi"))
  expect not is_allowed("sita", current => current.names.put("ravi", "Ravi"))
}

test "only a storekeeper changes the lists of products and vans" {
  expect is_allowed("keeper", current => current.products.put("tea", tea))
  expect not is_allowed("ravi", current => current.products.put("tea", tea))

  ravis = Van { name: "Van 2", route: "", salesperson_id: "ravi" }
  expect is_allowed("keeper", current => current.vans.put("van 2", ravis))
  expect not is_allowed("ravi", current => current.vans.put("van 2", ravis))
}
