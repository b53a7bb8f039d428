// These tests break each rule in `State.rules` on purpose. The mutations never do, so nothing else
// would notice if a rule were weakened or removed.

// Pat is the planner, and everyone else has a buyer's rank.
fn is_allowed(user_id: Str, make_edit: fn(edit State)) -> Bool {
  before = State {}
  role = if user_id == "pat" { Role.planner } else { Role.buyer }
  var after = copy before, tx = saved_state.fake_tx(user_id, Moment.epoch(), role.rank())
  make_edit(edit after)
  saved_state.run_rules(before, after, edit tx)
  tx.broken_rule is none
}

test "only a planner can set someone else's name" {
  expect is_allowed(each("ann", "pat"), db => db.names.put("ann", "Ann"))
  expect not is_allowed("bo", db => db.names.put("ann", "Ann"))
}

test "only a planner lists distributors and their buyers" {
  expect is_allowed("pat", db => db.distributors.put("dune", Distributor { name: "Dune" }))
  expect not is_allowed("ann", db => db.distributors.put("dune", Distributor { name: "Dune" }))
  expect is_allowed("pat", db => db.buyers.put("ann", "birch"))
  expect not is_allowed("ann", db => db.buyers.put("ann", "birch"))
}
