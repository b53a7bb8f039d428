// These tests break each rule in `State.rules` on purpose. The mutations never do, so nothing else
// would notice if a rule were weakened or removed.

// Week 2 is open. Ann buys for Alder and Bo for Birch, and Alder asked for 10 cases in week 1.
fn sample_state() -> State {
  var sample = State { open_week: 2 }
  for (buyer, id) in [("ann", "alder"), ("bo", "birch")] {
    sample.distributors.put(id, Distributor { name: id })
    sample.buyers.put(buyer, id)
  }

  sample.requests.put((1, "alder"), asking("alder", 10))
  sample
}

fn asking(owner: Str, new_cases: Int) -> Private<Submission> {
  request = Request { new_cases, kept_cases: 0 }
  Private(owner, Submission { request, buyer_id: "", at: Moment.epoch() })
}

// Pat is the planner, and everyone else has a buyer's rank.
fn is_allowed(user_id: Str, make_edit: fn(edit State)) -> Bool {
  before = sample_state()
  role = if user_id == "pat" { Role.planner } else { Role.buyer }
  var after = copy before, tx = saved_state.fake_tx(user_id, Moment.epoch(), role.rank())
  make_edit(edit after)
  saved_state.run_rules(before, after, edit tx)
  tx.broken_rule is none
}

test "only a planner can set someone else's name" {
  expect is_allowed(each("ann", "pat"), db => db.names.put("ann", "Ann"))
  expect not is_allowed("bo", db => db.names.put("ann", "Ann"))
}

test "only a planner lists distributors and their buyers" {
  expect is_allowed("pat", db => db.distributors.put("dune", Distributor { name: "Dune" }))
  expect not is_allowed("ann", db => db.distributors.put("dune", Distributor { name: "Dune" }))
  expect is_allowed("pat", db => db.buyers.put("ann", "birch"))
  expect not is_allowed("ann", db => db.buyers.put("ann", "birch"))
}

test "only its own buyers change a distributor's request" {
  expect is_allowed("ann", db => db.requests.put((2, "alder"), asking("alder", 5)))
  expect not is_allowed(
    each("bo", "pat", ""),
    db => db.requests.put((2, "alder"), asking("alder", 5)),
  )
  expect not is_allowed("ann", db => db.requests.put((2, "alder"), asking("birch", 5)))
}

test "requests lock when the week closes" {
  expect not is_allowed("ann", db => db.requests.put((each(1, 3), "alder"), asking("alder", 5)))
  expect not is_allowed("ann", db => db.requests.remove((1, "alder")))
}

test "only a planner changes a plan, and only while its week is open" {
  plan = Private(factory_id, Plan { supply: 5 })
  expect is_allowed("pat", db => db.plans.put(2, plan))
  expect not is_allowed("ann", db => db.plans.put(2, plan))
  expect not is_allowed("pat", db => db.plans.put(each(1, 3), plan))
}
