// These tests break each rule in `State.rules` on purpose. The mutations never do, so nothing else
// would notice if a rule were weakened or removed.

import ../share/sheet { Entry, Line }

const flour = first_product_id

// Ann buys for Alder and Bo for Birch. In week 1, Alder asked for 10 cases and got 4. Week 2 is
// open, with an output of 8 and a minimum of 2 for Birch, which has asked for 9.
fn sample_state() -> State {
  var sample = State { open_week: 2 }
  for (buyer, id) in [("ann", "alder"), ("bo", "birch")] {
    sample.distributors.put(id, Distributor { name: id })
    sample.buyers.put(buyer, id)
  }

  sample.products.put(flour, Product { name: "Flour", offer: :everyone })
  sample.requests.put((1, "alder", flour), asking("alder", 10))
  sample.closings.put(1, closed(sheet.split(4, [entry("alder", 0, 10, 0)])))
  sample.plans.put(2, planned(Plan { supply: 8, minimums: for_birch(2) }))
  sample.requests.put((2, "birch", flour), asking("birch", 9))
  sample
}

fn for_birch(cases: Cases) -> Map<Text, Cases> { Map.of(["birch"], id => (Text(id), cases)) }

fn asking(owner: Str, new_cases: Int, kept_cases: Int = 0) -> Private<Submission> {
  request = Request { new_cases, kept_cases }
  Private(owner, Submission { request, buyer_id: "", at: Moment.epoch() })
}

fn entry(distributor_id: Str, carried: Cases, asked: Cases?, minimum: Cases) -> Entry {
  request = asked.map(new_cases => Request { new_cases, kept_cases: 0 })
  Entry { distributor_id, carried, request, minimum }
}

fn for_flour<T: Copy + Owned>(value: T) -> Map<Text, T> {
  Map.of([flour], id => (Text(id), copy value))
}

fn planned(plan: Plan) -> Private<WeekPlan> {
  Private(factory_id, WeekPlan { plans: for_flour(plan) })
}

fn closed(split: Sheet) -> Private<Closing> {
  Private(factory_id, Closing { splits: for_flour(split), planner_id: "pat", at: Moment.epoch() })
}

// Pat is the planner, and everyone else has a buyer's rank.
fn is_allowed(user_id: Str, make_edit: fn(edit State)) -> Bool {
  is_allowed_from(sample_state(), user_id, make_edit)
}

fn is_allowed_from(before: State, user_id: Str, make_edit: fn(edit State)) -> Bool {
  broken_rule(before, user_id, make_edit) is none
}

fn broken_rule(before: State, user_id: Str, make_edit: fn(edit State)) -> Text? {
  role = if user_id == "pat" { Role.planner } else { Role.buyer }
  var after = copy before, tx = saved_state.fake_tx(user_id, Moment.epoch(), role.rank())
  make_edit(edit after)
  saved_state.run_rules(before, after, edit tx)
  tx.broken_rule.map(rule => Text(rule.text()))
}

test "only a planner can set someone else's name" {
  expect is_allowed(each("ann", "pat"), db => db.names.put("ann", "Ann"))
  expect not is_allowed("bo", db => db.names.put("ann", "Ann"))
}

test "only a planner lists distributors and their buyers" {
  expect is_allowed("pat", db => db.distributors.put("dune", Distributor { name: "Dune" }))
  expect not is_allowed("ann", db => db.distributors.put("dune", Distributor { name: "Dune" }))
  expect is_allowed("pat", db => db.buyers.put("ann", "birch"))
  expect not is_allowed("ann", db => db.buyers.put("ann", "birch"))
}

test "only a planner changes the products, though the server may add the first" {
  oats = Product { name: "Oats", offer: :everyone }
  expect is_allowed("pat", db => db.products.put(each(flour, "oats"), oats))
  expect not is_allowed(each("ann", ""), db => db.products.put(each(flour, "oats"), oats))
  expect is_allowed_from(State {}, "", db => db.products.put(first_product_id, first_product))
}

test "only its own buyers change a distributor's request" {
  expect is_allowed("ann", db => db.requests.put((2, "alder", flour), asking("alder", 5)))
  expect not is_allowed(
    each("bo", "pat", ""),
    db => db.requests.put((2, "alder", flour), asking("alder", 5)),
  )
  expect not is_allowed("ann", db => db.requests.put((2, "alder", flour), asking("birch", 5)))
}

test "a planner can't change a request, even if they're listed as its buyer" {
  var before = sample_state()
  before.buyers.put("pat", "alder")
  expect broken_rule(before, "pat", db => db.requests.put((2, "alder", flour), asking("alder", 5)))
    == "a planner can't change a request"
}

test "a retired distributor's request can't change" {
  var before = sample_state()
  before.distributors.put("birch", Distributor { name: "Birch", is_retired: true })
  expect broken_rule(before, "bo", db => db.requests.put((2, "birch", flour), asking("birch", 5)))
    == "a retired distributor's request can't change"
  expect is_allowed_from(
    before,
    "ann",
    db => db.requests.put((2, "alder", flour), asking("alder", 5)),
  )
}

test "a buyer keeps no more cases than were carried" {
  expect is_allowed(
    "ann",
    db => db.requests.put((2, "alder", flour), asking("alder", 5, kept_cases: 6)),
  )
  for (buyer, id, kept_cases) in [("ann", "alder", 7), ("bo", "birch", 1)] {
    expect broken_rule(
      sample_state(),
      buyer,
      db => db.requests.put((2, id, flour), asking(id, 0, kept_cases: kept_cases)),
    ) == "a buyer keeps no more cases than were carried"
  }
}

test "requests lock when the week closes" {
  expect not is_allowed(
    "ann",
    db => db.requests.put((each(1, 3), "alder", flour), asking("alder", 5)),
  )
  expect not is_allowed("ann", db => db.requests.remove((1, "alder", flour)))
}

test "only a planner changes a plan, and only while its week is open" {
  plan = planned(Plan { supply: 5 })
  expect is_allowed("pat", db => db.plans.put(2, plan))
  expect not is_allowed("ann", db => db.plans.put(2, plan))
  expect not is_allowed("pat", db => db.plans.put(each(1, 3), plan))
}

fn alder() -> Entry { entry("alder", 6, none, 0) }
fn birch() -> Entry { entry("birch", 0, 9, 2) }
fn true_split() -> Sheet { sheet.split(8, [alder(), birch()]) }

fn close(edit db: State, split: Sheet, standing: Cases = 2) {
  db.closings.put(2, closed(split))
  db.open_week = 3
  db.plans.put(3, planned(Plan { minimums: for_birch(standing) }))
}

test "a closed week is never changed" {
  expect not is_allowed("pat", db => db.closings.remove(1))
  expect not is_allowed("pat", db => db.closings.put(1, closed(true_split())))
}

test "only a planner closes a week, which opens the next" {
  expect is_allowed("pat", db => close(edit db, true_split()))
  expect not is_allowed("ann", db => close(edit db, true_split()))
  expect not is_allowed("pat", db => db.open_week = each(1, 3))
  expect not is_allowed("pat", db => db.closings.put(2, closed(true_split())))
}

test "a week is split from what was saved and carried over" {
  favored = [Line { entry: alder(), allotted: 6 }, Line { entry: birch(), allotted: 2 }]
  wrong_splits = [
    Sheet { supply: 8, lines: favored, left_over: 0 },
    sheet.split(9, [alder(), birch()]),
    sheet.split(8, [birch()]),
    sheet.split(8, [alder(), alder(), birch()]),
    sheet.split(8, [Entry { ..alder(), carried: 5 }, birch()]),
    sheet.split(8, [alder(), Entry { ..birch(), request: none }]),
    sheet.split(8, [alder(), Entry { ..birch(), minimum: 0 }]),
  ]

  for split in wrong_splits { expect not is_allowed("pat", db => close(edit db, split)) }
}

test "a week is split from the cut, where there is one" {
  var before = sample_state()
  before.plans.put(2, planned(Plan { supply: 8, minimums: for_birch(5), cuts: for_birch(2) }))

  uncut = sheet.split(8, [alder(), Entry { ..birch(), minimum: 5 }])
  expect is_allowed_from(before, "pat", db => close(edit db, true_split(), standing: 5))
  expect not is_allowed_from(before, "pat", db => close(edit db, uncut, standing: 5))
}

test "a closing keeps the standing minimums, and ends the cuts" {
  wrong_plans = [
    Plan {},
    Plan { minimums: for_birch(1) },
    Plan { minimums: for_birch(2), cuts: for_birch(1) },
  ]

  for plan in wrong_plans {
    broken = broken_rule(sample_state(), "pat", db => {
      close(edit db, true_split())
      db.plans.put(db.open_week, planned(plan))
    })

    expect broken == "a closing keeps the standing minimums, and ends the cuts"
  }
}

fn retire_birch(edit db: State, plan: Plan) {
  db.distributors.put("birch", Distributor { name: "Birch", is_retired: true })
  db.plans.put(db.open_week, planned(plan))
}

test "retirement ends a standing minimum and its cut" {
  expect is_allowed("pat", db => retire_birch(edit db, Plan {}))
  for plan in [Plan { minimums: for_birch(2) }, Plan { cuts: for_birch(0) }] {
    expect broken_rule(sample_state(), "pat", db => retire_birch(edit db, plan))
      == "retirement ends a standing minimum and its cut"
  }
}

fn for_alder_alone() -> Product {
  Product { name: "Flour", offer: :only(["alder"]), once_offered: ["birch"] }
}

test "taking a product away ends its standing minimum and cut" {
  for plan in [Plan {}, Plan { minimums: for_birch(2) }, Plan { cuts: for_birch(0) }] {
    broken = broken_rule(sample_state(), "pat", db => {
      db.products.put(flour, for_alder_alone())
      db.plans.put(2, planned(plan))
    })

    expect broken
      == if plan != Plan {} {
        "taking a product away ends its standing minimum and cut"
      } else {
        none
      }
  }
}

test "a distributor that isn't offered a product can't ask for it, or be in its split" {
  var before = sample_state()
  before.products.put(flour, for_alder_alone())
  expect broken_rule(before, "bo", db => db.requests.put((2, "birch", flour), asking("birch", 5)))
    == "a request only changes while its product is offered"
  expect is_allowed_from(before, "pat", db => close(edit db, sheet.split(8, [alder()])))
  expect not is_allowed_from(before, "pat", db => close(edit db, true_split()))
}

test "the last current product isn't discontinued" {
  discontinued = Product {
    name: "Flour",
    offer: :everyone,
    is_discontinued: true,
    once_offered: ["alder", "birch"],
  }

  expect broken_rule(sample_state(), "pat", db => db.products.put(flour, discontinued))
    == "the last current product isn't discontinued"
}

test "a product is known to just those that were offered it" {
  (id, product) =
    each(("gold", for_alder_alone()), (flour, Product { ..for_alder_alone(), once_offered: [] }))
  expect broken_rule(sample_state(), "pat", db => db.products.put(id, product))
    == "a product is known to just those that were offered it"
}

test "a closing has every product, each from its own figures" {
  var before = sample_state()
  before.products.put("oats", Product { name: "Oats", offer: :everyone })
  var plans = for_flour(Plan { supply: 8, minimums: for_birch(2) })
  plans["oats"] = Plan { supply: 8 }
  before.set_week_plan(WeekPlan { plans })
  true_oats = sheet.split(8, [entry("alder", 0, none, 0), entry("birch", 0, none, 0)])
  oats: Sheet? = each(true_oats, true_split(), none)
  var splits = for_flour(true_split())
  if oats is some(split) { splits["oats"] = split }
  is_saved = is_allowed_from(before, "pat", db => {
    close(edit db, true_split())
    db.closings.put(2, Private(factory_id, Closing {
      splits,
      planner_id: "pat",
      at: Moment.epoch(),
    }))
  })

  expect is_saved == (oats == true_oats)
}

test "a closing can't give the odd case to the same distributor again" {
  var before = sample_state()
  week_1 = sheet.split(5, [entry("alder", 0, 9, 0), entry("birch", 0, 9, 0)])
  expect week_1.lines.map(line => line.allotted) == [3, 2]
  before.closings.put(1, closed(week_1))
  (had_it, waited) = (alder(), Entry { ..birch(), carried: 7 })
  expect is_allowed_from(before, "pat", db => close(edit db, sheet.split(8, [waited, had_it])))
  expect not is_allowed_from(before, "pat", db => close(edit db, sheet.split(8, [had_it, waited])))
}

test "a closing can't put a newcomer first, or take the first week's line out of order" {
  expect not is_allowed("pat", db => close(edit db, sheet.split(8, [birch(), alder()])))

  var before = sample_state()
  before.closings.remove(1)
  oldest = Entry { ..alder(), carried: 0 }
  expect is_allowed_from(before, "pat", db => close(edit db, sheet.split(8, [oldest, birch()])))
  expect not is_allowed_from(before, "pat", db => close(edit db, sheet.split(8, [birch(), oldest])))
}

// ## Invariants

test "even a planner can't save rows that don't fit together" {
  before = sample_state()
  expect broken_rule(before, "pat", db => db.plans.put(2, Private("alder", WeekPlan {})))
    == "a plan belongs to the factory"
  expect broken_rule(before, "pat", db => db.buyers.put("ann", "dune"))
    == "a buyer's distributor exists"
  expect broken_rule(before, "pat", db => db.distributors.remove("alder"))
    == "a distributor is never removed"
  var with_oats = sample_state()
  with_oats.products.put("oats", Product { name: "Oats", offer: :everyone })
  expect broken_rule(with_oats, "pat", db => db.products.remove("oats"))
    == "a product is never removed"
}
