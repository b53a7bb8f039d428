// Copies last week's outputs to the products that have none yet.
import server/backend { Staff }
import ../share/rationing { Cases }
import ./access
import ./state { Plan, State }

// Returns how many were copied. It goes by what's saved when the press arrives, and not by what the
// planner's page showed.
export mutation repeat_outputs(planner: Staff, edit db: State, week: Int) -> Int {
  db.check_is_open(week)
  var week_plan = access.week_plan(db, planner), copied = 0
  for id in db.current_products() {
    supply = output_to_copy(db, planner, id) else continue
    week_plan.plans[id] = Plan { ..access.plan(db, planner, id), supply }
    copied += 1
  }

  if copied > 0 { db.set_week_plan(week_plan) }
  copied
}

// What a press would give a current product, if anything. Last week's output may not meet this
// week's minimums, as when cuts have just ended. Only a planner can settle that, on its plan.
pub fn output_to_copy(db: State, planner: Staff, product_id: Str) -> Cases? {
  plan = access.plan(db, planner, product_id)
  if plan.supply is not none { return none }
  supply = try access.last_supply(db, planner, product_id)
  if state.total_after_cuts(plan.minimums, plan.cuts) > supply { return none }
  supply
}
