// Copies last week's outputs to the products that have none yet.
import server/backend { Staff }
import ../share/rationing { Cases }
import ./access
import ./audit
import ./state { Plan, State, WeekPlan }

// Returns how many were copied. It goes by what's saved when the press arrives, and not by what the
// planner's page showed.
export mutation repeat_outputs(planner: Staff, edit db: State, week: Int) -> Int {
  claim succeeds == (week == old db.open_week)

  // An output that has been entered is never replaced.
  claim every id: Text {
    entered = audit.product_plan(old db, id).supply
    entered is none or audit.product_plan(db, id).supply == entered
  }

  claim differ_only_in_outputs(old db, db)
  claim if succeeds {
    result == (old db).current_products().count(id => is_due(old db, id)) and every id: Text {
      audit.product_plan(db, id).supply
        == if is_due(old db, id) {
          audit.previous_split(old db, id)?.supply
        } else {
          audit.product_plan(old db, id).supply
        }
    }
  }

  db.check_is_open(week)
  var week_plan = access.week_plan(db, planner), copied = 0
  current = db.current_products()
  for at, id in current {
    invariant copied == current[..at].count(it => is_due(db, it))
    invariant identical(week_plan, WeekPlan {
      ..access.week_plan(db, planner),
      plans: week_plan.plans,
    })

    invariant every it: Text {
      has_same_minimums(audit.product_plan(db, it), week_plan.plan_for(it))
    }

    invariant every it: Text {
      week_plan.plan_for(it).supply
        == if current[..at].has(it) and is_due(db, it) {
          audit.previous_split(db, it)?.supply
        } else {
          audit.product_plan(db, it).supply
        }
    }

    supply = output_to_copy(db, planner, id) else continue
    week_plan.plans[id] = Plan { ..access.plan(db, planner, id), supply }
    copied += 1
  }

  // Without these steps, the proof's search takes a minute.
  prove every id: Text { current[..current.size].has(id) == db.is_current(id) }
  spec filled_in = week_plan
  db.set_week_plan(week_plan)
  prove identical(access.week_plan(db, planner), filled_in)
  prove every other: Int {
    other == week or identical(db.plans.row(other), (old db).plans.row(other))
  }

  prove every id: Text {
    identical(audit.product_plan(db, id), filled_in.plan_for(id))
  }

  prove every id: Text {
    identical(audit.product_plan(old db, id), access.week_plan(old db, planner).plan_for(id))
  }

  copied
}

// What a press would give a current product, if anything. Last week's output may not meet this
// week's minimums, as when cuts have just ended. Only a planner can settle that, on its plan.
pub fn output_to_copy(db: State, planner: Staff, product_id: Str) -> Cases? {
  claim if db.is_current(product_id) {
    result
      == if is_due(db, product_id) { audit.previous_split(db, product_id)?.supply } else { none }
  }

  plan = access.plan(db, planner, product_id)
  if plan.supply is not none { return none }
  supply = try access.last_supply(db, planner, product_id)
  if state.total_after_cuts(plan.minimums, plan.cuts) > supply { return none }
  supply
}

// Whether a press should give this product last week's output.
spec fn is_due(db: State, product_id: Text) -> Bool {
  plan = audit.product_plan(db, product_id)
  db.is_current(product_id)
    and plan.supply is none
    and audit.previous_split(db, product_id) is some(split)
    and state.total_after_cuts(plan.minimums, plan.cuts) <= split.supply
}

spec fn differ_only_in_outputs(before: State, after: State) -> Bool {
  (was, now) = (audit.week_plan(before), audit.week_plan(after))
  identical(after, State { ..before, plans: after.plans })
    and (every week: Int {
      week == before.open_week or identical(after.plans.row(week), before.plans.row(week))
    })
    and identical(now, WeekPlan { ..was, plans: now.plans })
    and every id: Text { has_same_minimums(was.plan_for(id), now.plan_for(id)) }
}

spec fn has_same_minimums(was: Plan, now: Plan) -> Bool {
  identical(now.minimums, was.minimums) and identical(now.cuts, was.cuts)
}
