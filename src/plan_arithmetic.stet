// Works out a plan's minimums, and what's left of it when a distributor leaves or a week closes.
part of state

// ## One product's plan

pub fn total_after_cuts(minimums: Map<Text, Cases>, cuts: Map<Text, Cases>) -> Int {
  minimums.map((id, standing) => cuts.get(id) else standing).sum()
}

pub fn Plan.standing_minimum_for(self, distributor_id: Str) -> Cases {
  @minimums.get(distributor_id) else 0
}

// This week's minimum.
pub fn Plan.minimum_for(self, distributor_id: Str) -> Cases {
  @cuts.get(distributor_id) else @standing_minimum_for(distributor_id)
}

// Ends the standing minimums and cuts of those that don't stay. It ends both together, since a plan
// with just one of them may not be valid.
pub fn Plan.only_for(self, stays: fn(Text) -> Bool) -> Plan {
  Plan {
    ..self,
    minimums: @minimums.filter((id, _) => stays(id)),
    cuts: @cuts.filter((id, _) => stays(id)),
  }
}

fn Plan.without(self, distributor_id: Str) -> Plan {
  claim result.is_without(self, distributor_id)

  @only_for(id => id != distributor_id)
}

pub spec fn Plan.is_without(self, was: Plan, distributor_id: Str) -> Bool {
  not @minimums.has(distributor_id) and not @cuts.has(distributor_id) and every id: Text {
    id == distributor_id
      or (@minimums.get(id) == was.minimums.get(id) and @cuts.get(id) == was.cuts.get(id))
  }
}

// ## A week's plans

pub fn WeekPlan.plan_for(self, product_id: Str) -> Plan { @plans.get(product_id) else Plan {} }

// Ends a distributor's standing minimums and cuts, for every product.
pub fn WeekPlan.without(self, distributor_id: Str) -> WeekPlan {
  claim every id, plan in result.plans {
    @plans.has(id) and plan.is_without(@plan_for(id), distributor_id)
  }

  claim every id, _ in @plans { result.plans.has(id) }

  WeekPlan {
    ..self,
    plans: Map.of(@plans.keys(), id => (id, @plan_for(id).without(distributor_id))),
  }
}

// What's left of each product's plan when the week closes.
pub fn WeekPlan.standing_plans(self) -> Map<Text, Plan> {
  claim every id, plan in result {
    plan.minimums == @plan_for(id).minimums and plan.cuts.is_empty()
  }

  claim every id, _ in @plans { result.has(id) }

  Map.of(@plans.keys(), id => (id, Plan { minimums: @plan_for(id).minimums, cuts: Map() }))
}
