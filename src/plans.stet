// A planner's side of one product's open week: the output, the minimums and cuts, and everyone's
// needs.
import calls { Edit }
import json { Json }
import server/backend { Staff }
import ../share/rationing { Cases }
import ../share/sheet { Entry }
import ./access
import ./audit
import ./naming
import ./state { Plan, State }

pub data Minimum { key distributor_id: Text, standing: Cases?, cut: Cases? }

// A plan as its form has it, with a row for each distributor that takes part.
pub data Details { supply: Cases?, minimums: List<Minimum> }

pub Minimum is Json
pub Details is Json

// The page works out its preview from `entries`, which are in line for odd cases.
pub data OpenWeek {
  number: Int,
  product: Text,
  plan: Details,
  entries: List<Entry>,
  names: Map<Text, Text>,
  left_last_week: Cases,
}

export query this_week(planner: Staff, db: State, product_id: Text) -> OpenWeek {
  OpenWeek {
    number: db.open_week,
    product: access.current_product(db, planner, product_id).name,
    plan: details(db, product_id, access.plan(db, planner, product_id)),
    entries: entries(db, planner, product_id),
    names: naming.names(db, :distributor),
    left_last_week: access.split(db, planner, db.last_week(), product_id)?.left_over else 0,
  }
}

export mutation save(
  planner: Staff,
  edit db: State,
  week: Int,
  product_id: Text,
  change: Edit<Details>,
) -> Details {
  db.check_is_open(week)
  _ = access.current_product(db, planner, product_id)
  typed = change.over(details(db, product_id, access.plan(db, planner, product_id)))
  minimums = by_distributor(db, product_id, typed.minimums, row => row.standing)
  cuts = by_distributor(db, product_id, typed.minimums, row => row.cut)
  check_cuts(db, planner, minimums, cuts)
  if typed.supply is some(supply) {
    check_can_be_met(state.total_after_cuts(minimums, cuts), supply)
  }

  plan = Plan { supply: typed.supply, minimums, cuts }
  put(edit db, planner, product_id, plan)
  details(db, product_id, plan)
}

// Replaces one product's plan for the open week.
pub fn put(edit db: State, planner: Staff, product_id: Str, plan: Plan) {
  claim identical(access.plan(db, planner, product_id), plan)

  var week_plan = access.week_plan(db, planner)
  week_plan.plans[product_id] = plan
  db.set_week_plan(week_plan)
}

// What each distributor that takes part needs and is guaranteed, in line for odd cases.
pub fn entries(db: State, planner: Staff, product_id: Str) -> List<Entry> {
  claim if db.is_valid() {
    audit.are_as_saved(db, product_id, access.plan(db, planner, product_id), result)
  }

  claim result.all_distinct(entry => entry.distributor_id)
  claim result.sum(entry => entry.minimum) <= state.total_after_cuts(
    access.plan(db, planner, product_id).minimums,
    access.plan(db, planner, product_id).cuts,
  )

  plan = access.plan(db, planner, product_id)
  previous = access.split(db, planner, db.last_week(), product_id)
  taking_part = db.taking_part(product_id)
  in_line = previous?.next_in_line(taking_part) else taking_part
  proof minimums_are_counted_once(plan.minimums.entry_list(), plan.cuts, in_line)
  prove every id in in_line {
    plan.minimum_for(id) == after_cut(plan.minimums.entry_list(), plan.cuts, id)
  }

  prove in_line.sum(id => plan.minimum_for(id)) <= state.total_after_cuts(plan.minimums, plan.cuts)
  in_line.map(id => Entry {
    distributor_id: id,
    carried: previous?.line_for(id)?.unmet() else 0,
    request: access.request(db, planner, id, product_id),
    minimum: plan.minimum_for(id),
  })
}

// So minimums that were accepted can be met, whoever takes part.
proof fn minimums_are_counted_once(
  minimums: [MapEntry<Text, Cases>],
  cuts: Map<Text, Cases>,
  ids: [Text],
) {
  require ids.all_distinct(id => id) and minimums.all_distinct(it => it.key)
  claim ids.sum(id => after_cut(minimums, cuts, id))
    <= minimums.sum(it => cuts.get(it.key) else it.value)

  if ids.size > 0 {
    rest = map_without_key(minimums, ids[0])
    minimums_are_counted_once(rest, cuts, ids[1..])
    sum_same(ids[1..], id => after_cut(minimums, cuts, id), id => after_cut(rest, cuts, id))
  }
}

spec fn after_cut(minimums: [MapEntry<Text, Cases>], cuts: Map<Text, Cases>, id: Text) -> Int {
  standing = map_get(minimums, id) else return 0
  cuts.get(id) else standing
}

pub fn details(db: State, product_id: Str, plan: Plan) -> Details {
  rows = db.taking_part(product_id).map(id => Minimum {
    distributor_id: id,
    standing: plan.minimums.get(id),
    cut: plan.cuts.get(id),
  })

  Details { supply: plan.supply, minimums: rows }
}

// Leaves out the blanks, and any row that isn't for a distributor that takes part.
fn by_distributor(
  db: State,
  product_id: Str,
  typed: [Minimum],
  column: fn(Minimum) -> Cases?,
) -> Map<Text, Cases> {
  var figures = Map<Text, Cases>()
  for row in typed {
    if column(row) is some(cases) and db.takes_part(product_id, row.distributor_id) {
      figures[row.distributor_id] = cases
    }
  }

  figures
}

fn check_cuts(db: State, planner: Staff, minimums: Map<Text, Cases>, cuts: Map<Text, Cases>) {
  for id, cut in cuts {
    standing = minimums.get(id) else 0
    if cut > standing {
      name = access.distributor(db, planner, id).name
      fail calls.invalid(
        "The cut for {name} is above its standing minimum of {standing.with_commas()}."
      )
    }
  }
}

// This doesn't look at the requests, so no request can make a saved plan impossible to keep.
fn check_can_be_met(total: Int, supply: Cases) {
  if total > supply {
    fail calls.invalid(
      "The minimums come to {total.with_commas()}, which is more than the output of {supply.with_commas()}.",
      field: "supply",
    )
  }
}
