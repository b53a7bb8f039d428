// A planner's side of the open week: the output, the minimums and cuts, and everyone's needs.
import calls { Edit }
import time
import server/backend { Staff, Tx }
import ../share/rationing { Cases }
import ../share/sheet { Entry }
import ./access
import ./audit
import ./distributors
import ./state { Plan, State, WeekPlan, first_product_id }

pub type Notice = state.Notice

pub data Minimum { key distributor_id: Text, standing: Cases?, cut: Cases? }

// A plan as its form has it, with a row for each distributor that takes part.
pub data Details { supply: Cases?, closes_on: time.Date?, notice: Notice, minimums: List<Minimum> }

// The page works out its preview from `entries`, which are in line for odd cases.
pub data OpenWeek {
  number: Int,
  plan: Details,
  entries: List<Entry>,
  names: Map<Text, Text>,
  left_last_week: Cases,
}

export query this_week(planner: Staff, db: State) -> OpenWeek {
  OpenWeek {
    number: db.open_week,
    plan: details(db, access.week_plan(db, planner)),
    entries: entries(db, planner, first_product_id),
    names: distributors.names(db),
    left_last_week: access.split(db, planner, db.last_week(), first_product_id)?.left_over else 0,
  }
}

export mutation save(
  planner: Staff,
  edit db: State,
  edit tx: Tx,
  week: Int,
  change: Edit<Details>,
) -> Details {
  db.check_is_open(week)
  saved = access.week_plan(db, planner)
  typed = change.over(details(db, saved))
  if typed.closes_on != saved.closes_on and typed.closes_on is some(day) {
    check_is_ahead(day, tx.now)
  }

  minimums = by_distributor(db, typed.minimums, row => row.standing)
  cuts = by_distributor(db, typed.minimums, row => row.cut)
  check_cuts(db, planner, minimums, cuts)
  if typed.supply is some(supply) {
    check_can_be_met(state.total_after_cuts(minimums, cuts), supply)
  }

  var changed = WeekPlan { ..saved, closes_on: typed.closes_on, notice: typed.notice }
  changed.plans[first_product_id] = Plan { supply: typed.supply, minimums, cuts }
  db.set_week_plan(changed)
  details(db, changed)
}

// What each distributor that takes part needs and is guaranteed, in line for odd cases.
pub fn entries(db: State, planner: Staff, product_id: Str) -> List<Entry> {
  claim if db.is_valid() {
    audit.are_as_saved(db, product_id, access.plan(db, planner, product_id), result)
  }

  claim result.all_distinct(entry => entry.distributor_id)
  claim result.sum(entry => entry.minimum) <= state.total_after_cuts(
    access.plan(db, planner, product_id).minimums,
    access.plan(db, planner, product_id).cuts,
  )

  plan = access.plan(db, planner, product_id)
  previous = access.split(db, planner, db.last_week(), product_id)
  in_line = previous?.next_in_line(db.active_distributors()) else db.active_distributors()
  proof minimums_are_counted_once(plan.minimums.entry_list(), plan.cuts, in_line)
  prove every id in in_line {
    plan.minimum_for(id) == after_cut(plan.minimums.entry_list(), plan.cuts, id)
  }

  prove in_line.sum(id => plan.minimum_for(id)) <= state.total_after_cuts(plan.minimums, plan.cuts)
  in_line.map(id => Entry {
    distributor_id: id,
    carried: previous?.line_for(id)?.unmet() else 0,
    request: access.request(db, planner, id, product_id),
    minimum: plan.minimum_for(id),
  })
}

// So minimums that were accepted can be met, whoever takes part.
proof fn minimums_are_counted_once(
  minimums: [MapEntry<Text, Cases>],
  cuts: Map<Text, Cases>,
  ids: [Text],
) {
  require ids.all_distinct(id => id) and minimums.all_distinct(it => it.key)
  claim ids.sum(id => after_cut(minimums, cuts, id))
    <= minimums.sum(it => cuts.get(it.key) else it.value)

  if ids.size > 0 {
    rest = map_without_key(minimums, ids[0])
    minimums_are_counted_once(rest, cuts, ids[1..])
    sum_same(ids[1..], id => after_cut(minimums, cuts, id), id => after_cut(rest, cuts, id))
  }
}

spec fn after_cut(minimums: [MapEntry<Text, Cases>], cuts: Map<Text, Cases>, id: Text) -> Int {
  standing = map_get(minimums, id) else return 0
  cuts.get(id) else standing
}

fn details(db: State, week: WeekPlan) -> Details {
  plan = week.plan_for(first_product_id)
  Details {
    supply: plan.supply,
    closes_on: week.closes_on,
    notice: week.notice,
    minimums: minimum_rows(db, plan),
  }
}

pub fn minimum_rows(db: State, plan: Plan) -> List<Minimum> {
  db.active_distributors().map(id => Minimum {
    distributor_id: id,
    standing: plan.minimums.get(id),
    cut: plan.cuts.get(id),
  })
}

// Leaves out the blanks, and any row that isn't for a distributor that takes part.
fn by_distributor(db: State, typed: [Minimum], column: fn(Minimum) -> Cases?) -> Map<Text, Cases> {
  var figures = Map<Text, Cases>()
  for row in typed {
    if column(row) is some(cases) and db.is_active(row.distributor_id) {
      figures[row.distributor_id] = cases
    }
  }

  figures
}

fn check_cuts(db: State, planner: Staff, minimums: Map<Text, Cases>, cuts: Map<Text, Cases>) {
  for id, cut in cuts {
    standing = minimums.get(id) else 0
    if cut > standing {
      name = access.distributor(db, planner, id).name
      fail calls.invalid(
        "The cut for {name} is above its standing minimum of {standing.with_commas()}."
      )
    }
  }
}

// This doesn't look at the requests, so no request can make a saved plan impossible to keep.
fn check_can_be_met(total: Int, supply: Cases) {
  if total > supply {
    fail calls.invalid(
      "The minimums come to {total.with_commas()}, which is more than the output of {supply.with_commas()}.",
      field: "supply",
    )
  }
}

// The server doesn't know the planner's time zone, so a day is past once it has ended everywhere.
fn check_is_ahead(day: time.Date, now: Moment) {
  if day < time.date(now - 12h) {
    fail calls.invalid("That closing day has already passed.", field: "closes_on")
  }
}
