// A second reading of the saved rows, which `State.rules` and the claims of other modules judge the
// server by. It doesn't go through access.stet, or the code that gathers a week's entries, so that
// one slip can't fool both. It opens private rows for anyone, so no export may call it.
import server/private_rows { Private, read_as }
import ../share/sheet { Entry, Sheet }
import ./state { Closing, Plan, Product, State, Submission, WeekPlan, factory_id }

// Whether this has the right split of each current product, and of no other. `db` is the State
// before the closing.
pub fn is_faithful(db: State, stored: Private<Closing>) -> Bool {
  closing = stored.read(read_as(factory_id)) else return false
  has_every_product(db, closing.splits) and first_wrong(db, closing.splits) is none
}

fn has_every_product(db: State, splits: Map<Text, Sheet>) -> Bool {
  claim result == every id: Text { splits.has(id) or not db.is_current(id) }

  db.current_products().all(id => splits.has(id))
}

// The first product that isn't current, or whose split is wrong.
pub fn first_wrong(db: State, splits: Map<Text, Sheet>) -> Text? {
  claim if result is some(id) {
    splits.has(id)
      and (not db.is_current(id)
        or (is_faithful_split(db, id, splits[id]) returns _
          and not is_faithful_split(db, id, splits[id])))
  } else {
    every id, split in splits { db.is_current(id) and is_faithful_split(db, id, split) }
  }

  for product_id, split in splits {
    if not db.is_current(product_id) or not is_faithful_split(db, product_id, split) {
      return product_id
    }
  }

  none
}

// Whether this is the split of a product's saved output among the right entries.
pub fn is_faithful_split(db: State, product_id: Str, split: Sheet) -> Bool {
  plan = product_plan(db, product_id)
  entries = split.lines.map(line => line.entry)
  are_as_saved(db, product_id, plan, entries)
    and plan.supply is some(supply)
    and split == sheet.split(supply, entries)
}

// Whether these have this week's minimums and the saved requests, and the line and the unmet need
// that the week before left.
pub fn are_as_saved(db: State, product_id: Str, plan: Plan, entries: [Entry]) -> Bool {
  previous = previous_split(db, product_id)
  taking_part = db.taking_part(product_id)
  in_line = if previous is some(split) { split.next_in_line(taking_part) } else { taking_part }
  entries.map(entry => entry.distributor_id) == in_line
    and entries.all(entry => is_as_saved(db, product_id, plan, previous, entry))
}

fn is_as_saved(db: State, product_id: Str, plan: Plan, previous: Sheet?, entry: Entry) -> Bool {
  id = entry.distributor_id
  stored_request = db.requests.get((db.open_week, id, product_id))
  entry.request == stored_request?.read(read_as(id))?.request
    and entry.minimum == (plan.cuts.get(id) else plan.minimums.get(id) else 0)
    and entry.carried == left_unmet(previous, id)
}

// Whether this request for the open week keeps no more than the week before left unmet.
pub fn keeps_only_carried(db: State, product_id: Str, stored: Private<Submission>) -> Bool {
  submission = stored.read(read_as(stored.owner)) else return false
  submission.request.kept_cases <= carried(db, product_id, stored.owner)
}

pub fn carried(db: State, product_id: Str, distributor_id: Str) -> Int {
  left_unmet(previous_split(db, product_id), distributor_id)
}

// Whether the week that has just opened has the last one's standing minimums, and no cuts.
pub fn carries_minimums_on(before: State, after: State) -> Bool {
  (closed, opened) = (week_plan(before), week_plan(after))
  closed.plans.all((product_id, plan) => plan.minimums.is_empty() or opened.plans.has(product_id))
    and opened.plans.all((product_id, plan) => {
      plan.minimums == closed.plan_for(product_id).minimums and plan.cuts.is_empty()
    })
}

pub fn has_no_minimum(db: State, distributor_id: Str) -> Bool {
  week_plan(db).plans
    .all((_, plan) => not plan.minimums.has(distributor_id) and not plan.cuts.has(distributor_id))
}

// Whether nobody who has just lost this product is left with a minimum or a cut for it.
pub fn ends_minimums_with_offer(before: State, after: State, product_id: Str) -> Bool {
  plan = product_plan(after, product_id)
  (plan.minimums.keys() + plan.cuts.keys()).all(
    id => after.is_offered(product_id, id) or not before.is_offered(product_id, id)
  )
}

// Whether those who knew of a product still do, and only its offer tells anyone else.
pub fn remembers_offers(db: State, was: Product?, now: Product) -> Bool {
  earlier = was else return now.once_offered.is_empty()
  now.once_offered.all(id => earlier.is_known_to(id))
    and db.distributors.all().keys().all(id => now.is_known_to(id) or not earlier.is_known_to(id))
}

fn contents<T>(stored: Private<T>) -> read T {
  from stored

  stored.read(read_as(stored.owner)) else panic("that's its owner")
}

// The open week's plans.
pub fn week_plan(db: State) -> WeekPlan {
  stored = db.plans.get(db.open_week) else return WeekPlan {}
  contents(stored)
}

// A product's plan for the open week.
pub fn product_plan(db: State, product_id: Str) -> Plan {
  db.plans.read(db.open_week, stored => contents(stored).plan_for(product_id)) else Plan {}
}

pub fn previous_split(db: State, product_id: Str) -> Sheet? {
  try db.closings.read(db.open_week - 1, stored => copy contents(stored).splits.get(product_id))
}

fn left_unmet(previous: Sheet?, distributor_id: Str) -> Int {
  split = previous else return 0
  line = split.lines.first_where(it => it.entry.distributor_id == distributor_id) else return 0
  line.entry.need() - line.allotted
}
