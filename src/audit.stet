// The checks for which `State.rules` has to look inside private rows. They read the saved rows for
// themselves, and not through the code that gathers a week's entries, so that one slip can't fool
// both.
import server/private_rows { Private, read_as }
import ../share/sheet { Entry, Sheet }
import ./state { Closing, Plan, State, Submission, factory_id }

// Whether this is the split of the open week's saved output among the right entries. `db` is the
// State before the closing.
pub fn is_faithful(db: State, stored: Private<Closing>) -> Bool {
  factory = read_as(factory_id)
  closing = stored.read(factory) else return false
  stored_plan = db.plans.get(db.open_week) else return false
  plan = stored_plan.read(factory) else return false
  entries = closing.split.lines.map(line => line.entry)
  are_as_saved(db, plan, entries)
    and plan.supply is some(supply)
    and closing.split == sheet.split(supply, entries)
}

// Whether these have this week's minimums and the saved requests, and the line and the unmet need
// that the week before left.
pub fn are_as_saved(db: State, plan: Plan, entries: [Entry]) -> Bool {
  previous = previous_split(db)
  taking_part = db.active_distributors()
  in_line = if previous is some(split) { split.next_in_line(taking_part) } else { taking_part }
  entries.map(entry => entry.distributor_id) == in_line
    and entries.all(entry => is_as_saved(db, plan, previous, entry))
}

fn is_as_saved(db: State, plan: Plan, previous: Sheet?, entry: Entry) -> Bool {
  id = entry.distributor_id
  stored_request = db.requests.get((db.open_week, id))
  entry.request == stored_request?.read(read_as(id))?.request
    and entry.minimum == (plan.cuts.get(id) else plan.minimums.get(id) else 0)
    and entry.carried == left_unmet(previous, id)
}

// Whether this request for the open week keeps no more than the week before left unmet.
pub fn keeps_only_carried(db: State, stored: Private<Submission>) -> Bool {
  submission = stored.read(read_as(stored.owner)) else return false
  submission.request.kept_cases <= left_unmet(previous_split(db), stored.owner)
}

// Whether the week that has just opened has the last one's standing minimums, and no cuts.
pub fn carries_minimums_on(before: State, after: State) -> Bool {
  opened = open_plan(after)
  opened.minimums == open_plan(before).minimums and opened.cuts.is_empty()
}

pub fn has_no_minimum(db: State, distributor_id: Str) -> Bool {
  plan = open_plan(db)
  not plan.minimums.has(distributor_id) and not plan.cuts.has(distributor_id)
}

fn open_plan(db: State) -> Plan {
  stored = db.plans.get(db.open_week) else return Plan {}
  stored.read(read_as(stored.owner)) else panic("that's its owner")
}

pub fn previous_split(db: State) -> Sheet? {
  stored = try db.closings.get(db.open_week - 1)
  stored.read(read_as(factory_id))?.split
}

fn left_unmet(previous: Sheet?, distributor_id: Str) -> Int {
  split = previous else return 0
  line = split.lines.first_where(it => it.entry.distributor_id == distributor_id) else return 0
  line.entry.need() - line.allotted
}
