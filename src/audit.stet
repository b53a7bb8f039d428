// The check that `State.rules` makes of each closing. It reads the saved rows for itself, and not
// through the code that gathers a week's entries, so that one slip can't fool both.
import server/private_rows { Private, read_as }
import ../share/sheet { Sheet }
import ./state { Closing, Plan, State, factory_id }

// Whether this is the split of the open week's saved plan and requests, and of the need that the
// week before left unmet. `db` is the State before the closing.
pub fn is_faithful(db: State, stored: Private<Closing>) -> Bool {
  factory = read_as(factory_id)
  closing = stored.read(factory) else return false
  stored_plan = db.plans.get(db.open_week) else return false
  plan = stored_plan.read(factory) else return false
  stored_previous = db.closings.get(db.open_week - 1)
  previous = stored_previous?.read(factory)?.split

  entries = closing.split.lines.map(line => line.entry)
  if entries.map(entry => entry.distributor_id).sorted() != db.active_distributors() {
    return false
  }

  for entry in entries {
    id = entry.distributor_id
    stored_request = db.requests.get((db.open_week, id))
    if entry.request != stored_request?.read(read_as(id))?.request { return false }
    if entry.minimum != (plan.minimums.get(id) else 0) { return false }
    if entry.carried != left_unmet(previous, id) { return false }
  }

  plan.supply is some(supply) and closing.split == sheet.split(supply, entries)
}

fn left_unmet(previous: Sheet?, distributor_id: Str) -> Int {
  split = previous else return 0
  split.lines.sum(line => if line.entry.distributor_id == distributor_id {
    line.entry.need() - line.allotted
  } else {
    0
  })
}
