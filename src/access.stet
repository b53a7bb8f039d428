// Who may see and do what. An export that takes `Staff` is for planners and admins alone.
import calls
import server/backend { Staff }
import ./state { Distributor, State }

pub fn distributor(db: State, _planner: Staff, id: Str) -> Distributor {
  db.distributors.get(id) else fail calls.not_found("There's no such distributor.")
}
