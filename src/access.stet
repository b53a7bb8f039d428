// Who may see and do what. An export that takes `Staff` is for planners and admins alone. Private
// rows can only be opened here, as a claim in main.stet makes sure.
import calls
import server/backend { Staff, User }
import server/private_rows { Private }
import ./roles { Role }
import ./state { Distributor, State, Submission }

// ## Planners

pub fn distributor(db: State, _planner: Staff, id: Str) -> Distributor {
  db.distributors.get(id) else fail calls.not_found("There's no such distributor.")
}

// ## Buyers

// Someone who buys for this distributor. Only this module can make one.
pub check Buyer { pub readonly distributor_id: Text }

pub fn as_buyer(db: State, user: User) -> Buyer? {
  claim if result is some(buyer) { db.buyers.row(user.id) == buyer.distributor_id }
  claim (result is none) == (user.role != Role.buyer.rank() or db.buyers.row(user.id) is none)

  if user.role != Role.buyer.rank() { return none }
  Buyer { distributor_id: try db.buyers.get(user.id) }
}

// The page says which distributor it was showing, since a planner may have moved the buyer since.
pub fn buyer_for(db: State, user: User, distributor_id: Str) -> Buyer {
  if as_buyer(db, user) is some(buyer) and buyer.distributor_id == distributor_id { return buyer }
  fail calls.forbidden("Only this distributor's own buyers can change its request.")
}

pub fn Buyer.distributor(self, db: State) -> Distributor {
  db.distributors.get(@distributor_id) else panic("a distributor is never removed")
}

pub fn Buyer.submission(self, db: State, week: Int) -> Submission? {
  stored = try db.requests.get((week, @distributor_id))
  stored.read(private_rows.read_as(@distributor_id))
}
