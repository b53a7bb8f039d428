// Who may see and do what. An export that takes `Staff` is for planners and admins alone. Private
// rows can only be opened here and in audit.stet, as a claim in main.stet makes sure.
import calls
import time
import server/backend { Staff, User }
import server/private_rows { Private }
import ../share/rationing { Cases }
import ../share/sheet { Line, Request }
import ./roles { Role }
import ./state { Closing, Distributor, Plan, Product, State, Submission, factory_id }

// ## Planners

pub fn distributor(db: State, _planner: Staff, id: Str) -> Distributor {
  db.distributors.get(id) else fail calls.not_found("There's no such distributor.")
}

pub fn product(db: State, _planner: Staff, id: Str) -> Product {
  db.products.get(id) else fail calls.not_found("There's no such product.")
}

// A planner may read any private row.
pub fn open<T>(_planner: Staff, stored: Private<T>) -> read T {
  from stored

  stored.read(private_rows.read_as(stored.owner)) else panic("that's its owner")
}

// The open week's plan.
pub fn plan(db: State, planner: Staff) -> Plan {
  stored = db.plans.get(db.open_week) else return Plan {}
  open(planner, stored)
}

// A distributor's request for the open week.
pub fn request(db: State, planner: Staff, distributor_id: Str) -> Request? {
  stored = try db.requests.get((db.open_week, distributor_id))
  open(planner, stored).request
}

pub fn closing(db: State, planner: Staff, week: Int) -> Closing? {
  stored = try db.closings.get(week)
  open(planner, stored)
}

// ## Buyers

// Someone who buys for this distributor. Only this module can make one.
pub check Buyer { pub readonly distributor_id: Text }

pub fn as_buyer(db: State, user: User) -> Buyer? {
  claim if result is some(buyer) { db.buyers.row(user.id) == buyer.distributor_id }
  claim (result is none) == (user.role != Role.buyer.rank() or db.buyers.row(user.id) is none)

  if user.role != Role.buyer.rank() { return none }
  Buyer { distributor_id: try db.buyers.get(user.id) }
}

// The page says which distributor it was showing, since a planner may have moved the buyer since.
pub fn buyer_for(db: State, user: User, distributor_id: Str) -> Buyer {
  if as_buyer(db, user) is some(buyer) and buyer.distributor_id == distributor_id { return buyer }
  fail calls.forbidden("Only this distributor's own buyers can change its request.")
}

pub fn Buyer.distributor(self, db: State) -> Distributor {
  db.distributors.get(@distributor_id) else panic("a distributor is never removed")
}

pub fn Buyer.submission(self, db: State, week: Int) -> Submission? {
  stored = try db.requests.get((week, @distributor_id))
  stored.read(private_rows.read_as(@distributor_id))
}

// The part of the open week's plan that a buyer may see. It leaves out the supply, since with few
// distributors that would give away the others' allotments.
pub data Terms {
  minimum: Cases = 0,
  standing_minimum: Cases = 0,
  closes_on: time.Date? = none,
  notice: Text = "",
}

pub fn Buyer.terms(self, db: State) -> Terms {
  stored = db.plans.get(db.open_week) else return Terms {}
  whole = stored.read(private_rows.read_as(factory_id)) else panic("the factory owns every plan")
  Terms {
    minimum: whole.minimum_for(@distributor_id),
    standing_minimum: whole.standing_minimum_for(@distributor_id),
    closes_on: whole.closes_on,
    notice: whole.notice,
  }
}

// A distributor's own part of a closed week.
pub data Allotment { week: Int, closed_at: Moment, line: Line }

pub fn Buyer.allotment(self, db: State, week: Int) -> Allotment? {
  claim if result is some(own) { own.line.entry.distributor_id == @distributor_id }

  stored = try db.closings.get(week)
  whole = stored.read(private_rows.read_as(factory_id)) else panic("the factory owns every closing")
  Allotment { week, closed_at: whole.at, line: try whole.split.line_for(@distributor_id) }
}
