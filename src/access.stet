// Who may see and do what. An export that takes `Staff` is for planners and admins alone. Private
// rows can only be opened here and in audit.stet, as a claim in main.stet makes sure.
import calls
import time
import unicode
import server/backend { Staff, User }
import server/private_rows { Private }
import ../share/rationing { Cases }
import ../share/sheet { Line, Request, Sheet }
import ./roles { Role }
import ./state { Closing, Distributor, Notice, Plan, Product, State, Submission, WeekPlan }

fn contents<T>(stored: Private<T>) -> read T {
  from stored

  stored.read(private_rows.read_as(stored.owner)) else panic("that's its owner")
}

// ## Planners

pub fn distributor(db: State, _planner: Staff, id: Str) -> Distributor {
  db.distributors.get(id) else fail calls.not_found("There's no such distributor.")
}

pub fn product(db: State, _planner: Staff, id: Str) -> Product {
  db.products.get(id) else fail calls.not_found("There's no such product.")
}

pub fn current_product(db: State, planner: Staff, id: Str) -> Product {
  found = product(db, planner, id)
  if found.is_discontinued { fail calls.not_found("{found.name} has been discontinued.") }
  found
}

// A planner may read any private row.
pub fn unlock<T>(_planner: Staff, stored: Private<T>) -> read T {
  from stored

  contents(stored)
}

pub fn week_plan(db: State, planner: Staff) -> WeekPlan {
  stored = db.plans.get(db.open_week) else return WeekPlan {}
  unlock(planner, stored)
}

// A product's plan for the open week.
pub fn plan(db: State, planner: Staff, product_id: Str) -> Plan {
  db.plans.read(db.open_week, stored => unlock(planner, stored).plan_for(product_id)) else Plan {}
}

// A distributor's request for the open week.
pub fn request(db: State, planner: Staff, distributor_id: Str, product_id: Str) -> Request? {
  stored = try db.requests.get((db.open_week, distributor_id, product_id))
  unlock(planner, stored).request
}

// How a product was split in a closed week, if it was current then.
pub fn split(db: State, planner: Staff, week: Int, product_id: Str) -> Sheet? {
  try db.closings.read(week, stored => copy unlock(planner, stored).splits.get(product_id))
}

// A product's output in the week that has just closed, if it was current then.
pub fn last_supply(db: State, planner: Staff, product_id: Str) -> Cases? {
  try db.closings.read(
    db.last_week(),
    stored => unlock(planner, stored).splits.get(product_id)?.supply,
  )
}

pub fn closing(db: State, planner: Staff, week: Int) -> Closing? {
  stored = try db.closings.get(week)
  unlock(planner, stored)
}

// ## Buyers

// Someone who buys for this distributor. Only this module can make one.
pub check Buyer { pub readonly distributor_id: Text }

pub fn as_buyer(db: State, user: User) -> Buyer? {
  claim if result is some(buyer) { db.buyers.row(user.id) == buyer.distributor_id }
  claim (result is none) == (user.role != Role.buyer.rank() or db.buyers.row(user.id) is none)

  if user.role != Role.buyer.rank() { return none }
  Buyer { distributor_id: try db.buyers.get(user.id) }
}

// The page says which distributor it was showing, since a planner may have moved the buyer since.
pub fn buyer_for(db: State, user: User, distributor_id: Str) -> Buyer {
  if as_buyer(db, user) is some(buyer) and buyer.distributor_id == distributor_id { return buyer }
  fail calls.forbidden("Only this distributor's own buyers can change its request.")
}

pub fn Buyer.distributor(self, db: State) -> Distributor {
  db.distributors.get(@distributor_id) else panic("a distributor is never removed")
}

// What a buyer may know of a product. It doesn't say who else is offered it.
pub data KnownProduct { key id: Text, name: Text, is_offered: Bool }

// One that was never offered to them is none, like one that doesn't exist.
pub fn Buyer.product(self, db: State, id: Str) -> KnownProduct? {
  row = try db.products.get(id)
  if not row.is_known_to(@distributor_id) { return none }
  KnownProduct { id, name: row.name, is_offered: row.is_offered_to(@distributor_id) }
}

pub fn Buyer.product_ids(self, db: State) -> List<Text> {
  claim result.strictly_sorted((a, b) => a < b)
  claim every id: Text { result.has(id) == (@product(db, id) is not none) }

  db.products.all().keys().filter(id => @product(db, id) is not none)
}

// By name.
pub fn Buyer.products(self, db: State) -> List<KnownProduct> {
  claim result.all_distinct(it => it.id)
  claim every it in result { identical(@product(db, it.id), some(it)) }

  known = @product_ids(db).map(id => @product(db, id) else panic("it's listed"))
  known.sorted_by(it => unicode.name_key(it.name))
}

pub fn Buyer.submission(self, db: State, week: Int, product_id: Str) -> Submission? {
  stored = try db.requests.get((week, @distributor_id, product_id))
  stored.read(private_rows.read_as(@distributor_id))
}

// The part of the open week's plan that's for all buyers.
pub data Announcement { closes_on: time.Date? = none, notice: Notice = "" }

pub fn Buyer.announcement(self, db: State) -> Announcement {
  db.plans.read(db.open_week, stored => {
    whole = contents(stored)
    Announcement { closes_on: whole.closes_on, notice: whole.notice }
  }) else Announcement {}
}

// The part of a product's plan that a buyer may see. It leaves out the supply, since with few
// distributors that would give away the others' allotments.
pub data Terms { minimum: Cases = 0, standing_minimum: Cases = 0 }

pub fn Buyer.terms(self, db: State, product_id: Str) -> Terms {
  db.plans.read(db.open_week, stored => {
    whole = contents(stored)
    part = whole.plans.get(product_id) else return Terms {}
    Terms {
      minimum: part.minimum_for(@distributor_id),
      standing_minimum: part.standing_minimum_for(@distributor_id),
    }
  }) else Terms {}
}

// A distributor's own part of a closed week.
pub data Allotment { week: Int, closed_at: Moment, line: Line }

pub fn Buyer.allotment(self, db: State, week: Int, product_id: Str) -> Allotment? {
  claim if result is some(own) { own.line.entry.distributor_id == @distributor_id }

  try db.closings.read(week, stored => {
    whole = contents(stored)
    line = try whole.splits.get(product_id)?.line_for(@distributor_id)
    some(Allotment { week, closed_at: whole.at, line })
  })
}
