// What the server saves. Rows are held in memory, and each change is synced to a log on disk before
// the reply is sent.
part plan_arithmetic, state_rules

import calls
import json { Json }
import time
import server/members
import server/private_rows { Private }
import server/saved_state
import server/store
import ../share/rationing { Cases }
import ../share/sheet { Request, Sheet }
import ./audit
import ./one_product
import ./roles { Role }

// A form shows the message that follows each `where`.
pub type UserName = Text
  where not it.is_blank() and it.char_count() <= 100, "Enter a name of up to 100 characters."

// A distributor's or a product's.
pub type Name = Text
  where not it.is_blank() and it.char_count() <= 60, "Enter a name of up to 60 characters."

// A retired distributor takes no part in a week. It's never removed, since closed weeks name it.
pub data Distributor { name: Name, is_retired: Bool = false }

// `everyone` includes distributors that are added later, and `only` has ids.
pub type Offer = everyone | only(List<Text>)

pub Offer is Json

// A product is never removed either. `once_offered` has the distributors that any earlier offer was
// for, whose buyers may still read its name.
pub data Product {
  name: Name,
  offer: Offer,
  is_discontinued: Bool = false,
  once_offered: List<Text> = [],
}

pub fn Product.is_offered_to(self, distributor_id: Str) -> Bool {
  if @is_discontinued { return false }
  match @offer {
    :everyone => true
    :only(ids) => ids.has(distributor_id)
  }
}

pub fn Product.is_known_to(self, distributor_id: Str) -> Bool {
  @is_offered_to(distributor_id) or @once_offered.has(distributor_id)
}

// The product that every factory starts with.
pub const first_product_id = "first"
pub const first_product = Product { name: "Product 1", offer: :everyone }

pub data Submission { request: Request, buyer_id: Text, at: Moment }

pub type Notice = Text where it.char_count() <= 300, "Keep the notice to 300 characters."

// One product's plan. `supply` is the week's output, or none until it's entered. `minimums` are the
// standing ones, and a cut takes the place of one for this week. Both are by distributor.
pub data Plan {
  supply: Cases? = none,
  minimums: Map<Text, Cases> = Map(),
  cuts: Map<Text, Cases> = Map(),
}
  where cuts.all((id, cut) => cut <= (minimums.get(id) else 0))
    and (supply is not some(cases) or total_after_cuts(minimums, cuts) <= cases)

// `plans` are by product.
pub data WeekPlan {
  plans: Map<Text, Plan> = Map(),
  closes_on: time.Date? = none,
  notice: Notice = "",
}

pub WeekPlan is store.Row {
  version = 2
  fn upgrade(take old: one_product.Plan) -> WeekPlan {
    plan = Plan { supply: old.supply, minimums: old.minimums, cuts: old.cuts }
    WeekPlan { plans: one_product.as_first(plan), closes_on: old.closes_on, notice: old.notice }
  }
}

// `splits` are by product.
pub data Closing { splits: Map<Text, Sheet>, planner_id: Text, at: Moment }

pub Closing is store.Row {
  version = 2
  fn upgrade(take old: one_product.Closing) -> Closing {
    Closing { splits: one_product.as_first(old.split), planner_id: old.planner_id, at: old.at }
  }
}

// The owner of the private rows that are about every distributor. No distributor has this id.
pub const factory_id = "factory"

pub type State {
  pub names: store.Table<Text, UserName> = store.Table(),  // by user id
  pub distributors: store.Table<Text, Distributor> = store.Table(),  // by id
  pub buyers: store.Table<Text, Text> = store.Table(),  // each buyer's distributor, by user id
  pub products: store.Table<Text, Product> = store.Table(),  // by id

  // Weeks are numbered from 1, and all those before this one are closed.
  pub open_week: Int = 1,

  // By week, distributor and product. The distributor owns the row.
  pub requests: store.Table<(Int, Text, Text), Private<Submission>> = store.Table(),

  // By week. The factory owns the rows. Each has every product's figures, so to look at one
  // product use `read`, since `get` copies them all.
  pub plans: store.Table<Int, Private<WeekPlan>> = store.Table(),
  pub closings: store.Table<Int, Private<Closing>> = store.Table(),
}

pub State is store.Tables {
  requests as store.key_version(2, by: one_product.request_key)
}

pub fn State.last_week(self) -> Int { @open_week - 1 }
pub fn State.next_week(self) -> Int { @open_week + 1 }

pub fn State.check_is_open(self, week: Int) {
  if week < @open_week {
    fail calls.invalid("Week {week} has closed, so it can't be changed.")
  }

  if week > @open_week { fail calls.invalid("Week {week} hasn't opened yet.") }
}

pub fn State.is_active(self, distributor_id: Str) -> Bool {
  claim result == (@distributors.row(distributor_id) is some(row) and not row.is_retired)

  @distributors.get(distributor_id)?.is_retired == false
}

// The ids of the distributors that aren't retired, oldest first.
pub fn State.active_distributors(self) -> List<Text> {
  claim result.all_distinct(id => id)
  claim every id: Text { result.has(id) == @is_active(id) }

  @distributors.all().keys().filter(id => @is_active(id))
}

pub fn State.is_offered(self, product_id: Str, distributor_id: Str) -> Bool {
  claim result == (@products.row(product_id) is some(row) and row.is_offered_to(distributor_id))

  @products.read(product_id, product => product.is_offered_to(distributor_id)) == true
}

pub fn State.takes_part(self, product_id: Str, distributor_id: Str) -> Bool {
  @is_active(distributor_id) and @is_offered(product_id, distributor_id)
}

// The ids of the distributors that take part in a product's open week, oldest first.
pub fn State.taking_part(self, product_id: Str) -> List<Text> {
  claim result.all_distinct(id => id)
  claim every id: Text {
    result.has(id) == (@is_active(id) and @is_offered(product_id, id))
  }

  @distributors.all().keys().filter(id => @takes_part(product_id, id))
}

pub fn State.is_current(self, product_id: Str) -> Bool {
  claim result == (@products.row(product_id) is some(row) and not row.is_discontinued)

  @products.read(product_id, product => product.is_discontinued) == false
}

// The ids of the products that the open week rations.
pub fn State.current_products(self) -> List<Text> {
  claim result.all_distinct(id => id)
  claim every id: Text { result.has(id) == @is_current(id) }
  claim every id: Text { not @is_current(id) or not result.is_empty() }

  @products.all().keys().filter(id => @is_current(id))
}

pub fn State.set_week_plan(edit self, take plan: WeekPlan) {
  @plans.put(@open_week, Private(factory_id, plan))
}

pub const database = saved_state.Database<State>.new()

// Users sign in with an email address that they've shown is theirs. Their session is in a cookie.
pub const store_options: saved_state.Options = saved_state.Options {
  members: members.Options {
    token_transport: :cookie,
    names: :confirmed_emails,
    // So that an admin who leaves can be removed by another. Any admin can then demote or disable
    // the rest.
    top_role: Role.admin.rank(),
  },
}
