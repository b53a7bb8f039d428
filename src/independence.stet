// Proves that nothing that's asked, planned or offered for one product changes another's
// allotments, carried need or line for odd cases. Nothing calls this code.
import calls { Edit }
import server/backend { Staff, Tx, User }
import ../share/sheet { Sheet }
import ./audit
import ./plans { Details }
import ./products
import ./requests { Item }
import ./state { Offer, State }

// Whether two States agree about one product. They may differ in any way about the rest.
pub spec fn agree_on(before: State, after: State, product_id: Text) -> Bool {
  after.open_week == before.open_week
    and identical(after.distributors, before.distributors)
    and identical(after.products.row(product_id), before.products.row(product_id))
    and identical(audit.product_plan(after, product_id), audit.product_plan(before, product_id))
    and identical(audit.previous_split(after, product_id), audit.previous_split(before, product_id))
    and every id: Text {
      key = (before.open_week, id, product_id)
      identical(after.requests.row(key), before.requests.row(key))
    }
}

// A product's split has its allotments, and is all that its next carried need and line come from.
pub proof fn the_same_split_is_due(before: State, after: State, product_id: Text, split: Sheet) {
  require agree_on(before, after, product_id) and audit.is_faithful_split(before, product_id, split)
  claim audit.is_faithful_split(after, product_id, split)

  prove every id: Text {
    after.takes_part(product_id, id) == before.takes_part(product_id, id)
  }

  filter_same(
    before.distributors.all().keys(),
    id => after.takes_part(product_id, id),
    id => before.takes_part(product_id, id),
  )
  prove identical(after.taking_part(product_id), before.taking_part(product_id))
}

pub fn planning_leaves_others_alone(
  planner: Staff,
  edit db: State,
  week: Int,
  id: Text,
  change: Edit<Details>,
  other: Text,
) {
  claim if db.open_week >= 1 and other != id { agree_on(old db, db, other) }

  _ = plans.save(planner, edit db, week, id, change)
}

pub fn offering_leaves_others_alone(
  planner: Staff,
  edit db: State,
  id: Text,
  change: Edit<Offer>,
  other: Text,
) {
  claim if db.open_week >= 1 and other != id { agree_on(old db, db, other) }

  _ = products.set_offer(planner, edit db, id, change)
}

pub fn discontinuing_leaves_others_alone(
  planner: Staff,
  edit db: State,
  id: Text,
  is_discontinued: Bool,
  other: Text,
) {
  claim if db.open_week >= 1 and other != id { agree_on(old db, db, other) }

  products.set_discontinued(planner, edit db, id, is_discontinued)
}

pub fn asking_leaves_others_alone(
  user: User,
  edit db: State,
  edit tx: Tx,
  distributor_id: Text,
  week: Int,
  change: Edit<List<Item>>,
  other: Text,
) {
  claim if db.open_week >= 1 and change.stand_in().now.all(item => item.product_id != other) {
    agree_on(old db, db, other)
  }

  _ = requests.save(user, edit db, edit tx, distributor_id, week, change)
}
