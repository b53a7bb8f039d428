// A buyer's side of the open week: what their distributor needs.
import calls { Edit, Seen, SentEdit }
import time
import server/backend { Tx, User }
import server/members { Members }
import server/private_rows { Private }
import ../share/rationing { Cases }
import ../share/sheet { Entry, Request }
import ./access { Allotment, Buyer, KnownProduct }
import ./account
import ./audit
import ./state { State, Submission, database }

// Anyone can choose any name, so only the address tells a firm who saved its request.
pub data Receipt { name: Text, email: Text, at: Moment }

pub data OwnProduct {
  key id: Text,
  name: Text,
  entry: Entry,
  standing_minimum: Cases,  // The entry has this week's, which a cut may have lowered.
  receipt: Receipt?,
}

pub data Received { key product_id: Text, name: Text, allotment: Allotment }

pub data OwnWeek {
  number: Int,
  distributor_id: Text,
  distributor: Text,
  is_retired: Bool,
  closes_on: time.Date?,
  notice: Text,
  products: List<OwnProduct>,
  last_week: List<Received>,
}

// A query that takes `db` can't read the accounts, so this one gets both for itself.
export query this_week(user: User) -> OwnWeek? {
  own_week(user, database.state(), database.members())
}

// Gives none to someone who doesn't buy for a distributor.
pub fn own_week(user: User, db: State, accounts: Members) -> OwnWeek? {
  buyer = try access.as_buyer(db, user)
  distributor = buyer.distributor(db)
  announcement = buyer.announcement(db)
  OwnWeek {
    number: db.open_week,
    distributor_id: buyer.distributor_id,
    distributor: distributor.name,
    is_retired: distributor.is_retired,
    closes_on: announcement.closes_on,
    notice: announcement.notice,
    products: with_receipts(db, accounts, on_form(db, buyer)),
    last_week: buyer.products(db).map(product => received(db, buyer, product)).filter_map(it => it),
  }
}

// How a distributor stands with a product in the open week.
pub data Position {
  product: KnownProduct,
  entry: Entry,
  standing_minimum: Cases,
  submission: Submission?,
}

pub fn on_form(db: State, buyer: Buyer) -> List<Position> {
  buyer.products(db)
    .filter(product => product.is_offered)
    .map(product => position(db, buyer, product))
}

pub fn position(db: State, buyer: Buyer, product: KnownProduct) -> Position {
  submission = buyer.submission(db, db.open_week, product.id)
  terms = buyer.terms(db, product.id)
  entry = Entry {
    distributor_id: buyer.distributor_id,
    carried: buyer.allotment(db, db.last_week(), product.id)?.line.unmet() else 0,
    request: submission?.request,
    minimum: terms.minimum,
  }

  Position { product, entry, standing_minimum: terms.standing_minimum, submission }
}

fn with_receipts(db: State, accounts: Members, positions: [Position]) -> List<OwnProduct> {
  claim result.size == positions.size
  claim every i in 0..result.size {
    result[i].id == positions[i].product.id and identical(result[i].entry, positions[i].entry)
  }

  positions.map(it => OwnProduct {
    id: it.product.id,
    name: it.product.name,
    entry: it.entry,
    standing_minimum: it.standing_minimum,
    receipt: it.submission.map(submission => receipt(db, accounts, submission)),
  })
}

fn receipt(db: State, accounts: Members, submission: Submission) -> Receipt {
  member =
    accounts.get(submission.buyer_id) else panic("an account that has been used is never removed")
  Receipt { name: account.name_of(db, member.id), email: member.name, at: submission.at }
}

pub fn received(db: State, buyer: Buyer, product: KnownProduct) -> Received? {
  allotment = try buyer.allotment(db, db.last_week(), product.id)
  Received { product_id: product.id, name: product.name, allotment }
}

// ## Saving

// One product on the order form.
pub data Item { key product_id: Text, request: Request }

// The page names the week, so that a request which arrives late can't land in the next one.
export mutation save(
  user: User,
  edit db: State,
  edit tx: Tx,
  distributor_id: Text,
  week: Int,
  change: Edit<List<Item>>,
) -> List<Item> {
  claim changes_only(old db, db, change.stand_in().now)

  buyer = access.buyer_for(db, user, distributor_id)
  db.check_is_open(week)
  if buyer.distributor(db).is_retired {
    fail calls.forbidden(
      "The factory isn't taking requests from this distributor. Ask its planner."
    )
  }

  SentEdit { was, now } = change.stand_in()
  items = accept_all(look_up_all(db, buyer, now), was, now)
  prove every item in items { may_be_saved(db, distributor_id, item) }
  prove every i in 0..items.size { items[i].product_id == now[i].product_id }
  state_all(edit db, buyer, items, user.id, tx.now)
  items
}

spec fn may_be_saved(db: State, distributor_id: Str, item: Item) -> Bool {
  db.is_offered(item.product_id, distributor_id)
    and item.request.kept_cases <= audit.carried(db, item.product_id, distributor_id)
}

pub fn look_up_all(db: State, buyer: Buyer, items: [Item]) -> List<Position?> {
  items.map(item => look_up(db, buyer, item.product_id))
}

pub fn look_up(db: State, buyer: Buyer, product_id: Str) -> Position? {
  claim if result is some(found) {
    found.product.is_offered == db.is_offered(product_id, buyer.distributor_id)
      and found.entry.carried == audit.carried(db, product_id, buyer.distributor_id)
  }

  position(db, buyer, try buyer.product(db, product_id))
}

// Each product is an edit of its own, so that buyers who change different ones don't clash. `seen`
// is the form before the buyer's changes.
fn accept_all(saved: [Position?], seen: [Item], typed: [Item]) -> List<Item> {
  require saved.size == typed.size
  claim if succeeds {
    result.size == typed.size and every i in 0..typed.size {
      accept(saved[i], seen, typed[i]) returns item and identical(item, result[i])
    }
  }

  claim if (every i in 0..typed.size { is_valid(saved[i], seen, typed[i]) }) {
    succeeds and result == typed
  }

  var items = List<Item>()
  for at, item in typed {
    invariant items.size == at and every i in 0..at {
      accept(saved[i], seen, typed[i]) returns accepted and identical(accepted, items[i])
    }

    items.push(accept(saved[at], seen, item))
  }

  items
}

pub spec fn is_valid(saved: Position?, seen: [Item], typed: Item) -> Bool {
  saved is some(it)
    and it.product.is_offered
    and seen.first_where(item => item.product_id == typed.product_id)?.request == it.entry.stated()
    and typed.request.kept_cases <= it.entry.carried
}

// What to save for one product, or else its refusal.
fn accept(saved: Position?, seen: [Item], typed: Item) -> Item {
  claim if is_valid(saved, seen, typed) { succeeds and result == typed }

  product_id = typed.product_id
  Position { product, entry, .. } = saved else fail calls.not_found("There's no such product.")
  if not product.is_offered {
    fail calls.forbidden(
      "The factory isn't taking your requests for {product.name}. Ask its planner."
    )
  }

  was = seen.first_where(it => it.product_id == product_id)?.request
  is_changed = typed.request != was
  if is_changed {
    Seen.of(was).check_unchanged(
      entry.stated(),
      message: "Someone else changed the request for {product.name} while you were editing.",
    )
  }

  request = if is_changed { typed.request } else { entry.stated() }
  if request.kept_cases > entry.carried {
    fail calls.invalid(
      "You carried over {entry.carried.with_noun("case", "cases")} of {product.name}, so can't keep more than that."
    )
  }

  Item { product_id, request }
}

// A request that's already saved as it stands keeps its saver and time.
fn state_all(edit db: State, buyer: Buyer, items: [Item], buyer_id: Str, now: Moment) {
  proved require every item in items { may_be_saved(db, buyer.distributor_id, item) }
  claim if items.all_distinct(item => item.product_id) { are_stated(db, buyer, items) }
  claim changes_only(old db, db, items)

  (week, distributor_id) = (db.open_week, buyer.distributor_id)
  for at, item in items {
    invariant if items.all_distinct(it => it.product_id) { are_stated(db, buyer, items[..at]) }
    invariant changes_only(old db, db, items)
    invariant every key: (Int, Text, Text) {
      identical(db.requests.row(key), (old db).requests.row(key))
        or (db.requests.row(key) is some(row) and audit.keeps_only_carried(old db, key.2, row))
    }

    if buyer.submission(db, week, item.product_id)?.request == item.request { continue }
    submission = Submission { request: item.request, buyer_id, at: now }
    db.requests.put((week, distributor_id, item.product_id), Private(distributor_id, submission))
  }
}

spec fn are_stated(db: State, buyer: Buyer, items: [Item]) -> Bool {
  every item in items {
    buyer.submission(db, db.open_week, item.product_id)?.request == item.request
  }
}

// Whether the requests for all other products are as they were.
pub spec fn changes_only(before: State, after: State, items: [Item]) -> Bool {
  every key: (Int, Text, Text) {
    identical(after.requests.row(key), before.requests.row(key))
      or any item in items { item.product_id == key.2 }
  }
}
