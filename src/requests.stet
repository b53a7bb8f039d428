// A buyer's side of the open week: what their distributor needs.
import calls { Edit, Seen, SentEdit }
import time
import server/backend { Tx, User }
import server/members { Members }
import server/private_rows { Private }
import ../share/rationing { Cases }
import ../share/sheet { Entry, Request }
import ./access { Allotment, Buyer, KnownProduct }
import ./account
import ./state { State, Submission, database }

// Anyone can choose any name, so only the address tells a firm who saved its request.
pub data Receipt { name: Text, email: Text, at: Moment }

pub data OwnProduct {
  key id: Text,
  name: Text,
  entry: Entry,
  standing_minimum: Cases,  // The entry has this week's, which a cut may have lowered.
  receipt: Receipt?,
}

pub data Received { key product_id: Text, name: Text, allotment: Allotment }

pub data OwnWeek {
  number: Int,
  distributor_id: Text,
  distributor: Text,
  is_retired: Bool,
  closes_on: time.Date?,
  notice: Text,
  products: List<OwnProduct>,
  last_week: List<Received>,
}

// A query that takes `db` can't read the accounts, so this one gets both for itself.
export query this_week(user: User) -> OwnWeek? {
  own_week(user, database.state(), database.members())
}

// Gives none to someone who doesn't buy for a distributor.
pub fn own_week(user: User, db: State, accounts: Members) -> OwnWeek? {
  buyer = try access.as_buyer(db, user)
  distributor = buyer.distributor(db)
  announcement = buyer.announcement(db)
  known = buyer.products(db)
  OwnWeek {
    number: db.open_week,
    distributor_id: buyer.distributor_id,
    distributor: distributor.name,
    is_retired: distributor.is_retired,
    closes_on: announcement.closes_on,
    notice: announcement.notice,
    products: known
      .filter(product => product.is_offered)
      .map(product => own_product(db, accounts, buyer, product)),
    last_week: known.map(product => received(db, buyer, product)).filter_map(it => it),
  }
}

// One product on the order form.
pub data Item { key product_id: Text, request: Request }

// The page names the week, so that a request which arrives late can't land in the next one.
export mutation save(
  user: User,
  edit db: State,
  edit tx: Tx,
  distributor_id: Text,
  week: Int,
  change: Edit<List<Item>>,
) -> List<Item> {
  buyer = access.buyer_for(db, user, distributor_id)
  db.check_is_open(week)
  if buyer.distributor(db).is_retired {
    fail calls.forbidden(
      "The factory isn't taking requests from this distributor. Ask its planner."
    )
  }

  // Each product is an edit of its own, so that buyers who change different ones don't clash.
  SentEdit { was, now } = change.stand_in()
  items = now.map(typed => accept(db, buyer, was, typed))
  for item in items {
    if buyer.submission(db, week, item.product_id)?.request == item.request { continue }
    submission = Submission { request: item.request, buyer_id: user.id, at: tx.now }
    db.requests.put((week, distributor_id, item.product_id), Private(distributor_id, submission))
  }

  items
}

// What to save for one product, or else its refusal. `seen` is the form before the buyer's changes.
fn accept(db: State, buyer: Buyer, seen: [Item], typed: Item) -> Item {
  product =
    buyer.product(db, typed.product_id) else fail calls.not_found("There's no such product.")
  if not product.is_offered {
    fail calls.forbidden(
      "The factory isn't taking your requests for {product.name}. Ask its planner."
    )
  }

  entry = own_entry(db, buyer, product.id)
  was = seen.first_where(it => it.product_id == product.id)?.request
  if typed.request == was { return Item { ..typed, request: entry.stated() } }
  Seen.of(was).check_unchanged(
    entry.stated(),
    message: "Someone else changed the request for {product.name} while you were editing.",
  )

  if typed.request.kept_cases > entry.carried {
    fail calls.invalid(
      "You carried over {entry.carried.with_noun("case", "cases")} of {product.name}, so can't keep more than that."
    )
  }

  typed
}

fn own_product(db: State, accounts: Members, buyer: Buyer, product: KnownProduct) -> OwnProduct {
  OwnProduct {
    id: product.id,
    name: product.name,
    entry: own_entry(db, buyer, product.id),
    standing_minimum: buyer.terms(db, product.id).standing_minimum,
    receipt: buyer.submission(db, db.open_week, product.id).map(it => receipt(db, accounts, it)),
  }
}

fn received(db: State, buyer: Buyer, product: KnownProduct) -> Received? {
  allotment = try buyer.allotment(db, db.last_week(), product.id)
  Received { product_id: product.id, name: product.name, allotment }
}

fn receipt(db: State, accounts: Members, submission: Submission) -> Receipt {
  member =
    accounts.get(submission.buyer_id) else panic("an account that has been used is never removed")
  Receipt { name: account.name_of(db, member.id), email: member.name, at: submission.at }
}

fn own_entry(db: State, buyer: Buyer, product_id: Str) -> Entry {
  Entry {
    distributor_id: buyer.distributor_id,
    carried: buyer.allotment(db, db.last_week(), product_id)?.line.unmet() else 0,
    request: buyer.submission(db, db.open_week, product_id)?.request,
    minimum: buyer.terms(db, product_id).minimum,
  }
}
