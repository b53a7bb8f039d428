// Proves that what a buyer is sent about the weeks doesn't depend on anything that they may not
// see. Each proof makes a call, changes a secret, and makes the call again. Nothing calls this
// code.
import calls { Edit }
import server/backend { Tx, User }
import server/members { Members }
import server/private_rows { Private }
import ./access { Buyer }
import ./history
import ./requests { Item }
import ./state { Closing, Distributor, Product, State, Submission, WeekPlan, factory_id }

// A change to one row. With none, the row is removed.
pub type Secret =
  | request(week: Int, distributor_id: Text, product_id: Text, row: Private<Submission>?)
  | distributor(id: Text, row: Distributor?)
  | buyer(user_id: Text, distributor_id: Text?)
  | product(id: Text, row: Product?)
  | plan(week: Int, was: WeekPlan, now: WeekPlan)
  | closing(week: Int, was: Closing, now: Closing)

// Whether the change leaves alone all that the user may see. This doesn't call access.stet, or a
// slip there would change the rule along with the code.
spec fn is_hidden(db: State, user: User, secret: Secret) -> Bool {
  own = db.buyers.row(user.id)
  match secret {
    :request(_, id, _, _) | :distributor(id, _) => own != id
    :buyer(user_id, _) => user_id != user.id
    :product(product_id, now) =>
      own is not some(id) or look_alike(db.products.row(product_id), now, id)
    :plan(week, was, now) => {
      saved = db.plans.row(week) else Private(factory_id, WeekPlan {})
      identical(saved, Private(factory_id, was))
        and (own is not some(id) or have_same_terms(db, was, now, id))
    }
    :closing(week, was, now) => {
      identical(db.closings.row(week), some(Private(factory_id, was)))
        and (own is not some(id) or have_same_lines(db, was, now, id))
    }
  }
}

spec fn is_offered(row: Product?, id: Text) -> Bool {
  row is some(product)
    and not product.is_discontinued
    and (product.offer is not :only(ids) or ids.has(id))
}

spec fn was_ever_offered(row: Product?, id: Text) -> Bool {
  is_offered(row, id) or (row is some(product) and product.once_offered.has(id))
}

spec fn look_alike(was: Product?, now: Product?, id: Text) -> Bool {
  is_offered(was, id) == is_offered(now, id)
    and was_ever_offered(was, id) == was_ever_offered(now, id)
    and (was?.name == now?.name or not was_ever_offered(was, id))
}

spec fn have_same_terms(db: State, was: WeekPlan, now: WeekPlan, id: Text) -> Bool {
  now.closes_on == was.closes_on and now.notice == was.notice and every product_id: Text {
    if was_ever_offered(db.products.row(product_id), id) {
      now.plans.get(product_id)?.minimums.get(id) == was.plans.get(product_id)?.minimums.get(id)
        and now.plans.get(product_id)?.cuts.get(id) == was.plans.get(product_id)?.cuts.get(id)
    }
  }
}

spec fn have_same_lines(db: State, was: Closing, now: Closing, id: Text) -> Bool {
  now.at == was.at and every product_id: Text {
    if was_ever_offered(db.products.row(product_id), id) {
      now.splits.get(product_id)?.line_for(id) == was.splits.get(product_id)?.line_for(id)
    }
  }
}

// Whether each of a buyer's ways into the rows gives the same answers.
spec fn read_alike(before: State, after: State, buyer: Buyer) -> Bool {
  own = buyer.distributor_id
  after.open_week == before.open_week
    and identical(after.names, before.names)
    and identical(after.distributors.row(own), before.distributors.row(own))
    and identical(buyer.announcement(after), buyer.announcement(before))
    and every id: Text {
      identical(buyer.product(after, id), buyer.product(before, id))
        and (buyer.product(before, id) is none or have_same_figures(before, after, buyer, id))
    }
}

spec fn have_same_figures(before: State, after: State, buyer: Buyer, id: Text) -> Bool {
  identical(buyer.terms(after, id), buyer.terms(before, id)) and every week: Int {
    identical(buyer.submission(after, week, id), buyer.submission(before, week, id))
      and identical(buyer.allotment(after, week, id), buyer.allotment(before, week, id))
  }
}

proof fn lists_agree(before: State, after: State, buyer: Buyer) {
  require every id: Text {
    identical(buyer.product(after, id), buyer.product(before, id))
  }

  claim identical(buyer.products(after), buyer.products(before))

  same_members_sorted(buyer.product_ids(after), buyer.product_ids(before), (a, b) => a < b)
}

fn change(edit db: State, user: User, secret: Secret) {
  proved require db.open_week >= 1 and is_hidden(db, user, secret)
  claim identical(access.as_buyer(db, user), access.as_buyer(old db, user))
  claim if access.as_buyer(db, user) is some(buyer) { read_alike(old db, db, buyer) }

  match secret {
    :request(week, id, product_id, some(row)) => db.requests.put((week, id, product_id), row)
    :request(week, id, product_id, none) => db.requests.remove((week, id, product_id))
    :distributor(id, some(row)) => db.distributors.put(id, row)
    :distributor(id, none) => db.distributors.remove(id)
    :buyer(user_id, some(id)) => db.buyers.put(user_id, id)
    :buyer(user_id, none) => db.buyers.remove(user_id)
    :product(id, some(row)) => db.products.put(id, row)
    :product(id, none) => db.products.remove(id)
    :plan(week, _, now) => db.plans.put(week, Private(factory_id, now))
    :closing(week, _, now) => db.closings.put(week, Private(factory_id, now))
  }

  if access.as_buyer(db, user) is some(buyer) {
    prove (old db).buyers.row(user.id) == buyer.distributor_id
    prove identical(buyer.announcement(db), buyer.announcement(old db))
    prove every id: Text { identical(buyer.product(db, id), buyer.product(old db, id)) }
    prove every id: Text {
      (buyer.product(old db, id) is not none)
        == was_ever_offered((old db).products.row(id), buyer.distributor_id)
    }

    prove every id: Text {
      buyer.product(old db, id) is none or identical(buyer.terms(db, id), buyer.terms(old db, id))
    }

    prove every id: Text {
      buyer.product(old db, id) is none or have_same_figures(old db, db, buyer, id)
    }
  }
}

proof fn weeks_agree(before: State, after: State, accounts: Members, buyer: Buyer) {
  require before.open_week >= 1 and read_alike(before, after, buyer)
  claim identical(buyer.products(after), buyer.products(before))
  claim every it in buyer.products(before) {
    identical(requests.position(after, buyer, it), requests.position(before, buyer, it))
      and identical(requests.received(after, buyer, it), requests.received(before, buyer, it))
  }

  lists_agree(before, after, buyer)
}

// A refusal could give a secret away too, so it's compared like a reply.
type Outcome<T, E> = replied(T) | refused(E)

fn outcome<T, E>(call: fn() -> T fails E) -> Outcome<T, E> {
  :replied(call() catch failure { return :refused(failure) })
}

pub fn this_week_keeps_secrets(
  edit db: State,
  accounts: Members,
  user: User,
  secret: Secret,
) -> ProofOnly<Bool> fails nothing {
  proved require db.open_week >= 1 and is_hidden(db, user, secret)
  claim result

  before = requests.own_week(user, db, accounts)
  change(edit db, user, secret)
  after = requests.own_week(user, db, accounts)
  if access.as_buyer(db, user) is some(buyer) {
    proof weeks_agree(old db, db, accounts, buyer)
    prove identical(requests.on_form(db, buyer), requests.on_form(old db, buyer))
    prove identical(before?.products, after?.products)
    prove identical(before?.last_week, after?.last_week)
  }

  proof_only(identical(before, after))
}

pub fn history_keeps_secrets(
  edit db: State,
  user: User,
  secret: Secret,
  product_id: Text?,
) -> ProofOnly<Bool> fails nothing {
  proved require db.open_week >= 1 and is_hidden(db, user, secret)
  claim result

  before = outcome(() => history.own(user, db, product_id))
  change(edit db, user, secret)
  after = outcome(() => history.own(user, db, product_id))
  if access.as_buyer(db, user) is some(buyer) {
    proof lists_agree(old db, db, buyer)
    prove every it in buyer.products(db) {
      every week: Int {
        identical(buyer.allotment(db, week, it.id), buyer.allotment(old db, week, it.id))
      }
    }
  }

  proof_only(identical(before, after))
}

// This covers a request that's sent in a rival's name too.
pub fn saving_keeps_secrets(
  edit db: State,
  edit tx: Tx,
  user: User,
  secret: Secret,
  distributor_id: Text,
  week: Int,
  typed: Edit<List<Item>>,
) -> ProofOnly<Bool> fails nothing {
  proved require db.open_week >= 1 and is_hidden(db, user, secret)
  claim result

  var unchanged = copy db

  // allow(lost-edit): only the reply is compared.
  before = outcome(() => requests.save(user, edit unchanged, edit tx, distributor_id, week, typed))
  change(edit db, user, secret)
  if access.as_buyer(db, user) is some(buyer) {
    items = typed.stand_in().now
    prove every id: Text {
      identical(requests.look_up(db, buyer, id), requests.look_up(old db, buyer, id))
    }

    prove identical(
      requests.look_up_all(db, buyer, items),
      requests.look_up_all(old db, buyer, items),
    )
  }

  after = outcome(() => requests.save(user, edit db, edit tx, distributor_id, week, typed))
  proof_only(identical(before, after))
}

// Saving a request doesn't copy it to anywhere that a rival's week shows.
pub fn a_rivals_request_is_unseen(
  edit db: State,
  edit tx: Tx,
  accounts: Members,
  user: User,
  rival: User,
  distributor_id: Text,
  week: Int,
  typed: Edit<List<Item>>,
) -> ProofOnly<Bool> fails nothing {
  proved require db.open_week >= 1
  claim result

  if db.buyers.get(user.id) == distributor_id { return proof_only(true) }
  before = requests.own_week(user, db, accounts)
  _ = outcome(() => requests.save(rival, edit db, edit tx, distributor_id, week, typed))
  after = requests.own_week(user, db, accounts)
  if access.as_buyer(db, user) is some(buyer) {
    prove every key: (Int, Text, Text) {
      key.1 == distributor_id or identical(db.requests.row(key), (old db).requests.row(key))
    }

    proof weeks_agree(old db, db, accounts, buyer)
    prove identical(requests.on_form(db, buyer), requests.on_form(old db, buyer))
    prove identical(before?.products, after?.products)
    prove identical(before?.last_week, after?.last_week)
  }

  proof_only(identical(before, after))
}
