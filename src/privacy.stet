// Proves that what a buyer is sent about the weeks doesn't depend on anything that they may not
// see. Each proof makes a call, changes a secret, and makes the call again. Nothing calls this
// code.
import calls { Edit }
import server/backend { Tx, User }
import server/members { Members }
import server/private_rows { Private }
import ../share/sheet { Request }
import ./access
import ./history
import ./requests { Item }
import ./state { Closing, Distributor, State, Submission, WeekPlan, factory_id }

// A change to one row. With none, the row is removed.
pub type Secret =
  | request(week: Int, distributor_id: Text, product_id: Text, row: Private<Submission>?)
  | distributor(id: Text, row: Distributor?)
  | buyer(user_id: Text, distributor_id: Text?)
  | plan(week: Int, was: WeekPlan, now: WeekPlan)
  | closing(week: Int, was: Closing, now: Closing)

// Whether the change leaves alone all that the user may see. This doesn't call access.stet, or a
// slip there would change the rule along with the code.
fn is_hidden(db: State, user: User, secret: Secret) -> Bool {
  own = db.buyers.get(user.id)
  match secret {
    :request(_, id, _, _) | :distributor(id, _) => own != id
    :buyer(user_id, _) => user_id != user.id
    :plan(week, was, now) => {
      saved = db.plans.get(week) else Private(factory_id, WeekPlan {})
      saved == Private(factory_id, was)
        and (own is not some(id)
          or (now.closes_on == was.closes_on
            and now.notice == was.notice
            and have_same_terms(was, now, id)))
    }
    :closing(week, was, now) => {
      db.closings.get(week) == Private(factory_id, was)
        and (own is not some(id) or (now.at == was.at and have_same_lines(was, now, id)))
    }
  }
}

fn have_same_terms(was: WeekPlan, now: WeekPlan, id: Str) -> Bool {
  (was.plans.keys() + now.plans.keys()).all(product_id => {
    now.plans.get(product_id)?.minimums.get(id) == was.plans.get(product_id)?.minimums.get(id)
      and now.plans.get(product_id)?.cuts.get(id) == was.plans.get(product_id)?.cuts.get(id)
  })
}

fn have_same_lines(was: Closing, now: Closing, id: Str) -> Bool {
  (was.splits.keys() + now.splits.keys()).all(product_id => {
    now.splits.get(product_id)?.line_for(id) == was.splits.get(product_id)?.line_for(id)
  })
}

fn change(edit db: State, secret: Secret) {
  match secret {
    :request(week, id, product_id, some(row)) => db.requests.put((week, id, product_id), row)
    :request(week, id, product_id, none) => db.requests.remove((week, id, product_id))
    :distributor(id, some(row)) => db.distributors.put(id, row)
    :distributor(id, none) => db.distributors.remove(id)
    :buyer(user_id, some(id)) => db.buyers.put(user_id, id)
    :buyer(user_id, none) => db.buyers.remove(user_id)
    :plan(week, _, now) => db.plans.put(week, Private(factory_id, now))
    :closing(week, _, now) => db.closings.put(week, Private(factory_id, now))
  }
}

// A refusal could give a secret away too, so it's compared like a reply.
type Outcome<T, E> = replied(T) | refused(E)

fn outcome<T, E>(call: fn() -> T fails E) -> Outcome<T, E> {
  :replied(call() catch failure { return :refused(failure) })
}

pub fn this_week_keeps_secrets(
  edit db: State,
  accounts: Members,
  user: User,
  secret: Secret,
) -> ProofOnly<Bool> fails nothing {
  claim result

  if not is_hidden(db, user, secret) { return proof_only(true) }
  before = requests.own_week(user, db, accounts)
  change(edit db, secret)
  after = requests.own_week(user, db, accounts)

  // Taking the parts one at a time keeps the search short.
  if access.as_buyer(db, user) is some(buyer) {
    prove identical(access.as_buyer(old db, user), some(buyer))
    prove buyer.terms(db, state.first_product_id) == buyer.terms(old db, state.first_product_id)
    prove buyer.submission(db, db.open_week, state.first_product_id)
      == buyer.submission(old db, db.open_week, state.first_product_id)
    prove buyer.allotment(db, db.last_week(), state.first_product_id)
      == buyer.allotment(old db, db.last_week(), state.first_product_id)
  }

  proof_only(identical(before, after))
}

pub fn history_keeps_secrets(edit db: State, user: User, secret: Secret) -> ProofOnly<Bool>
    fails nothing {
  claim result

  if not is_hidden(db, user, secret) { return proof_only(true) }
  before = outcome(() => history.own(user, db))
  change(edit db, secret)
  after = outcome(() => history.own(user, db))
  if access.as_buyer(db, user) is some(buyer) {
    prove identical(access.as_buyer(old db, user), some(buyer))
    prove every week: Int {
      identical(
        buyer.allotment(db, week, state.first_product_id),
        buyer.allotment(old db, week, state.first_product_id),
      )
    }
  }

  proof_only(identical(before, after))
}

// This covers a request that's sent in a rival's name too.
pub fn saving_keeps_secrets(
  edit db: State,
  edit tx: Tx,
  user: User,
  secret: Secret,
  distributor_id: Text,
  week: Int,
  typed: Edit<List<Item>>,
) -> ProofOnly<Bool> fails nothing {
  claim result

  if not is_hidden(db, user, secret) { return proof_only(true) }
  var unchanged = copy db

  // allow(lost-edit): only the reply is compared.
  before = outcome(() => requests.save(user, edit unchanged, edit tx, distributor_id, week, typed))
  change(edit db, secret)
  after = outcome(() => requests.save(user, edit db, edit tx, distributor_id, week, typed))
  proof_only(identical(before, after))
}

// Saving a request doesn't copy it to anywhere that a rival's week shows.
pub fn a_rivals_request_is_unseen(
  edit db: State,
  edit tx: Tx,
  accounts: Members,
  user: User,
  rival: User,
  distributor_id: Text,
  week: Int,
  typed: Edit<List<Item>>,
) -> ProofOnly<Bool> fails nothing {
  claim result

  if db.buyers.get(user.id) == distributor_id { return proof_only(true) }
  before = requests.own_week(user, db, accounts)
  _ = outcome(() => requests.save(rival, edit db, edit tx, distributor_id, week, typed))
  after = requests.own_week(user, db, accounts)
  proof_only(identical(before, after))
}
