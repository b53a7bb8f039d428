// The rules that every change has to follow, by subject. Each that `State.rules` runs is both
// checked and proved. `keeps_rule` or `guard_rule` refuses a change that breaks it, and the
// `proved require` below that has `stet prove` show that no mutation, job or sign-up makes one.
part of state

pub State is saved_state.Stored {
  keeps_members = true
  keeps_jobs = true
  staff_role = Role.planner.rank()  // The lowest rank for an export that takes `Staff`.

  // This runs after every change, whichever mutation, job or sign-up made it. If a rule is broken,
  // nothing is saved.
  fn rules(before: State, after: State, edit tx: saved_state.Tx) {
    // A new table won't compile until it's listed here, as a reminder to give it rules.
    State {
      names: _,
      distributors: _,
      buyers: _,
      products: _,
      open_week: _,
      requests: _,
      plans: _,
      closings: _,
    } = after

    check_people(before, after, edit tx)
    check_products(before, after, edit tx)
    check_requests(before, after, edit tx)
    check_plans(before, after, edit tx)
    check_closings(before, after, edit tx)

    // A function leaves its callees' `proved require` lines to its callers only if it has one too.
    // Without this, the rules would have to hold of any two States, and not just of real changes.
    proved require true
  }

  // These are checked at each change, and on all the rows when a new release starts. What's proved
  // is that a State which has passed them `is_valid`, and not that no change would break one.
  fn invariants(before: State, after: State, edit checks: saved_state.Checks) {
    own_requests = after.requests.all_changes(
      before.requests,
      (key, _, row) => row is not some(it) or it.owner == key.1,
    )
    checks.guard_rule("a request belongs to its distributor", own_requests)
    own_plans = after.plans.all_new_values(before.plans, row => row.owner, id => id == factory_id)
    checks.guard_rule("a plan belongs to the factory", own_plans)
    own_closings =
      after.closings.all_new_values(before.closings, row => row.owner, id => id == factory_id)
    checks.guard_rule("a closing belongs to the factory", own_closings)

    checks.guard_rule("a week isn't opened again", after.open_week >= before.open_week)
    are_past = after.closings.all_changes(before.closings, (week, _, _) => week < after.open_week)
    checks.guard_rule("only weeks before the open one are closed", are_past)

    are_listed =
      after.buyers.all_new_values(before.buyers, id => id, id => after.distributors.has(id))
    checks.guard_rule("a buyer's distributor exists", are_listed)
    none_removed =
      after.distributors.all_changes(before.distributors, (_, _, row) => row is not none)
    checks.guard_rule("a distributor is never removed", none_removed)
    products_stay = after.products.all_changes(before.products, (_, _, row) => row is not none)
    checks.guard_rule("a product is never removed", products_stay)

    proved require if before.is_valid() and checks.have_passed() { after.has_right_owners() }
    proved require if before.is_valid() and checks.have_passed() { after.has_only_past_closings() }
    proved require if before.is_valid() and checks.have_passed() { after.has_listed_buyers() }
  }
}

// A proof by `keeps_rule` starts from any rows at all. So a rule that only holds of rows that have
// passed `State.invariants` uses `guard_rule`, and is proved under this condition. The only changes
// that skip their proof are those in state.tests, which break the rules on purpose.
spec fn can_assume_invariants(before: State, tx: saved_state.Tx) -> Bool {
  before.is_valid() and not tx.skips_proof
}

fn is_by_planner(tx: saved_state.Tx) -> Bool { tx.role >= Role.planner.rank() }

// ## People and distributors

fn check_people(before: State, after: State, edit tx: saved_state.Tx) {
  (user_id, is_planner) = (tx.user_id, is_by_planner(tx))

  names_self = tx.keeps_rule(
    "only a planner can set someone else's name",
    after.names.all_changes(before.names, (id, _, _) => id == user_id) or is_planner,
  )
  proved require names_self

  by_planner = tx.keeps_rule(
    "only a planner lists distributors and their buyers",
    after.distributors.all_changes(before.distributors, (_, _, _) => is_planner)
      and after.buyers.all_changes(before.buyers, (_, _, _) => is_planner),
  )
  proved require by_planner
}

// ## Products

fn check_products(before: State, after: State, edit tx: saved_state.Tx) {
  is_planner = is_by_planner(tx)

  // The server adds the first product by itself, as it starts.
  by_planner = tx.keeps_rule(
    "only a planner changes the products",
    after.products.all_changes(before.products, (id, was, row) => {
      is_planner or (id == first_product_id and was is none and row == first_product)
    }),
  )
  proved require by_planner

  one_is_left = tx.keeps_rule(
    "the last current product isn't discontinued",
    after.products.all_changes(before.products, (id, _, _) => {
      after.is_current(id) or not before.is_current(id) or not after.current_products().is_empty()
    }),
  )
  proved require one_is_left

  remembers_offers = tx.keeps_rule(
    "a product is known to just those that were offered it",
    after.products.all_changes(before.products, (_, was, row) => {
      row is not some(now) or audit.remembers_offers(before, was, now)
    }),
  )
  proved require remembers_offers
}

// ## Requests

// A request's key is its week, its distributor and its product.
fn check_requests(before: State, after: State, edit tx: saved_state.Tx) {
  (user_id, is_planner) = (tx.user_id, is_by_planner(tx))

  by_own_buyer = tx.keeps_rule(
    "only its own buyers change a distributor's request",
    after.requests.all_changes(before.requests, (key, _, row) => {
      before.buyers.get(user_id) == key.1 and row?.owner == key.1
    }),
  )
  proved require by_own_buyer

  not_by_planner = tx.keeps_rule(
    "a planner can't change a request",
    after.requests.all_changes(before.requests, (_, _, _) => not is_planner),
  )
  proved require not_by_planner

  is_active = tx.keeps_rule(
    "a retired distributor's request can't change",
    after.requests.all_changes(before.requests, (key, _, _) => before.is_active(key.1)),
  )
  proved require is_active

  is_offered = tx.keeps_rule(
    "a request only changes while its product is offered",
    after.requests.all_changes(before.requests, (key, _, _) => before.is_offered(key.2, key.1)),
  )
  proved require is_offered

  was_carried = tx.keeps_rule(
    "a buyer keeps no more cases than were carried",
    after.requests.all_changes(before.requests, (key, _, row) => {
      row is not some(submission) or audit.keeps_only_carried(before, key.2, submission)
    }),
  )
  proved require was_carried

  in_open_week = tx.keeps_rule(
    "requests lock when the week closes",
    after.requests.all_changes(before.requests, (key, _, _) => key.0 == after.open_week),
  )
  proved require in_open_week
}

// ## Plans

fn check_plans(before: State, after: State, edit tx: saved_state.Tx) {
  is_planner = is_by_planner(tx)

  in_open_week = tx.keeps_rule(
    "only a planner changes a plan, and only while its week is open",
    after.plans.all_changes(before.plans, (week, _, _) => is_planner and week == after.open_week),
  )
  proved require in_open_week

  ends_at_retirement = after.distributors.all_changes(before.distributors, (id, _, _) => {
    after.is_active(id) or not before.is_active(id) or audit.has_no_minimum(after, id)
  })

  tx.guard_rule("retirement ends a standing minimum and its cut", ends_at_retirement)
  proved require if can_assume_invariants(before, tx) { ends_at_retirement }

  ends_with_offer = after.products.all_changes(before.products, (id, _, _) => {
    audit.ends_minimums_with_offer(before, after, id)
  })

  tx.guard_rule("taking a product away ends its standing minimum and cut", ends_with_offer)
  proved require if can_assume_invariants(before, tx) { ends_with_offer }
}

// ## Closings

fn check_closings(before: State, after: State, edit tx: saved_state.Tx) {
  week = before.open_week
  stays_open = after.open_week == week
  moves_on = is_by_planner(tx) and after.open_week == week + 1 and after.closings.has(week)

  is_final = tx.keeps_rule(
    "a closed week is never changed",
    after.closings.all_old_rows(before.closings, _ => false),
  )
  proved require is_final

  in_order = tx.keeps_rule(
    "only a planner closes a week, which opens the next",
    (moves_on or stays_open)
      and after.closings.all_changes(before.closings, (key, _, _) => moves_on and key == week),
  )
  proved require in_order

  carries_on = stays_open or audit.carries_minimums_on(before, after)
  tx.guard_rule("a closing keeps the standing minimums, and ends the cuts", carries_on)
  proved require if can_assume_invariants(before, tx) { carries_on }

  is_faithful = after.closings.all_changes(before.closings, (_, _, row) => {
    row is some(closing) and audit.is_faithful(before, closing)
  })

  tx.guard_rule("a week is split from what was saved and carried over", is_faithful)
  proved require if can_assume_invariants(before, tx) { is_faithful }
}

// ## Valid states

// What the invariants keep true of all the rows, for other proofs to rest on.
pub spec fn State.is_valid(self) -> Bool {
  @has_right_owners() and @has_only_past_closings() and @has_listed_buyers()
}

pub proof fn new_state_is_valid() { claim State {}.is_valid() }

spec fn State.has_right_owners(self) -> Bool {
  (every key: (Int, Text, Text) {
    if @requests.row(key) is some(row) { row.owner == key.1 }
  })
    and every week: Int {
      (if @plans.row(week) is some(plan) { plan.owner == factory_id })
        and (if @closings.row(week) is some(closing) { closing.owner == factory_id })
    }
}

spec fn State.has_only_past_closings(self) -> Bool {
  every week: Int {
    if @closings.row(week) is not none { week < @open_week }
  }
}

spec fn State.has_listed_buyers(self) -> Bool {
  every user_id: Text {
    if @buyers.row(user_id) is some(id) { @distributors.row(id) is not none }
  }
}
