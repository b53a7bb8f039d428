// Closing a week, and what planners see of the closed ones.
import calls { Seen }
import codec
import json
import sha256
import time
import server/backend { Staff, Tx }
import server/private_rows { Private }
import ../share/sheet { Sheet }
import ./access
import ./account
import ./audit
import ./naming { Named }
import ./plans
import ./state { Closing, State, WeekPlan, factory_id }

// What a planner decides on when they close a week. The requests aren't part of it, since buyers
// may change theirs until the last moment. `plans` is a hash of the current products' offers and
// plans, which together may be too long to send.
pub data Decision { week: Int, plans: Text }

pub fn decision(db: State, planner: Staff) -> Decision {
  all_plans = db.current_products().map(id => {
    (id, access.product(db, planner, id).offer, plans.details(db, id, access.plan(db, planner, id)))
  })

  Decision { week: db.open_week, plans: codec.hex(sha256.sha256(json.encode(all_plans))) }
}

// Locks the requests, splits each product's supply, and opens the next week with the standing
// minimums.
export mutation close(planner: Staff, edit db: State, edit tx: Tx, seen: Seen<Decision>) {
  claim if succeeds { audit.carries_minimums_on(old db, db) }

  week = db.open_week
  if seen.value.week < week {
    fail calls.invalid("Week {seen.value.week} has already been closed.")
  }

  seen.check_unchanged(
    decision(db, planner),
    message: "A product or its plan has changed since you saw it. Look it over, and then close the week again.",
  )

  if db.current_products().first_where(id => access.plan(db, planner, id).supply is none)
      is some(id) {
    name = access.product(db, planner, id).name
    fail calls.invalid("Enter the output for {name} before you close the week.")
  }

  db.closings.insert(week, split_open_week(db, planner, tx.now))
  open_next_week(edit db, planner, time.date(tx.now))
}

fn open_next_week(edit db: State, planner: Staff, today: time.Date) {
  claim audit.carries_minimums_on(old db, db)

  closed_plan = access.week_plan(db, planner)
  db.open_week = db.next_week()
  db.set_week_plan(WeekPlan {
    plans: closed_plan.standing_plans(),
    closes_on: next_closing_day(closed_plan.closes_on, today),
  })
}

fn split_open_week(db: State, planner: Staff, now: Moment) -> Private<Closing> {
  proved require every id in db.current_products() {
    access.plan(db, planner, id).supply is not none
  }

  claim result.owner == factory_id
  claim if audit.is_faithful(db, result) returns is_right { is_right or not db.is_valid() }

  current = db.current_products()
  var splits = Map<Text, Sheet>()
  for at, product_id in current {
    invariant every id in current[..at] { splits.has(id) }
    invariant every id, split in splits {
      db.is_current(id)
        and if audit.is_faithful_split(db, id, split) returns is_right {
          is_right or not db.is_valid()
        }
    }

    splits[product_id] = split_product(db, planner, product_id)
  }

  prove every id: Text { splits.has(id) == db.is_current(id) }
  prove if db.is_valid() { audit.first_wrong(db, splits) is none }
  Private(factory_id, Closing { splits, planner_id: planner.id, at: now })
}

fn split_product(db: State, planner: Staff, product_id: Str) -> Sheet {
  proved require access.plan(db, planner, product_id).supply is not none
  claim if db.is_valid() { audit.is_faithful_split(db, product_id, result) }

  supply = access.plan(db, planner, product_id).supply else panic("it has been entered")
  entries = plans.entries(db, planner, product_id)
  split = sheet.split(supply, entries)
  split
}

// The same weekday in the following week, or in the first one that's still ahead.
fn next_closing_day(announced: time.Date?, today: time.Date) -> time.Date? {
  day = try announced
  weeks_late = max(0, time.days_between(day, today) / 7)
  day.plus_days(7 * (weeks_late + 1))
}

// One product's part of a closed week. `products` are all that it closed.
pub data ClosedWeek {
  closed_by: Text,
  closed_at: Moment,
  products: List<Named>,
  product_id: Text,
  split: Sheet,
  names: Map<Text, Text>,
}

// With no product, this gives the first by name.
export query closed(
  planner: Staff,
  db: State,
  number: Int,
  product_id: Text? = none,
) -> ClosedWeek {
  closing = access.closing(db, planner, number)
    else fail calls.not_found("Week {number} hasn't been closed.")
  choices = naming.in_order(db, :product).filter(it => closing.splits.has(it.id))
  product = choices.first_where(it => product_id is none or it.id == product_id)
    else fail calls.not_found("Week {number} closed without that product.")
  ClosedWeek {
    closed_by: account.name_of(db, closing.planner_id),
    closed_at: closing.at,
    products: choices,
    product_id: product.id,
    split: closing.splits[product.id],
    names: naming.names(db, :distributor),
  }
}
