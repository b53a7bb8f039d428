// The open week as a whole, for a planner: how each product stands, and what all buyers are told.
import calls { Edit }
import time
import unicode
import server/backend { Staff, Tx }
import ../share/rationing { Cases }
import ./access { Announcement }
import ./plans
import ./repeating
import ./state { State, WeekPlan }
import ./weeks { Decision }

pub data Summary {
  key product_id: Text,
  name: Text,
  last_supply: Cases?,
  supply: Cases?,
  can_repeat: Bool,
  minimums: Int,
  need: Int,
  requests_stated: Int,
  taking_part: Int,
}

pub data Overview {
  number: Int,
  announcement: Announcement,
  has_distributors: Bool,
  products: List<Summary>,
  decision: Decision,
}

export query this_week(planner: Staff, db: State) -> Overview {
  summaries = db.current_products().map(id => summary(db, planner, id))
  Overview {
    number: db.open_week,
    announcement: announcement(access.week_plan(db, planner)),
    has_distributors: not db.active_distributors().is_empty(),
    products: summaries.sorted_by(it => unicode.name_key(it.name)),
    decision: weeks.decision(db, planner),
  }
}

export mutation announce(
  planner: Staff,
  edit db: State,
  edit tx: Tx,
  week: Int,
  change: Edit<Announcement>,
) -> Announcement {
  db.check_is_open(week)
  saved = access.week_plan(db, planner)
  typed = change.over(announcement(saved))
  if typed.closes_on != saved.closes_on and typed.closes_on is some(day) {
    check_is_ahead(day, tx.now)
  }

  db.set_week_plan(WeekPlan { ..saved, closes_on: typed.closes_on, notice: typed.notice })
  typed
}

fn summary(db: State, planner: Staff, product_id: Str) -> Summary {
  entries = plans.entries(db, planner, product_id)
  Summary {
    product_id,
    name: access.product(db, planner, product_id).name,
    last_supply: access.last_supply(db, planner, product_id),
    supply: access.plan(db, planner, product_id).supply,
    can_repeat: repeating.output_to_copy(db, planner, product_id) is not none,
    minimums: entries.sum(entry => entry.minimum),
    need: entries.sum(entry => entry.need()),
    requests_stated: entries.count(entry => entry.request is not none),
    taking_part: entries.size,
  }
}

fn announcement(plan: WeekPlan) -> Announcement {
  Announcement { closes_on: plan.closes_on, notice: plan.notice }
}

// The server doesn't know the planner's time zone, so a day is past once it has ended everywhere.
fn check_is_ahead(day: time.Date, now: Moment) {
  if day < time.date(now - 12h) {
    fail calls.invalid("That closing day has already passed.", field: "closes_on")
  }
}
