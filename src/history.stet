// The closed weeks, newest first: all of them for a planner, and a distributor's own for its
// buyers.
import calls
import server/backend { Staff, User }
import ./access { Allotment }
import ./state { State, first_product_id }

pub data WeekTotals {
  week: Int,
  closed_at: Moment,
  supply: Int,
  need: Int,
  allotted: Int,
  from_minimums: Int,
  left_over: Int,
  unmet: Int,
}

export query totals(planner: Staff, db: State) -> List<WeekTotals> {
  db.closings.all().reversed().map(row => {
    stored = row.value()
    closing = access.open(planner, stored)
    split = closing.splits[first_product_id]
    WeekTotals {
      week: row.key(),
      closed_at: closing.at,
      supply: split.supply,
      need: split.need(),
      allotted: split.allotted(),
      from_minimums: split.lines.sum(line => line.from_minimum()),
      left_over: split.left_over,
      unmet: split.unmet(),
    }
  })
}

export query own(user: User, db: State) -> List<Allotment> {
  buyer = access.as_buyer(db, user) else fail calls.forbidden("You don't buy for a distributor.")
  weeks = List.filled_by(db.last_week(), weeks_ago => db.last_week() - weeks_ago)
  weeks.map(week => buyer.allotment(db, week, first_product_id)).filter_map(allotment => allotment)
}
