// A product's closed weeks: their totals for a planner, and a distributor's own part for its
// buyers.
import calls
import server/backend { Staff, User }
import ./access { Allotment, Buyer }
import ./naming { Named }
import ./state { Closing, State }

// `weeks` are newest first, and `products` are those to choose from. A query that names none gets
// the first.
pub data History<Week> { products: List<Named>, product_id: Text?, weeks: List<Week> }

pub data WeekTotals {
  week: Int,
  closed_at: Moment,
  supply: Int,
  need: Int,
  allotted: Int,
  from_minimums: Int,
  left_over: Int,
  unmet: Int,
}

export query totals(planner: Staff, db: State, product_id: Text? = none) -> History<WeekTotals> {
  choices = naming.in_order(db, :product)
  id = chosen(choices, product_id) else panic("a factory has a product")
  weeks = db.closings.all().reversed().map(row => {
    stored = row.value()
    week_totals(row.key(), access.unlock(planner, stored), id)
  })

  History { products: choices, product_id: id, weeks: weeks.filter_map(week => week) }
}

export query own(user: User, db: State, product_id: Text? = none) -> History<Allotment> {
  buyer = access.as_buyer(db, user) else fail calls.forbidden("You don't buy for a distributor.")
  choices = buyer.products(db).map(it => Named { id: it.id, name: it.name })
  id = chosen(choices, product_id) else return History { products: [], product_id: none, weeks: [] }
  History { products: choices, product_id: id, weeks: own_weeks(db, buyer, id) }
}

fn own_weeks(db: State, buyer: Buyer, product_id: Str) -> List<Allotment> {
  weeks = List.filled_by(db.last_week(), weeks_ago => db.last_week() - weeks_ago)
  weeks.map(week => buyer.allotment(db, week, product_id)).filter_map(allotment => allotment)
}

fn chosen(choices: [Named], wanted: Text?) -> Text? {
  if wanted is none { return choices.first()?.id }
  if not choices.any(it => it.id == wanted) { fail calls.not_found("There's no such product.") }
  wanted
}

fn week_totals(week: Int, closing: Closing, product_id: Str) -> WeekTotals? {
  split = try closing.splits.get(product_id)
  WeekTotals {
    week,
    closed_at: closing.at,
    supply: split.supply,
    need: split.need(),
    allotted: split.allotted(),
    from_minimums: split.lines.sum(line => line.from_minimum()),
    left_over: split.left_over,
    unmet: split.unmet(),
  }
}
