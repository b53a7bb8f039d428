// A server that refused everything would keep all of `State.rules`. So this proves that valid calls
// are accepted. Nothing calls this code.
import calls { Edit, Seen }
import server/backend { Staff, Tx, User }
import server/members { Members }
import server/store
import ../share/sheet { Request }
import ./access
import ./plans
import ./requests { Item }
import ./state { State }
import ./weeks

// Once each product's output has been entered, a planner who has seen the current plans can close
// the week, whatever else has been saved.
pub fn a_planned_week_closes(planner: Staff, edit db: State, edit tx: Tx) {
  proved require db.is_valid()
  proved require every id in db.current_products() {
    access.plan(db, planner, id).supply is not none
  }

  claim succeeds and db.open_week == old db.open_week + 1 and db.closings.has(old db.open_week)

  // The first two only panic if a week's number overflows, and the next two if the store is damaged
  // or vast. The last needs a closing for the open week, which a valid State doesn't have.
  claim never panics except [
    State.last_week,
    State.next_week,
    store.panic_key_has_wrong_type,
    store.panic_too_many_rows,
    store.panic_key_is_taken,
  ]

  weeks.close(planner, edit db, edit tx, Seen.of(weeks.decision(db, planner)))
}

// A buyer who has seen their current requests can replace any of them, if their distributor takes
// part and they keep no more than it carried. What they typed is what's saved.
pub fn a_valid_order_is_saved(
  user: User,
  edit db: State,
  edit tx: Tx,
  accounts: Members,
  typed: [Request],
) -> Bool {
  claim succeeds and result

  week = requests.own_week(user, db, accounts) else return true
  shown = week.products
  if week.is_retired or typed.size != shown.size { return true }
  for i, product in shown {
    if typed[i].kept_cases > product.entry.carried { return true }
  }

  was = shown.map(product => Item { product_id: product.id, request: product.entry.stated() })
  now = List.filled_by(shown.size, i => Item { product_id: shown[i].id, request: typed[i] })
  buyer = access.as_buyer(db, user) else return false
  positions = requests.on_form(db, buyer)
  prove positions.all_distinct(it => it.product.id)
  prove now.all_distinct(it => it.product_id) and was.all_distinct(it => it.product_id)
  prove every i in 0..shown.size { typed[i].kept_cases <= shown[i].entry.carried }
  prove every i in 0..shown.size {
    positions[i].product.is_offered
      and identical(requests.look_up(db, buyer, now[i].product_id), some(positions[i]))
  }

  prove every i in 0..shown.size {
    identical(was.first_where(it => it.product_id == now[i].product_id), some(was[i]))
  }

  looked_up = requests.look_up_all(db, buyer, now)
  prove every i in 0..shown.size { identical(looked_up[i], some(positions[i])) }
  prove every i in 0..shown.size { requests.is_valid(looked_up[i], was, now[i]) }

  change = Edit.of(was, now)
  prove identical(change.stand_in().was, was) and identical(change.stand_in().now, now)
  stated = requests.save(user, edit db, edit tx, week.distributor_id, week.number, change)
  prove identical(stated, now)
  prove identical(buyer.products(db), buyer.products(old db))
  saved = requests.own_week(user, db, accounts) else return false
  saved.products.map(product => product.entry.request) == typed.map(request => some(request))
}
