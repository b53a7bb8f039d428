// The planners' list of the products that the factory rations.
import calls { Edit }
import unicode
import server/backend { Staff, Tx }
import server/rules
import ./access
import ./naming
import ./plans
import ./state { Name, Offer, Product, State, database, first_product, first_product_id }

// For a new factory, or one whose data is from before there were products.
pub fn add_first() {
  if database.state().products.has(first_product_id) { return }
  database.change(rules.no_caller(), (db, _) => db.products.insert(first_product_id, first_product))
}

pub data Listed { key id: Text, name: Name, offer: Offer, is_discontinued: Bool }

export query list(_planner: Staff, db: State) -> List<Listed> {
  var listed = List<Listed>()
  for row in db.products.all() {
    Product { name, offer, is_discontinued, .. } = row.value()
    listed.push(Listed { id: row.key(), name, offer, is_discontinued })
  }

  listed.sorted_by(it => unicode.name_key(it.name))
}

export mutation add(planner: Staff, edit db: State, edit tx: Tx, name: Name, offer: Offer) -> Text {
  id = tx.new_id()
  db.products.insert(id, Product {
    name: naming.free_name(db, :product, id, name),
    offer: checked(db, planner, offer),
  })

  id
}

export mutation rename(planner: Staff, edit db: State, id: Text, name: Edit<Name>) -> Name {
  var product = access.product(db, planner, id)
  product.name = naming.free_name(db, :product, id, name.over(product.name))
  db.products.put(id, product)
  product.name
}

export mutation set_offer(planner: Staff, edit db: State, id: Text, change: Edit<Offer>) -> Offer {
  product = access.product(db, planner, id)
  offer = checked(db, planner, change.over(product.offer))
  offer_anew(edit db, planner, id, product, Product { ..product, offer })
  offer
}

export mutation set_discontinued(planner: Staff, edit db: State, id: Text, is_discontinued: Bool) {
  product = access.product(db, planner, id)
  another = db.current_products().first_where(current => current != id)
  if is_discontinued and another is none {
    fail calls.invalid("{product.name} is the last current product, so it can't be discontinued.")
  }

  offer_anew(edit db, planner, id, product, Product { ..product, is_discontinued })
  prove if another is some(other) { db.is_current(other) }
}

// Saves a change in who is offered a product. Those who lose it lose their minimums and cuts too.
fn offer_anew(edit db: State, planner: Staff, id: Str, was: Product, now: Product) {
  // Those who keep it keep theirs.
  claim every other: Text {
    (before, after) = (access.plan(old db, planner, id), access.plan(db, planner, id))
    if now.is_offered_to(other) {
      after.minimums.get(other) == before.minimums.get(other)
        and after.cuts.get(other) == before.cuts.get(other)
    }
  }

  once_offered = db.distributors.all().keys().filter(it => was.is_known_to(it))
  db.products.put(id, Product { ..now, once_offered })
  plan = access.plan(db, planner, id).only_for(it => now.is_offered_to(it))
  prove every other: Text {
    saved = access.plan(old db, planner, id)
    if now.is_offered_to(other) {
      plan.minimums.get(other) == saved.minimums.get(other)
        and plan.cuts.get(other) == saved.cuts.get(other)
    }
  }

  plans.put(edit db, planner, id, plan)
}

// Refuses an id that isn't a distributor's. The rest are put in order, so that the same choice is
// always the same value.
fn checked(db: State, planner: Staff, offer: Offer) -> Offer {
  :only(ids) = offer else return :everyone
  for id in ids { _ = access.distributor(db, planner, id) }
  :only(Set.of(ids).into_list().sorted())
}
