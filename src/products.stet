// The planners' list of the products that the factory rations.
import calls { Edit }
import unicode
import server/backend { Staff, Tx }
import server/rules
import ./access
import ./naming
import ./state { Product, State, database, first_product, first_product_id }

pub type ProductName = state.Name

// For a new factory, or one whose data is from before there were products.
pub fn add_first() {
  if database.state().products.has(first_product_id) { return }
  database.change(rules.no_caller(), (db, _) => db.products.insert(first_product_id, first_product))
}

pub data Listed { key id: Text, name: ProductName }

export query list(_planner: Staff, db: State) -> List<Listed> {
  var listed = List<Listed>()
  for row in db.products.all() {
    Product { name } = row.value()
    listed.push(Listed { id: row.key(), name })
  }

  listed.sorted_by(it => unicode.name_key(it.name))
}

export mutation add(_planner: Staff, edit db: State, edit tx: Tx, name: ProductName) -> Text {
  id = tx.new_id()
  db.products.insert(id, Product { name: free_name(db, id, name) })
  id
}

export mutation rename(
  planner: Staff,
  edit db: State,
  id: Text,
  name: Edit<ProductName>,
) -> ProductName {
  var product = access.product(db, planner, id)
  product.name = free_name(db, id, name.over(product.name))
  db.products.put(id, product)
  product.name
}

// Every product's name, by its id.
pub fn names(db: State) -> Map<Text, Text> {
  Map.of(db.products.all().to_list(), ((id, product)) => (id, Text(product.name)))
}

fn free_name(db: State, id: Str, typed: Str) -> ProductName {
  naming.free_name("product", names(db), id, typed)
}
