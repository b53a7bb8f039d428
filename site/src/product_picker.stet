// Chooses which product a record of closed weeks shows.
import ../../src/naming { Named }

pub view ProductPicker(products: List<Named>, shown_id: Text?, on.pick: Text) {
  id = shown_id else return

  <select class="product-picker" aria-label="Shown product" value={id} on.change={on.pick(value)}>
    for product in products { <option value={product.id}>{product.name}</option> }
  </select>
}
