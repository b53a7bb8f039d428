// Where a planner keeps the list of products, and says who is offered each.
import widgets/dialog
import ../../src/distributors
import ../../src/products { Listed }
import ./layout { Shell }
import ./product_dialogs { AddDialog, OfferDialog }
import ./rename_form { RenameForm }
import ./words { first_few }

view ProductsScreen() at "/products" in Shell {
  live listed = await Server.products.list()
  live firms = await Server.distributors.list()
  var is_adding = false
  var offering_id: Text? = none

  <title>"Products"</title>
  <header>
    <hgroup>
      <h1>"Products"</h1>
      <p>"Each is rationed by itself, and they all close together."</p>
    </hgroup>
    <button class="primary" on.click={@is_adding = true}>"Add a product"</button>
  </header>
  <ul class="list">
    for product in @listed.sorted_by(it => it.is_discontinued) {
      <ProductRow product={product} firms={@firms} on.offer={@offering_id = product.id}/>
    }
  </ul>
  if @is_adding {
    <AddDialog firms={@firms} on.close={@is_adding = false}/>
  }
  if @listed.first_where(it => it.id == @offering_id) is some(product) {
    <OfferDialog product={product} firms={@firms} on.close={@offering_id = none}/>
  }
}

view ProductRow(product: Listed, firms: List<distributors.Listed>, on.offer) {
  live name = product.name
  var is_renaming = false

  fn discontinue() {
    detail = "Its standing minimums and cuts end, and nobody can order it until it's brought back. If a week closes meanwhile, its requests and carried need are lost too."
    if await dialog.confirm(
      "Discontinue {@name}?",
      detail: detail,
      accept: "Discontinue",
      is_destructive: true,
    ) {
      await Server.products.set_discontinued(product.id, true)
    }
  }

  <li tabindex="-1">
    if @is_renaming {
      <RenameForm
        id={product.id}
        name={@name}
        on.rename={_ = await Server.products.rename(product.id, value)}
        on.close={@is_renaming = false}
      />
    } else {
      <div class="product">
        <strong>{@name}</strong><small>"For {audience(product, firms)}"</small>
      </div>
      if product.is_discontinued { <span class="badge">"Discontinued"</span> }
      <button class="small" aria-label="Change who is offered {@name}" on.click={on.offer()}>
        "Offer to…"
      </button>
      <button class="ghost small" aria-label="Rename {@name}" on.click={@is_renaming = true}>
        "Rename"
      </button>
      if product.is_discontinued {
        <button
          class="ghost small"
          aria-label="Bring back {@name}"
          on.click={await Server.products.set_discontinued(product.id, false)}
        >
          "Bring back"
        </button>
      } else {
        <button class="ghost small" aria-label="Discontinue {@name}" on.click={await discontinue()}>
          "Discontinue"
        </button>
      }
    }
  </li>
}

fn audience(product: Listed, firms: [distributors.Listed]) -> Text {
  :only(ids) = product.offer else return "every distributor"
  if ids.is_empty() { return "no distributor" }
  "{first_few(firms.filter(it => ids.has(it.id)).map(it => Text(it.name)), "distributors")} only"
}
