// Where a planner keeps the list of products.
import editing { Draft }
import widgets/dialog
import ../../src/products { Listed }
import ./layout { Field, Shell }

view ProductsScreen() at "/products" in Shell {
  live listed = await Server.products.list()
  var is_adding = false

  <title>"Products"</title>
  <header>
    <hgroup>
      <h1>"Products"</h1>
      <p>"Each is rationed by itself, and they all close together."</p>
    </hgroup>
    <button class="primary" on.click={@is_adding = true}>"Add a product"</button>
  </header>
  <ul class="list">
    for product in @listed { <ProductRow product={product}/> }
  </ul>
  if @is_adding { <AddDialog on.close={@is_adding = false}/> }
}

view ProductRow(product: Listed) {
  live name = product.name
  var is_renaming = false

  <li tabindex="-1">
    if @is_renaming {
      <RenameForm product={product} on.close={@is_renaming = false}/>
    } else {
      <div class="product"><strong>{@name}</strong></div>
      <button class="ghost small" aria-label="Rename {@name}" on.click={@is_renaming = true}>
        "Rename"
      </button>
    }
  </li>
}

view RenameForm(product: Listed, on.close) {
  var draft = Draft.of(product.name)

  <form
    class="row"
    edits={edit @draft}
    key={product.id}
    on.submit={
      await Server.products.rename(product.id, form)
      on.close()
    }
  >
    <div><input aria-label="Name" value={edit @draft} required autofocus/></div>
    <button class="primary">"Save"</button>
    <button type="button" on.click={on.close()}>"Cancel"</button>
  </form>
}

view AddDialog(on.close) {
  <dialog.Dialog aria-label="New product" on.close={on.close()}>
    <form
      on.submit={
        _ = await Server.products.add(form)
        on.close()
      }
    >
      <h2>"New product"</h2>
      <Field label="Its name" name="name" required autocomplete="off"/>
      <footer>
        <button type="button" on.click={on.close()}>"Cancel"</button>
        <button class="primary">"Add"</button>
      </footer>
    </form>
  </dialog.Dialog>
}
