// The forms that add a product, and say who is offered it.
import browser
import editing { Draft }
import text_search
import unicode
import widgets/combobox { Option }
import widgets/dialog
import ../../src/distributors
import ../../src/products { Listed }
import ../../src/state { Offer }
import ./layout { Field }

pub view AddDialog(firms: List<distributors.Listed>, on.close) {
  // There's no default, since an own brand can't be hidden again once everyone has been offered it.
  var offer = Draft<Offer>.blank()

  <dialog.Dialog aria-label="New product" on.close={on.close()}>
    <form
      edits={edit @offer}
      key="new product"
      on.submit={
        _ = await Server.products.add(form)
        on.close()
      }
    >
      <h2>"New product"</h2>
      <Field label="Its name" name="name" required autocomplete="off"/>
      <OfferFields offer={edit @offer} firms={firms}/>
      <footer>
        <button type="button" on.click={on.close()}>"Cancel"</button>
        <button class="primary">"Add"</button>
      </footer>
    </form>
  </dialog.Dialog>
}

pub view OfferDialog(product: Listed, firms: List<distributors.Listed>, on.close) {
  var offer = Draft.of(product.offer)

  <dialog.Dialog aria-label="Who is offered it" on.close={on.close()}>
    <form
      edits={edit @offer}
      key={product.id}
      on.submit={
        await Server.products.set_offer(product.id, form)
        on.close()
      }
    >
      <h2>{product.name}</h2>
      <OfferFields offer={edit @offer} firms={firms}/>
      <p class="muted">
        "A distributor that it's taken from loses its standing minimum and any cut. If a week closes meanwhile, it loses its carried need too."
      </p>
      <footer>
        <button type="button" on.click={on.close()}>"Cancel"</button>
        <button class="primary">"Save"</button>
      </footer>
    </form>
  </dialog.Dialog>
}

view OfferFields(edit offer: Draft<Offer>, firms: List<distributors.Listed>) {
  // Enter in any of a form's fields presses its first submit button. That mustn't be Save or Add,
  // since a half-made offer ends minimums and shows names for good.
  <button type="submit" hidden on.click={event.prevent_default()}>"Do nothing"</button>
  <fieldset>
    <legend>"Offered to"</legend>
    <label>
      <input type="radio" value="everyone" checked={edit @offer}/>
      "Every distributor, including later ones"
    </label>
    <label><input type="radio" value="only" checked={edit @offer}/> "Only those that I pick"</label>
  </fieldset>
  if @offer.only.is_on() { <DistributorPicker offer={edit @offer} firms={firms}/> }
}

view DistributorPicker(edit offer: Draft<Offer>, firms: List<distributors.Listed>) {
  var search = ""
  var is_after_arrow = false
  live picked = @offer.only.map(id => Text(id.text()))
  live options = firms.map(it => Option {
    value: it.id,
    label: if it.is_retired { "{it.name} (retired)" } else { it.name },
  })

  live matches = @options.filter(it => text_search.contains(it.label, @search))

  // An empty search lists everyone, and MultiSelect would take Enter to mean the first of them. So
  // this hears each key before it does, and lets that Enter through only if an arrow led to it.
  fn ignore_idle_enter(field: HTMLElement) {
    field.on_keydown(pressed => {
      if pressed.key == "Enter" and @search.is_empty() and not @is_after_arrow {
        pressed.stop_propagation()
      }

      @is_after_arrow = pressed.key is "ArrowDown" | "ArrowUp"
    }, capture: true)
  }

  // MultiSelect's own pick clears the search, but it makes none once Escape or Tab closes its list.
  fn pick_if_still_searching() {
    if @search.is_empty() { return }
    found = @matches.first_where(it => not @picked.has(it.value)) else return
    @offer.only.set(@picked + [found.value])
  }

  <combobox.MultiSelect
    aria-label="Picked distributors"
    placeholder="Find a distributor"
    chosen={@options.filter(it => @picked.has(it.value))}
    options={@matches}
    on.mount={ignore_idle_enter(element)}
    on.keydown.enter={pick_if_still_searching()}
    on.search={@search = unicode.trim(value)}
    on.change={@offer.only.set(value.map(it => it.value))}
  />

  // So that taking it from one of 200 distributors isn't 199 picks.
  <div>
    <button type="button" class="small" on.click={@offer.only.set(firms.map(it => it.id))}>
      "Pick all"
    </button>
  </div>
}
