// The form in which a buyer says how many cases of each product they need.
import editing { Draft }
import locale
import router
import widgets/toasts
import ../../share/sheet { Request }
import ../../src/requests { Item, OwnProduct, OwnWeek }
import ./layout { Field }
import ./words { cases }

pub view RequestForm(week: OwnWeek) {
  live stated = week.products.map(it => Item { product_id: it.id, request: it.entry.stated() })
  var draft = Draft.of(@stated)
  live mistyped = week.products.filter(product => {
    @draft.any(item => item.product_id.text() == product.id and item.value() is none)
  })

  // The form would keep a row that has been typed in, though its product can no longer be ordered.
  // It has no fields then, and would stop every save.
  task drop_lost_products {
    restart on @draft.count(item => not is_offered(week, item))

    @draft.retain(item => is_offered(week, item))
  }

  task warn_of_unsaved_request {
    run while @draft.value() != @stated

    await router.ask_before_leaving("Leave without saving your request?")
  }

  <form
    class="card request"
    edits={edit @draft}
    key="{week.distributor_id} {week.number}"
    on.submit={
      await Server.requests.save(week.distributor_id, week.number, form)
      toasts.show("Your request is saved.", kind: :success)
    }
  >
    <h2>"Your request for week {week.number}"</h2>
    for product in week.products {
      at = @draft.find_where(item => item.product_id.text() == product.id) else continue
      <ProductFields product={product} request={edit @draft[at].request}/>
    }
    <div class="save">
      <button class="primary">"Save request"</button>
      if @mistyped.is_empty() {
        <small class="muted">"You can change it until the week closes."</small>
      } else {
        <small class="danger">
          "Nothing can be saved until you mend {locale.list(@mistyped.map(it => it.name))}."
        </small>
      }
    </div>
  </form>
}

fn is_offered(week: OwnWeek, item: Draft<Item>) -> Bool {
  week.products.any(product => product.id == item.product_id.text())
}

view ProductFields(product: OwnProduct, edit request: Draft<Request>) {
  live entry = product.entry
  live typed = @request.value()

  <div class="product-part" role="group" aria-label={product.name}>
    <header class="row">
      <h3>{product.name}</h3>
      if @typed != @entry.stated() {
        <span class="badge warning end">"Unsaved changes"</span>
      } else if product.receipt is none {
        <span class="badge warning end">"Not stated yet"</span>
      } else {
        <span class="badge success end">"Stated"</span>
      }
    </header>
    <div class="request-fields">
      <Field
        label="New cases needed"
        aria-label="New cases needed of {product.name}"
        inputmode="numeric"
        value={edit @request.new_cases}
        required
      />
      if @entry.carried > 0 {
        <div>
          <label>
            "Carried cases still needed"
            <input
              inputmode="numeric"
              aria-label="Carried cases still needed of {product.name}"
              aria-describedby="carried-{product.id}"
              value={edit @request.kept_cases}
              required
            />
            <small id="carried-{product.id}">
              "You carried over {cases(@entry.carried)}. Lower this to give some up."
            </small>
          </label>
        </div>
      }
    </div>
    <p class="total">
      "Need this week"
      <output>
        if @typed is some(it) { {cases(it.new_cases + it.kept_cases)} } else { "–" }
      </output>
    </p>
    if @entry.minimum < product.standing_minimum {
      <p class="status warning">
        "Your minimum is cut to {cases(@entry.minimum)} for this week. Your standing minimum is {cases(product.standing_minimum)}."
      </p>
    } else if @entry.minimum > 0 {
      <p class="status success">"This week's plan guarantees you up to {cases(@entry.minimum)}."</p>
    }
    if product.receipt is some(receipt) {
      <small class="muted receipt">
        "Saved by {receipt.name} ({receipt.email}), {locale.date_time(receipt.at)}"
      </small>
    }
  </div>
}
