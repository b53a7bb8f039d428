// The open week's products, from where a planner opens their plans and closes the week.
import editing { Draft }
import fields
import extra/data_table { Query }
import widgets/toasts
import ../../src/overview { Overview, Summary }
import ./close_button { CloseButton }
import ./layout { Field, Shell }
import ./repeat_button { RepeatButton }
import ./words { ClosingDay, figure }

data Row { product: Summary }

Row is fields.Fields

view OverviewScreen() at "/plan" in Shell {
  live week = await Server.overview.this_week()

  <title>"Week {@week.number}"</title>
  <WeekOverview week={@week} key={@week.number}/>
}

view WeekOverview(week: Overview) {
  var draft = Draft.of(week.announcement)
  live is_saved = @draft.value() == week.announcement

  <header>
    <hgroup>
      <h1>"Week {week.number}"</h1>
      <p>
        {week.products.size.with_noun("product", "products")}
        <ClosingDay day={week.announcement.closes_on}/>
      </p>
    </hgroup>
    if week.has_distributors { <CloseButton week={week} is_saved={@is_saved}/> }
  </header>
  if not week.has_distributors {
    <div class="empty">
      <p>"Add the distributors that the factory supplies, and then invite their buyers."</p>
      <a class="button primary" href="/distributors">"Add distributors"</a>
    </div>
  }
  <form
    class="announcement"
    edits={edit @draft}
    key={week.number}
    on.submit={
      await Server.overview.announce(week.number, form)
      toasts.show("The announcement is saved.", kind: :success)
    }
  >
    <div class="card field-row">
      <Field label="Closing day" type="date" value={edit @draft.closes_on}/>
      <Field
        label="Notice to all buyers"
        is_wide={true}
        placeholder="Optional"
        value={edit @draft.notice}
      />
      <button class.primary={not @is_saved}>"Save announcement"</button>
    </div>
  </form>
  <RepeatButton week={week}/>
  <ProductTable products={week.products}/>
}

// It has one page, so that no product is closed unseen.
view ProductTable(products: List<Summary>) {
  var chosen = Query {}
  live columns = [
    data_table.column("product.name", "Product", cell_class: "wrap"),
    data_table.column("product.last_supply", "Last week's output"),
    data_table.column("product.supply", "Output"),
    data_table.column("product.minimums", "Minimums"),
    data_table.column("product.need", "Need"),
    data_table.column("product.requests_stated", "Requests stated"),
  ]
  live table = data_table.table(
    products.map(product => Row { product }),
    row => row.product.product_id,
    @columns,
    Query { ..@chosen, page_size: products.size },
    default_sort: "product.name",
    on.query: @chosen = value,
  )

  <data_table.Table table={@table} label="This week's products">
    view cell(row, field) {
      product = row.product
      match field {
        "product.name" => <a class="row-link" href="/plan/{product.product_id}">{product.name}</a>
        "product.last_supply" => "{figure(product.last_supply)}"
        "product.supply" => if product.supply is none {
          <span class="badge warning">"No output yet"</span>
        } else {
          <strong>{figure(product.supply)}</strong>
        }
        "product.minimums" => "{figure(product.minimums)}"
        "product.need" => "{figure(product.need)}"
        else => "{product.requests_stated} of {product.taking_part}"
      }
    }
  </data_table.Table>
}
