// A closed week, as a planner sees it, one product at a time.
import icons { Icon }
import locale
import ../../src/weeks
import ./layout { Shell }
import ./product_picker { ProductPicker }
import ./sheet_table { SheetTable, SheetTotals }

view PlannerClosedWeekScreen(
  number: Int,
  edit product: Text? = none,
) at "/weeks/{number}" in Shell {
  live week = await Server.weeks.closed(number, @product)

  <title>"Week {number}"</title>
  <header>
    <hgroup>
      <h1>"Week {number}'s allotments"</h1>
      <p>"Closed by {@week.closed_by}, {locale.date_time(@week.closed_at)}"</p>
    </hgroup>
    <div class="row">
      <ProductPicker
        products={@week.products}
        shown_id={@week.product_id}
        on.pick={@product = value}
      />
      <a class="button" href="/weeks/{number}/allotments.csv" download="">
        <Icon name={icons.download}/>"Download for shipping"
      </a>
    </div>
  </header>
  <SheetTotals split={@week.split}/>
  <SheetTable
    entries={@week.split.lines.map(line => line.entry)}
    split={@week.split}
    names={@week.names}
    is_preview={false}
  >
    view minimum(row) { "{locale.number(row.entry.minimum)}" }
  </SheetTable>
}
