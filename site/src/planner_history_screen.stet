// Every closed week's totals, for a planner.
import fields
import locale
import extra/data_table
import ../../src/history { WeekTotals }
import ./layout { Shell }
import ./product_picker { ProductPicker }
import ./week_chart { Column, WeekChart }
import ./words { figure }

data Row { totals: WeekTotals }

Row is fields.Fields

view PlannerHistoryScreen(edit product: Text? = none) at "/weeks" in Shell {
  live past = await Server.history.totals(@product)
  live weeks = @past.weeks
  live columns = [
    data_table.column("totals.week", "Week", cell_class: "card-top"),
    data_table.column("totals.closed_at", "Closed"),
    data_table.column("totals.supply", "Supply"),
    data_table.column("totals.need", "Need"),
    data_table.column("totals.allotted", "Allotted"),
    data_table.column("totals.left_over", "Left over"),
    data_table.column("totals.unmet", "Unmet"),
  ]
  live table =
    data_table.table(@weeks.map(totals => Row { totals }), row => "{row.totals.week}", @columns)

  <title>"History"</title>
  <header>
    <hgroup><h1>"History"</h1><p>"Open a week to see what each distributor got."</p></hgroup>
    <ProductPicker
      products={@past.products}
      shown_id={@past.product_id}
      on.pick={@product = value}
    />
  </header>

  product_id = @past.product_id else return

  if @weeks.is_empty() {
    <p class="empty">"No week has closed with this product yet."</p>
    return
  }
  <WeekChart newest_first={@weeks.map(chart_column)}/>
  <data_table.Table table={@table} label="Closed weeks" class="by-week">
    view cell(row, field) {
      week = row.totals
      match field {
        "totals.week" => <a class="row-link" href="/weeks/{week.week}?product={product_id}">
          "Week {week.week}"
        </a>
        "totals.closed_at" => "{locale.moment_date(week.closed_at)}"
        "totals.supply" => "{figure(week.supply)}"
        "totals.need" => "{figure(week.need)}"
        "totals.allotted" => <strong>{figure(week.allotted)}</strong>
        "totals.left_over" => "{figure(week.left_over)}"
        else => "{figure(week.unmet)}"
      }
    }
  </data_table.Table>
  if @table.page_count > 1 { <data_table.Footer table={@table}/> }
}

fn chart_column(totals: WeekTotals) -> Column {
  Column {
    week: totals.week,
    from_minimum: totals.from_minimums,
    from_even_share: totals.allotted - totals.from_minimums,
    unmet: totals.unmet,
  }
}
