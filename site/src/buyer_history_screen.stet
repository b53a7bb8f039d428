// A distributor's own closed weeks, for its buyers.
import fields
import locale
import extra/data_table
import ../../src/access { Allotment }
import ../../src/history
import ./layout { Shell }
import ./product_picker { ProductPicker }
import ./week_chart { Column, WeekChart }
import ./words { figure }

data Row {
  week: Int,
  closed_at: Moment,
  carried: Int,
  given_up: Int,
  new_cases: Int,
  need: Int,
  minimum: Int,
  allotted: Int,
  unmet: Int,
}

Row is fields.Fields

fn Row.new(allotment: Allotment) -> Row {
  entry = allotment.line.entry
  Row {
    week: allotment.week,
    closed_at: allotment.closed_at,
    carried: entry.stated().kept_cases,
    given_up: entry.carried - entry.stated().kept_cases,
    new_cases: entry.stated().new_cases,
    need: entry.need(),
    minimum: entry.minimum,
    allotted: allotment.line.allotted,
    unmet: allotment.line.unmet(),
  }
}

view BuyerHistoryScreen(edit product: Text? = none) at "/history" in Shell {
  live past = await Server.history.own(@product)
  live allotments = @past.weeks
  live rows = @allotments.map(allotment => Row(allotment))

  <title>"History"</title>
  <header>
    <hgroup><h1>"History"</h1><p>"What you asked for and got in each closed week."</p></hgroup>
    <ProductPicker
      products={@past.products}
      shown_id={@past.product_id}
      on.pick={@product = value}
    />
  </header>
  if @rows.is_empty() {
    <p class="empty">"Your first allotment will be listed here when the week closes."</p>
    return
  }
  <dl class="stats">
    <div><dt>"Requested in all"</dt><dd>{figure(@rows.sum(row => row.new_cases))}</dd></div>
    <div><dt>"Allotted in all"</dt><dd>{figure(@rows.sum(row => row.allotted))}</dd></div>
    <div>
      <dt>"Weeks met in full"</dt><dd>"{@rows.count(row => row.unmet == 0)} of {@rows.size}"</dd>
    </div>
  </dl>
  <WeekChart newest_first={@allotments.map(chart_column)}/>
  <OwnWeeksTable rows={@rows}/>
}

view OwnWeeksTable(rows: List<Row>) {
  live columns = [
    data_table.column("week", "Week", cell_class: "card-top"),
    data_table.column("closed_at", "Closed"),
    data_table.column("carried", "Carried"),
    data_table.column("new_cases", "New"),
    data_table.column("need", "Need"),
    data_table.column("minimum", "Minimum"),
    data_table.column("allotted", "Allotted"),
    data_table.column("unmet", "Unmet"),
  ]
  live table = data_table.table(rows, row => "{row.week}", @columns)

  <data_table.Table table={@table} label="Closed weeks" class="by-week">
    view cell(row, field) {
      match field {
        "week" => "Week {row.week}"
        "closed_at" => "{locale.moment_date(row.closed_at)}"
        "carried" => <div class="two-lines">
          <span>{figure(row.carried)}</span>
          if row.given_up > 0 { <small>"Gave up {figure(row.given_up)}"</small> }
        </div>
        "new_cases" => "{figure(row.new_cases)}"
        "need" => "{figure(row.need)}"
        "minimum" => "{figure(row.minimum)}"
        "allotted" => <strong>{figure(row.allotted)}</strong>
        else => "{figure(row.unmet)}"
      }
    }
  </data_table.Table>
  if @table.page_count > 1 { <data_table.Footer table={@table}/> }
}

fn chart_column(allotment: Allotment) -> Column {
  Column {
    week: allotment.week,
    from_minimum: allotment.line.from_minimum(),
    from_even_share: allotment.line.from_even_share(),
    unmet: allotment.line.unmet(),
  }
}
