// A closed week, as a planner sees it.
import icons { Icon }
import locale
import ../../src/weeks
import ./layout { Shell }
import ./sheet_table { SheetTable, SheetTotals }

view WeekScreen(number: Int) at "/weeks/{number}" in Shell {
  live week = await Server.weeks.closed(number)

  <title>"Week {number}"</title>
  <header>
    <hgroup>
      <h1>"Week {number}'s allotments"</h1>
      <p>"Closed by {@week.closed_by}, {locale.date_time(@week.closed_at)}"</p>
    </hgroup>
    <a class="button" href="/weeks/{number}/allotments.csv" download="">
      <Icon name={icons.download}/>"Download for shipping"
    </a>
  </header>
  <SheetTotals split={@week.split}/>
  <SheetTable
    entries={@week.split.lines.map(line => line.entry)}
    split={@week.split}
    names={@week.names}
    is_preview={false}
  >
    view minimum(row) { "{locale.number(row.entry.minimum)}" }
  </SheetTable>
}
