// A column for each recent week, as tall as its need and divided as a need's bar is.
import locale
import ./bars { BarKey, percent }

pub data Column { key week: Int, from_minimum: Int, from_even_share: Int, unmet: Int }

fn Column.allotted(self) -> Int { @from_minimum + @from_even_share }
fn Column.need(self) -> Int { @allotted() + @unmet }

const weeks_shown = 12

pub view WeekChart(newest_first: List<Column>) {
  live columns = newest_first[..min(weeks_shown, newest_first.size)].reversed()
  live scale = @columns.map(column => column.need()).max() else 0

  <figure class="card week-chart">
    <figcaption class="row"><h2>"Need, week by week"</h2><BarKey/></figcaption>
    <div class="plot">
      for column in @columns {
        <div
          class="week"
          role="img"
          aria-label="Week {column.week}: {locale.number(column.allotted())} of {locale.number(column.need())} allotted"
        >
          <div class="column">
            <span
              class="from-minimum"
              style.height="{percent(column.from_minimum, @scale)}%"
            ></span>
            <span
              class="from-even-share"
              style.height="{percent(column.from_even_share, @scale)}%"
            ></span>
            <span class="unmet" style.height="{percent(column.unmet, @scale)}%"></span>
            <small class="wide-only">{locale.number(column.need())}</small>
          </div>
          <small><span class="wide-only">"Week "</span>"{column.week}"</small>
        </div>
      }
    </div>
  </figure>
}
