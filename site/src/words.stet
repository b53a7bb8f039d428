// How figures and dates are worded.
import locale
import time

pub fn cases(count: Int) -> Text {
  "{locale.number(count)} {if count == 1 { "case" } else { "cases" }}"
}

// A table's figure, which is a dash until it's known.
pub fn figure(count: Int?) -> Text {
  if count is some(known) { locale.number(known) } else { "–" }
}

// Continues a heading's line with the day that the planner has announced, if any.
pub view ClosingDay(day: time.Date?) {
  var today = locale.local_date(Clock.now())

  announced = day else return

  if @today is some(date) and announced < date {
    " · "
    <span class="warning">"Was due to close on {locale.date(announced)}, and is still open"</span>
  } else {
    " · Closes on {locale.weekday_name(announced.weekday())}, {locale.date(announced)}"
  }
}
