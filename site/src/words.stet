// How figures and dates are worded.
import locale
import time

pub fn cases(count: Int) -> Text {
  "{locale.number(count)} {if count == 1 { "case" } else { "cases" }}"
}

// A table's figure, which is a dash until it's known.
pub fn figure(count: Int?) -> Text {
  if count is some(known) { locale.number(known) } else { "–" }
}

const most_named = 3

// A list in words, which counts the rest if it's long. `plural` says what they are.
pub fn first_few(names: [Text], plural: Str) -> Text {
  if names.size <= most_named + 1 { return locale.list(names) }
  "{names[..most_named].join(", ")}, and {names.size - most_named} more {plural}"
}

// Continues a heading's line with the day that the planner has announced, if any.
pub view ClosingDay(day: time.Date?) {
  var today = locale.local_date(Clock.now())

  announced = day else return

  if @today is some(date) and announced < date {
    " · "
    <span class="warning">"Was due to close on {locale.date(announced)}, and is still open"</span>
  } else {
    " · Closes on {locale.weekday_name(announced.weekday())}, {locale.date(announced)}"
  }
}
