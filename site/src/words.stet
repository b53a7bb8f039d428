// How figures and dates are worded.
import locale

pub fn cases(count: Int) -> Text {
  "{locale.number(count)} {if count == 1 { "case" } else { "cases" }}"
}
