// Proves that the server's weeks are the kind that share/many_weeks.stet is about. `State.rules`
// saves only a closing that `audit.is_faithful` accepts. Nothing calls this code.
import server/private_rows { Private }
import ../share/many_weeks { follows }
import ../share/sheet { Sheet }
import ./audit
import ./state { Closing, State, factory_id }

// `db` is the State before the closing.
pub proof fn a_closing_follows_the_last(db: State, closing: Closing, last: Closing) {
  require audit.is_faithful(db, Private(factory_id, closing))
  require db.closings.row(db.open_week - 1) is some(row)
    and identical(row, Private(factory_id, last))
  claim follows(closing.split, last.split, db.active_distributors())

  a_closing_is_fair(db, closing)
  prove identical(audit.previous_split(db), some(last.split))
  prove many_weeks.ids(closing.split) == last.split.next_in_line(db.active_distributors())
  prove every line in closing.split.lines {
    line.entry.carried == (last.split.line_for(line.entry.distributor_id)?.unmet() else 0)
  }
}

// So a run of weeks can start before the first, and cover padding in that one too.
pub proof fn the_first_closing_follows_an_empty_week(db: State, closing: Closing, empty: Sheet) {
  require audit.is_faithful(db, Private(factory_id, closing))
  require db.closings.row(db.open_week - 1) is none and empty.lines.is_empty()
  claim follows(closing.split, empty, db.active_distributors())

  a_closing_is_fair(db, closing)
  prove audit.previous_split(db) is none
  prove many_weeks.ids(closing.split) == db.active_distributors()
  prove empty.next_in_line(db.active_distributors()) == db.active_distributors()
}

proof fn a_closing_is_fair(db: State, closing: Closing) {
  require audit.is_faithful(db, Private(factory_id, closing))
  claim many_weeks.is_fair(closing.split)

  prove identical(
    Private(factory_id, closing).read(private_rows.read_as(factory_id)),
    some(closing),
  )

  entries = closing.split.lines.map(line => line.entry)
  prove entries.map(entry => entry.distributor_id).all_distinct(id => id)
  prove closing.split.lines.all_distinct(line => line.entry.distributor_id)
  many_weeks.a_split_is_fair(closing.split)
}
