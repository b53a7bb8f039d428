// Proves that each product's weeks are the kind that share/many_weeks.stet is about. `State.rules`
// saves only a closing that `audit.is_faithful` accepts. Nothing calls this
// code.
import server/private_rows { Private }
import ../share/many_weeks { follows }
import ../share/sheet { Sheet }
import ./audit
import ./state { Closing, State, factory_id }

// `db` is the State before the closing.
pub proof fn each_current_product_is_closed(db: State, closing: Closing, product_id: Str) {
  require audit.is_faithful(db, Private(factory_id, closing))
  claim closing.splits.has(product_id) == db.is_current(product_id)
  claim if closing.splits.get(product_id) is some(split) {
    audit.is_faithful_split(db, product_id, split)
  }

  prove identical(
    Private(factory_id, closing).read(private_rows.read_as(factory_id)),
    some(closing),
  )
}

pub proof fn a_closing_follows_the_last(db: State, product_id: Str, split: Sheet, last: Closing) {
  require audit.is_faithful_split(db, product_id, split)
  require is_last_closing(db, last) and last.splits.has(product_id)
  claim follows(split, last.splits[product_id], db.taking_part(product_id))

  previous = last.splits[product_id]
  a_closing_is_fair(db, product_id, split)
  prove identical(audit.previous_split(db, product_id), some(previous))
  prove many_weeks.ids(split) == previous.next_in_line(db.taking_part(product_id))
  prove every line in split.lines {
    line.entry.carried == (previous.line_for(line.entry.distributor_id)?.unmet() else 0)
  }
}

// So a run of weeks can start before a product's first, and cover padding in that one too.
pub proof fn the_first_closing_follows_an_empty_week(
  db: State,
  product_id: Str,
  split: Sheet,
  last: Closing,
  empty: Sheet,
) {
  require audit.is_faithful_split(db, product_id, split) and empty.lines.is_empty()
  require db.closings.row(db.open_week - 1) is none
    or (is_last_closing(db, last) and not last.splits.has(product_id))
  claim follows(split, empty, db.taking_part(product_id))

  a_closing_is_fair(db, product_id, split)
  prove audit.previous_split(db, product_id) is none
  prove many_weeks.ids(split) == db.taking_part(product_id)
  prove empty.next_in_line(db.taking_part(product_id)) == db.taking_part(product_id)
}

spec fn is_last_closing(db: State, last: Closing) -> Bool {
  db.closings.row(db.open_week - 1) is some(row) and identical(row, Private(factory_id, last))
}

proof fn a_closing_is_fair(db: State, product_id: Str, split: Sheet) {
  require audit.is_faithful_split(db, product_id, split)
  claim many_weeks.is_fair(split)

  entries = split.lines.map(line => line.entry)
  prove entries.map(entry => entry.distributor_id).all_distinct(id => id)
  prove split.lines.all_distinct(line => line.entry.distributor_id)
  many_weeks.a_split_is_fair(split)
}
