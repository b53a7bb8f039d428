// The rules for the names of distributors and products.
import calls
import unicode
import ./state { Name, State }

pub type Kind = distributor | product
pub data Named { key id: Text, name: Text }

// Every name of this kind, by its id.
pub fn names(db: State, kind: Kind) -> Map<Text, Text> {
  match kind {
    :distributor => Map.of(db.distributors.all().to_list(), ((id, row)) => (id, Text(row.name)))
    :product => Map.of(db.products.all().to_list(), ((id, row)) => (id, Text(row.name)))
  }
}

pub fn in_order(db: State, kind: Kind) -> List<Named> {
  names(db, kind).map((id, name) => Named { id, name }).sorted_by(it => unicode.name_key(it.name))
}

// Trims a name, and refuses it if it then has a control character, or if another of its kind reads
// the same. A distributor that was listed twice would get two shares. These rules aren't on Name,
// since older names that break them have to open.
pub fn free_name(db: State, kind: Kind, id: Str, typed: Str) -> Name {
  name = Text(unicode.trim(with_plain_blanks(typed)))
  wanted = reading(name)
  if wanted.is_empty() { fail calls.invalid("Enter a name.") }
  if name.chars.any(is_control) {
    fail calls.invalid("A name can't have a line break, a tab or any other control character.")
  }

  for other_id, other in names(db, kind) {
    if other_id != id and reading(other) == wanted {
      fail calls.invalid("There's already a {kind.name} called {other}.")
    }
  }

  Name.of(name) else fail calls.invalid("Enter a name.")
}

// A name without what a reader can't see or wouldn't count: its case, its invisible characters,
// and how the gaps between its words were typed.
fn reading(name: Str) -> Text {
  visible = unicode.split_where(with_plain_blanks(name), is_invisible).join("")
  unicode.name_key(unicode.words(visible).join(" "))
}

// The blank Braille pattern shows as a space, though Unicode calls it a symbol.
fn with_plain_blanks(name: Str) -> Text { name.replace("\u{2800}", " ") }

fn is_control(c: Char) -> Bool {
  unicode.category(c) is :control | :line_separator | :paragraph_separator
}

fn is_invisible(c: Char) -> Bool {
  unicode.is_default_ignorable(c) or (is_control(c) and not c.is_space())
}
