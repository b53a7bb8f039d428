// The rules for the names of distributors and products.
import calls
import unicode
import ./state { Name }

pub data Named { key id: Text, name: Text }

// `names` is by id.
pub fn in_order(names: Map<Text, Text>) -> List<Named> {
  names.map((id, name) => Named { id, name }).sorted_by(it => unicode.name_key(it.name))
}

// Trims a name, and refuses it if it then has a control character, or if another in `names`, which
// is by id, reads the same. `kind` says what they're the names of. These rules aren't on Name,
// since older names that break them have to open.
pub fn free_name(kind: Str, names: Map<Text, Text>, id: Str, typed: Str) -> Name {
  name = Text(unicode.trim(with_plain_blanks(typed)))
  wanted = reading(name)
  if wanted.is_empty() { fail calls.invalid("Enter a name.") }
  if name.chars.any(is_control) {
    fail calls.invalid("A name can't have a line break, a tab or any other control character.")
  }

  for other_id, other in names {
    if other_id != id and reading(other) == wanted {
      fail calls.invalid("There's already a {kind} called {other}.")
    }
  }

  Name.of(name) else fail calls.invalid("Enter a name.")
}

// A name without what a reader can't see or wouldn't count: its case, its invisible characters,
// and how the gaps between its words were typed.
fn reading(name: Str) -> Text {
  visible = unicode.split_where(with_plain_blanks(name), is_invisible).join("")
  unicode.name_key(unicode.words(visible).join(" "))
}

// The blank Braille pattern shows as a space, though Unicode calls it a symbol.
fn with_plain_blanks(name: Str) -> Text { name.replace("\u{2800}", " ") }

fn is_control(c: Char) -> Bool {
  unicode.category(c) is :control | :line_separator | :paragraph_separator
}

fn is_invisible(c: Char) -> Bool {
  unicode.is_default_ignorable(c) or (is_control(c) and not c.is_space())
}
