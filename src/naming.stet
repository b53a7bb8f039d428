// The rules for the names of distributors and products.
import calls
import unicode
import ./state { Name }

pub data Named { key id: Text, name: Text }

// `names` is by id.
pub fn in_order(names: Map<Text, Text>) -> List<Named> {
  names.map((id, name) => Named { id, name }).sorted_by(it => unicode.name_key(it.name))
}

// Trims a name, and refuses it if another in `names`, which is by id, reads the same. `kind` says
// what they're the names of.
pub fn free_name(kind: Str, names: Map<Text, Text>, id: Str, typed: Str) -> Name {
  wanted = reading(typed)
  if wanted.is_empty() { fail calls.invalid("Enter a name.") }
  for other_id, other in names {
    if other_id != id and reading(other) == wanted {
      fail calls.invalid("There's already a {kind} called {other}.")
    }
  }

  Name.of(unicode.trim(typed)) else fail calls.invalid("Enter a name.")
}

// A name without what a reader can't see or wouldn't count: its case, its invisible characters,
// and how the gaps between its words were typed.
fn reading(name: Str) -> Text {
  visible = unicode.split_where(name, unicode.is_default_ignorable).join("")
  unicode.name_key(unicode.words(visible).join(" "))
}
