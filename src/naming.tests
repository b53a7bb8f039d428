// These go through the characters by their codes, and so share no table with the code.
const control_refusal = "A name can't have a line break, a tab or any other control character."
const taken_refusal = "There's already a distributor called Alder Foods."

fn is_blank(code: Int) -> Bool {
  code is 0x9..=0xd | 0x20 | 0x85 | 0xa0 | 0x1680 | 0x2000..=0x200a | 0x2028 | 0x2029 | 0x202f
    | 0x205f | 0x2800 | 0x3000
}

fn is_control_or_break(code: Int) -> Bool { code is 0x0..=0x1f | 0x7f..=0x9f | 0x2028 | 0x2029 }

fn character(code: Int) -> Text {
  "{Char.of(u32(code)) else panic("it's below the surrogates")}"
}

// The name that's saved beside `saved`, or else the refusal.
fn outcome(typed: Str, saved: Str = "Alder Foods") -> Text {
  names = Map.of([Text(saved)], name => (Text("alder"), name))
  Text(free_name("distributor", names, "new", typed)) catch e { e.message }
}

test "a blank is trimmed, a control character is then refused, and no other is" {
  for code in 0..=0x3100 {
    stray = character(code)
    ends = outcome("{stray}Dune{stray}")
    if is_blank(code) {
      expect ends == "Dune" and outcome(stray) == "Enter a name."
      expect outcome(" {stray} Dune {stray} ") == "Dune"
    } else {
      expect ends == if is_control_or_break(code) { control_refusal } else { "{stray}Dune{stray}" }
    }

    inside = outcome("Alder{stray}Foods")
    expect (inside == control_refusal) == is_control_or_break(code)
    expect (inside == taken_refusal) == (is_blank(code) and not is_control_or_break(code))
  }
}

// Earlier releases saved such names, and their data has to open.
test "a saved name with a blank or a control character is valid, and keeps its reading taken" {
  for code in 0..=0x3100 {
    if not is_blank(code) and not is_control_or_break(code) { continue }
    saved: Text = "Al{character(code)}der{character(code)}"
    expect Name.of(saved) is not none
    expect outcome(if is_blank(code) { "Al der" } else { "Alder" }, saved)
      == "There's already a distributor called {saved}."
  }
}

expect outcome("\u{410}lder Foods") == "\u{410}lder Foods"
