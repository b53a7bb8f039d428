// The rules for the names of distributors and products.
import calls { Edit }
import test_tabs { BrowserTab, css }
import server/scenarios
import ./distributors
import ./factory {
  add_distributor, add_firm, add_product, allotments, an_open_week_of_two_products, close_week,
  play, rename_product, set_discontinued, shown_names, signed_in, spreadsheet_rows,
}
import ./products
import ./state { Distributor, first_product_id }

const control_refusal = "A name can't have a line break, a tab or any other control character."

test "two distributors can't have the same name" with scenarios {
  play(() => {
    (planner, _, birch) = (signed_in("admin"), add_distributor("Alder"), add_distributor("Birch"))
    refusal = "There's already a distributor called Alder."
    expect add_distributor(" ALDER") fails e and e.message == refusal
    expect planner.send(Server.distributors.rename(birch, Edit.of("Birch", "alder"))) fails e
      and e.message == refusal
  })
}

test "a second space doesn't make a new name" with scenarios {
  play(() => {
    _ = add_distributor("Alder Foods")
    expect add_distributor("Alder  Foods") fails e
      and e.message == "There's already a distributor called Alder Foods."
  })
}

test "a blank Braille pattern or a control character doesn't make a new name" with scenarios {
  play(() => {
    (planner, _, birch) = (signed_in("admin"), add_distributor("Alder"), add_distributor("Birch"))
    (name, refusal) = each(
      ("Alder\u{2800}", "There's already a distributor called Alder."),
      ("Alder\u{7}", control_refusal),
      ("\u{2800}", "Enter a name."),
      ("Du\nne", control_refusal),
    )

    expect add_distributor(name) fails e and e.message == refusal
    expect planner.send(Server.distributors.rename(birch, Edit.of("Birch", name))) fails e
      and e.message == refusal
    _ = add_distributor("Dune\n")
    expect planner.send(Server.distributors.list()).map(it => it.name) == ["Alder", "Birch", "Dune"]
  })
}

test "a product's name follows the rules for a distributor's, in a list of its own" with scenarios {
  play(() => {
    (planner, _) = (signed_in("admin"), add_firm("Alder", "ann"))
    flour = add_product("Flour")
    (name, refusal) = each(
      (" flour ", "There's already a product called Flour."),
      ("Flo\u{200b}ur", "There's already a product called Flour."),
      ("Flour\u{2800}", "There's already a product called Flour."),
      ("\u{2800}", "Enter a name."),
      ("Flo\nur", control_refusal),
    )

    expect add_product(name) fails e and e.message == refusal
    expect rename_product(first_product_id, "Product 1", name) fails e and e.message == refusal
    rename_product(flour, "Flour", "FLOUR")
    _ = add_product("Alder")
    expect planner.send(Server.products.list()).map(it => it.name)
      == ["Alder", "FLOUR", "Product 1"]
  })
}

// ## Through the page

fn rename_by_enter(tab: BrowserTab, was: Str, now: Str) {
  tab.click("Rename {was}")
  tab.type("Name", now)
  tab.press("enter")
}

test "new names show in a closed week and its spreadsheet, in their new order"
    with scenarios, test_tabs {
  play(() => {
    _ = an_open_week_of_two_products()
    close_week()
    tab = signed_in("admin").open_tab("/distributors")
    rename_by_enter(tab, "Alder", "Yew")
    tab.click("Products")
    rename_by_enter(tab, "Flour", "Wheat")
    expect tab.texts(css("li strong")) == ["Oats", "Wheat"]

    tab.visit("/weeks/1")
    tab.type("Shown product", "Wheat")
    expect shown_names(tab) == ["Birch", "Cedar", "Yew"]
    expect allotments(tab) == ["40", "10", "70"]
    expect spreadsheet_rows(1) == [
      "Birch,Oats,0,0,0,0",
      "Birch,Wheat,500,30,40,460",
      "Cedar,Oats,0,0,0,0",
      "Cedar,Wheat,500,0,10,490",
      "Yew,Oats,0,0,0,0",
      "Yew,Wheat,500,60,70,430",
    ]
  })
}

test "a distributor's form says that a name is taken, and keeps what was typed"
    with scenarios, test_tabs {
  play(() => {
    _ = an_open_week_of_two_products()
    tab = signed_in("admin").open_tab("/distributors")
    rename_by_enter(tab, "Birch", "alder")
    expect tab.texts(css("li .form-error")) == ["There's already a distributor called Alder."]
    expect tab.value("Name") == "alder"
    tab.click("Cancel")
    expect tab.texts(css("li strong")) == ["Alder", "Birch", "Cedar"]
  })
}

test "a product's form says that a name is taken, even by a discontinued one"
    with scenarios, test_tabs {
  play(() => {
    (_, _, oats) = an_open_week_of_two_products()
    set_discontinued(oats, true)
    tab = signed_in("admin").open_tab("/products")
    rename_by_enter(tab, "Flour", "oats")
    expect tab.texts(css("li .form-error")) == ["There's already a product called Oats."]
    expect tab.value("Name") == "oats"
    tab.click("Cancel")
    expect tab.texts(css("li strong")) == ["Flour", "Oats"]
  })
}

test "a rename doesn't overwrite a colleague's, and can then be kept" with scenarios, test_tabs {
  play(() => {
    _ = an_open_week_of_two_products()
    (address, was) = each(("/distributors", "Alder"), ("/products", "Flour"))
    [mine, theirs] = [0, 1].map(_ => signed_in("admin").open_tab(address)) else panic("two tabs")
    mine.click("Rename {was}")
    mine.type("Name", "Aspen")
    rename_by_enter(theirs, was, "Ash")
    mine.click("Save")
    expect mine.has_text(css("li form"), "while you were editing")
    for button in ["Keep mine", "Save"] { mine.click(button) }
    expect mine.texts(css("li strong"))[0] == "Aspen" and mine.count(css("li form")) == 0
  })
}

// ## Pasted names

// What comes along when a name is pasted from a mail, a web page or a spreadsheet.
table Stray        | text: Str  | is_gap: Bool {
  space            | " "        | true
  tab              | "\t"       | true
  line_break       | "\n"       | true
  no_break_space   | "\u{a0}"   | true
  wide_space       | "\u{3000}" | true
  braille_blank    | "\u{2800}" | true
  bell             | "\u{7}"    | false
  zero_width_space | "\u{200b}" | false
  soft_hyphen      | "\u{ad}"   | false
  direction_mark   | "\u{200e}" | false
  byte_order_mark  | "\u{feff}" | false
}

type Strays = List<Stray> where it.size <= 4

fn spelled(strays: [Stray]) -> Text { strays.map(stray => stray.text).join("") }

fn alder_foods(parts: [List<Stray>]) -> Text {
  "{spelled(parts[0])}alder{spelled(parts[1])}FOODS{spelled(parts[2])}"
}

fn Stray.is_control(self) -> Bool { self is :tab | :line_break | :bell }

// What trimming leaves of the strays at one end of a name, which are given from the outside in.
fn untrimmed(strays: [Stray]) -> List<Stray> {
  first = strays.find_where(it => not it.is_gap and it is not :byte_order_mark) else return []
  strays[first..]
}

test "a name is taken if it reads the same as another, and free if it doesn't" (
  before: Strays,
  between: Strays,
  after: Strays,
) with scenarios {
  play(() => {
    planner = signed_in("admin")
    var parts: List<List<Stray>> = [before, between, after]
    if (untrimmed(before) + between + untrimmed(after.reversed())).any(it => it.is_control()) {
      expect add_distributor(alder_foods(parts)) fails e and e.message == control_refusal
      parts = parts.map(part => part.filter(stray => not stray.is_control()))
    }

    pasted = alder_foods(parts)
    (first, second) = if each(true, false) {
      ("Alder Foods", pasted[..])
    } else {
      (pasted[..], "Alder Foods")
    }

    _ = add_distributor(first)
    birch = add_distributor("Birch")
    reply = if each(true, false) {
      planner.post_call(Server.distributors.add(second))
    } else {
      planner.post_call(Server.distributors.rename(birch, Edit.of("Birch", second)))
    }

    if parts[1].any(stray => stray.is_gap) {
      expect reply.contains("already a distributor called")
    } else {
      expect reply.status() == 200
    }
  })
}

test "a name has to have something to read" (strays: Strays) with scenarios {
  play(() => {
    name = Name.of(spelled(strays)) else return
    expect add_distributor(name) fails e and e.message == "Enter a name."
  })
}

// ## Every character

// These go through the characters by their codes, and so share no table with the code.
const taken_refusal = "There's already a distributor called Alder Foods."

fn is_blank(code: Int) -> Bool {
  code is 0x9..=0xd | 0x20 | 0x85 | 0xa0 | 0x1680 | 0x2000..=0x200a | 0x2028 | 0x2029 | 0x202f
    | 0x205f | 0x2800 | 0x3000
}

fn is_control_or_break(code: Int) -> Bool { code is 0x0..=0x1f | 0x7f..=0x9f | 0x2028 | 0x2029 }

fn character(code: Int) -> Text {
  "{Char.of(u32(code)) else panic("it's below the surrogates")}"
}

// The name that's saved beside `saved`, or else the refusal.
fn outcome(typed: Str, saved: Str = "Alder Foods") -> Text {
  var db = State {}
  db.distributors.put("alder", Distributor { name: saved })
  Text(free_name(db, :distributor, "new", typed)) catch e { e.message }
}

test "a blank is trimmed, a control character is then refused, and no other is" {
  for code in 0..=0x3100 {
    stray = character(code)
    ends = outcome("{stray}Dune{stray}")
    if is_blank(code) {
      expect ends == "Dune" and outcome(stray) == "Enter a name."
      expect outcome(" {stray} Dune {stray} ") == "Dune"
    } else {
      expect ends == if is_control_or_break(code) { control_refusal } else { "{stray}Dune{stray}" }
    }

    inside = outcome("Alder{stray}Foods")
    expect (inside == control_refusal) == is_control_or_break(code)
    expect (inside == taken_refusal) == (is_blank(code) and not is_control_or_break(code))
  }
}

// Earlier releases saved such names, and their data has to open.
test "a saved name with a blank or a control character is valid, and keeps its reading taken" {
  for code in 0..=0x3100 {
    if not is_blank(code) and not is_control_or_break(code) { continue }
    saved: Text = "Al{character(code)}der{character(code)}"
    expect Name.of(saved) is not none
    expect outcome(if is_blank(code) { "Al der" } else { "Alder" }, saved)
      == "There's already a distributor called {saved}."
  }
}

expect outcome("\u{410}lder Foods") == "\u{410}lder Foods"
