import test_tabs { css }
import server/scenarios
import ./factory { add_distributor, add_firm, id_of, joined, play, retiring, signed_in }
import ./people

const has_control = "A name can't have a line break, a tab or any other control character."

test "a planner adds, renames, retires and restores distributors" with scenarios, test_tabs {
  play(() => {
    tab = signed_in("admin").open_tab("/distributors")
    expect tab.has_text(css("main"), "Add the first distributor")
    for name in ["birch", " Alder "] {
      tab.type("New distributor", name)
      tab.click("Add")
    }

    expect tab.texts(css("li strong")) == ["Alder", "birch"]

    tab.click("Rename birch")
    tab.type("Name", "Birch")
    tab.click("Save")
    tab.click("Retire Alder")
    tab.click("Retire")
    expect tab.texts(css("li strong")) == ["Birch", "Alder"] and tab.is_visible("Retired")

    tab.click("Restore Alder")
    expect tab.texts(css("li strong")) == ["Alder", "Birch"] and not tab.is_visible("Retired")
  })
}

test "each distributor shows its buyers, and one can be invited from there"
    with scenarios, test_tabs {
  play(() => {
    _ = add_firm("Alder", "ann")
    _ = add_distributor("Birch")
    tab = signed_in("admin").open_tab("/distributors")
    expect tab.texts(css("li small")) == ["ann", "Nobody buys for it yet"]
    tab.click("Invite a buyer for Birch")
    tab.type("Their name", "Bo")
    tab.type("Their email", "bo@example.com")
    tab.click("Send invitation")
    expect tab.texts(css("li small")) == ["ann", "Bo (invited)"]

    admin = signed_in("admin")
    admin.send(Server.people.set_disabled(id_of(admin, "ann"), true))
    tab.click("People")
    tab.click("Change bo@example.com")
    tab.click("Withdraw invitation")
    tab.click("Distributors")
    expect tab.texts(css("li small")) == ["Nobody buys for it yet", "Nobody buys for it yet"]
  })
}

test "two distributors can't have the same name" with scenarios {
  play(() => {
    planner = signed_in("admin")
    _ = planner.send(Server.distributors.add("Alder"))
    birch = planner.send(Server.distributors.add("Birch"))
    refusal = "There's already a distributor called Alder."
    expect planner.send(Server.distributors.add(" ALDER")) fails e and e.message == refusal
    expect planner.send(Server.distributors.rename(birch, Edit.of("Birch", "alder"))) fails e
      and e.message == refusal
  })
}

test "a second space doesn't make a new name" with scenarios {
  play(() => {
    planner = signed_in("admin")
    _ = planner.send(Server.distributors.add("Alder Foods"))
    expect planner.send(Server.distributors.add("Alder  Foods")) fails e
      and e.message == "There's already a distributor called Alder Foods."
  })
}

test "a blank Braille pattern or a control character doesn't make a new name" with scenarios {
  play(() => {
    planner = signed_in("admin")
    _ = planner.send(Server.distributors.add("Alder"))
    birch = planner.send(Server.distributors.add("Birch"))
    (name, refusal) = each(
      ("Alder\u{2800}", "There's already a distributor called Alder."),
      ("Alder\u{7}", has_control),
      ("\u{2800}", "Enter a name."),
      ("Du\nne", has_control),
    )

    expect planner.send(Server.distributors.add(name)) fails e and e.message == refusal
    expect planner.send(Server.distributors.rename(birch, Edit.of("Birch", name))) fails e
      and e.message == refusal
    _ = planner.send(Server.distributors.add("Dune\n"))
    expect planner.send(Server.distributors.list()).map(it => it.name) == ["Alder", "Birch", "Dune"]
  })
}

// What comes along when a name is pasted from a mail, a web page or a spreadsheet.
table Stray        | text: Str  | is_gap: Bool {
  space            | " "        | true
  tab              | "\t"       | true
  line_break       | "\n"       | true
  no_break_space   | "\u{a0}"   | true
  wide_space       | "\u{3000}" | true
  braille_blank    | "\u{2800}" | true
  bell             | "\u{7}"    | false
  zero_width_space | "\u{200b}" | false
  soft_hyphen      | "\u{ad}"   | false
  direction_mark   | "\u{200e}" | false
  byte_order_mark  | "\u{feff}" | false
}

type Strays = List<Stray> where it.size <= 4

fn spelled(strays: [Stray]) -> Text { strays.map(stray => stray.text).join("") }

fn alder_foods(parts: [List<Stray>]) -> Text {
  "{spelled(parts[0])}alder{spelled(parts[1])}FOODS{spelled(parts[2])}"
}

fn is_control(stray: Stray) -> Bool { stray is :tab | :line_break | :bell }

// What trimming leaves of the strays at one end of a name, which are given from the outside in.
fn untrimmed(strays: [Stray]) -> List<Stray> {
  first = strays.find_where(it => not it.is_gap and it is not :byte_order_mark) else return []
  strays[first..]
}

test "a name is taken if it reads the same as another, and free if it doesn't" (
  before: Strays,
  between: Strays,
  after: Strays,
) with scenarios {
  play(() => {
    planner = signed_in("admin")
    var parts: List<List<Stray>> = [before, between, after]
    if (untrimmed(before) + between + untrimmed(after.reversed())).any(is_control) {
      expect planner.send(Server.distributors.add(alder_foods(parts))) fails e
        and e.message == has_control
      parts = parts.map(part => part.filter(stray => not is_control(stray)))
    }

    pasted = alder_foods(parts)
    (first, second) = if each(true, false) {
      ("Alder Foods", pasted[..])
    } else {
      (pasted[..], "Alder Foods")
    }

    _ = planner.send(Server.distributors.add(first))
    birch = planner.send(Server.distributors.add("Birch"))
    reply = if each(true, false) {
      planner.post_call(Server.distributors.add(second))
    } else {
      planner.post_call(Server.distributors.rename(birch, Edit.of("Birch", second)))
    }

    if parts[1].any(stray => stray.is_gap) {
      expect reply.contains("already a distributor called")
    } else {
      expect reply.status() == 200
    }
  })
}

test "a name has to have something to read" (strays: Strays) with scenarios {
  play(() => {
    name = DistributorName.of(spelled(strays)) else return
    expect add_distributor(name) fails e and e.message == "Enter a name."
  })
}

test "a buyer can't see or change the list" with scenarios {
  play(() => {
    (ann, alder) = (joined("ann"), add_distributor("Alder"))
    expect ann.send(Server.distributors.list()) fails e and e.kind is :forbidden
    expect ann.send(Server.distributors.add("Mine")) fails e and e.kind is :forbidden
    expect ann.send(retiring(alder)) fails e and e.kind is :forbidden
  })
}
