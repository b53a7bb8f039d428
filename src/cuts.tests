// Standing minimums, and the cuts that lower them for one week.
import csv
import tasks
import test_tabs { BrowserTab, css }
import server/scenarios { kill, start, wait }
import ./factory {
  Firm, allotments, close_week, closing, invited, planning, play, rows, set_plan, set_retired,
  signed_in, three_firms,
}
import ../share/rationing { Cases }

fn contracts(firms: [Firm]) -> List<(Text, Cases)> { [(firms[0].id, 60), (firms[1].id, 30)] }

// Each distributor's saved standing minimum and cut.
fn saved() -> List<(Cases?, Cases?)> {
  factory.open_week().plan.minimums.map(row => (row.standing, row.cut))
}

test "a cut is the minimum for its week, and the standing minimum is back in the next"
    with scenarios {
  play(() => {
    firms = three_firms()
    expect set_plan(69, contracts(firms), [(firms[0].id, 40)]) fails e
      and e.message == "The minimums come to 70, which is more than the output of 69."
    set_plan(70, contracts(firms), [(firms[0].id, 40)])
    close_week()
    expect firms.map(firm => firm.allotted()) == [40, 30, 0]
    expect saved() == [(60, none), (30, none), (none, none)]
  })
}

test "a cut above its standing minimum is refused, naming the distributor" with scenarios {
  play(() => {
    firms = three_firms()
    (alder, cedar) = (firms[0].id, firms[2].id)
    expect set_plan(120, contracts(firms), [(alder, 61)]) fails e
      and e.message == "The cut for Alder is above its standing minimum of 60."
    expect set_plan(120, contracts(firms), [(cedar, 1)]) fails e
      and e.message == "The cut for Cedar is above its standing minimum of 0."
    set_plan(120, contracts(firms), [(alder, 60), (cedar, 0)])
    expect set_plan(120, [(alder, 39)], [(alder, 40)]) fails e
      and e.message == "The cut for Alder is above its standing minimum of 39."
    expect saved() == [(60, 60), (30, none), (none, 0)]
  })
}

test "retiring a distributor ends its cut, and nobody else's" with scenarios {
  play(() => {
    firms = three_firms()
    set_plan(50, contracts(firms), [(firms[0].id, 33), (firms[1].id, 16), (firms[2].id, 0)])
    var expected = saved()
    who = each(0..3)
    for is_retired in [true, false] { set_retired(firms[who].id, is_retired) }

    expected[who] = (none, none)
    expect saved() == expected
  })
}

test "a cut that races a closing counts in its own week, or in none" with scenarios {
  play(() => {
    (firms, planner) = (three_firms(), signed_in("admin"))
    (cutting, close) = (planning(120, contracts(firms), [(firms[0].id, 40)]), closing())
    statuses = simulate(only: [], () => tasks.map_index(2, i => match i {
      0 => planner.post_call(cutting).status()
      else => planner.post_call(close).status()
    }))

    // Whichever came second was refused, since it hadn't seen the first.
    expect statuses.count(status => status == 200) == 1
    if statuses[0] == 200 { close_week() }
    expect firms.map(firm => firm.allotted())
      == if statuses[0] == 200 { [57, 47, 16] } else { [70, 40, 10] }
    expect saved() == [(60, none), (30, none), (none, none)]
  })
}

// ## Through the page

// What a buyer's page says of their minimum.
fn promise(firm: Firm) -> List<Text> { firm.buyer.open_tab("/").texts(css(".request .status")) }

// The browser asks before an unsaved plan is left, and a test's tab says no.
fn is_kept_from_closing(tab: BrowserTab) -> Bool {
  tab.click("All products")
  not tab.is_visible("Close the week")
}

test "a buyer sees both figures while their minimum is cut, even to nothing"
    with scenarios, test_tabs {
  play(() => {
    firms = three_firms()
    set_plan(30, contracts(firms), [(firms[0].id, 0), (firms[1].id, 30), (firms[2].id, 0)])
    expect firms.map(promise) == [
      ["Your minimum is cut to 0 cases for this week. Your standing minimum is 60 cases."],
      ["This week's plan guarantees you up to 30 cases."],
      [],
    ]

    close_week()
    expect promise(firms[0]) == ["This week's plan guarantees you up to 60 cases."]
  })
}

test "a typed cut outlasts a restart, and is the minimum in every record of its week"
    with scenarios, test_tabs {
  play(() => {
    firms = three_firms()
    tab = signed_in("admin").open_tab("/plan/first")
    tab.type("Output in cases", "70")
    tab.type("Cut for Alder", "40")
    expect is_kept_from_closing(tab)
    tab.click("Save plan")
    kill()
    start([])
    expect promise(firms[0])
      == ["Your minimum is cut to 40 cases for this week. Your standing minimum is 60 cases."]
    expect promise(firms[1]) == ["This week's plan guarantees you up to 30 cases."]
    expect not firms[1].buyer.open_tab("/").screen().lower_ascii().contains("cut")

    tab.reload()
    tab.click("All products")
    tab.click("Close the week")
    tab.click("Close and allot")
    expect tab.texts(css("thead th")).filter(it => it.contains("inimum") or it.contains("Cut"))
      == ["Minimum"]
    expect rows(tab) == [
      "Alder | 0 | 500 | 500 | 40 | 40 | 460",
      "Birch | 0 | 500 | 500 | 30 | 30 | 470",
      "Cedar | 0 | 500 | 500 | 0 | 0 | 500",
    ]

    file = signed_in("admin").get("/weeks/1/allotments.csv").body
    expect csv.rows(file, ',')[1].join("|") == "Alder|Product 1|500|40|40|460"
    expect rows(firms[0].buyer.open_tab("/history"))
      == ["Week 1 | Mar 1, 2027 | 0 | 500 | 500 | 40 | 40 | 460"]
  })
}

test "the page previews and saves a cut only if it's within its standing minimum"
    with scenarios, test_tabs {
  play(() => {
    _ = three_firms()
    tab = signed_in("admin").open_tab("/plan/first")
    tab.type("Cut for Alder", "40")
    tab.click("Save plan")
    expect allotments(tab) == ["57", "47", "16"]

    (field, text, refusal) = each(
      ("Cut for Alder", "61", "The cut for Alder is above its standing minimum of 60."),
      ("Cut for Cedar", "1", "The cut for Cedar is above its standing minimum of 0."),
      (
        "Standing minimum for Alder",
        "39",
        "The cut for Alder is above its standing minimum of 39.",
      ),
    )

    tab.type(field, text)
    expect allotments(tab) == ["–", "–", "–"] and tab.texts(css(".alert")) == [refusal]
    tab.click("Save plan")
    expect saved() == [(60, 40), (30, none), (none, none)] and is_kept_from_closing(tab)
  })
}

test "a planner who last saw the plan without a cut can't close the week on it"
    with scenarios, test_tabs {
  play(() => {
    firms = three_firms()
    tab = invited("pat", :planner).0.open_tab("/plan")
    tab.click("Close the week")
    set_plan(120, contracts(firms), [(firms[0].id, 40)])
    tab.click("Close and allot")
    expect firms[0].week().number == 1 and tab.has_text(css("body"), "has changed since you")
  })
}

test "a cut that was typed but not saved isn't taken for the next week" with scenarios, test_tabs {
  play(() => {
    _ = three_firms()
    tab = signed_in("admin").open_tab("/plan/first")
    tab.type("Cut for Alder", "40")
    close_week()
    if each(true, false) { wait(15s) } else { tab.reload() }
    expect tab.has_text(css("hgroup"), "Week 2") and tab.value("Cut for Alder") == ""
  })
}

// ## Cut to fit

fn typed(tab: BrowserTab, field: Str) -> List<Text> {
  ["Alder", "Birch", "Cedar"].map(name => tab.value("{field} for {name}"))
}

// Saves and closes the week on the page, and returns what each distributor got.
fn finish_week(tab: BrowserTab) -> List<Text> {
  for button in ["Save plan", "All products", "Close the week", "Close and allot"] {
    tab.click(button)
  }

  given = allotments(tab)
  tab.click("This week")
  tab.click("Product 1")
  given
}

test "the guarantees outlast a week with no output" with scenarios, test_tabs {
  play(() => {
    _ = three_firms()
    tab = signed_in("admin").open_tab("/plan/first")
    expect finish_week(tab) == ["70", "40", "10"]

    tab.type("Output in cases", "0")
    tab.click("Save plan")
    expect tab.is_visible("The minimums come to 90, which is more than the output of 0.")
    tab.click("Cut to fit")
    expect typed(tab, "Cut") == ["0", "0", ""]
    expect finish_week(tab) == ["0", "0", "0"]

    expect typed(tab, "Standing minimum") == ["60", "30", ""] and typed(tab, "Cut") == ["", "", ""]
    tab.type("Output in cases", "120")
    expect finish_week(tab) == ["70", "40", "10"]
  })
}

test "Cut to fit ignores the requests, and saves nothing" with scenarios, test_tabs {
  play(() => {
    firms = three_firms()
    (asked, expected) = each((500, "34, 16, 0"), (10, "10, 28, 12"))
    firms[0].ask(asked)
    tab = signed_in("admin").open_tab("/plan/first")
    tab.type("Output in cases", "50")
    tab.click("Cut to fit")
    expect typed(tab, "Cut") == ["33", "16", ""] and allotments(tab).join(", ") == expected
    expect promise(firms[0]) == ["This week's plan guarantees you up to 60 cases."]
    expect finish_week(tab).join(", ") == expected
  })
}

test "Cut to fit goes by the standing minimums and the output as they're typed"
    with scenarios, test_tabs {
  play(() => {
    _ = three_firms()
    tab = signed_in("admin").open_tab("/plan/first")
    for output in ["90", "", "5o"] {
      tab.type("Output in cases", output)
      expect not tab.is_visible("Cut to fit")
    }

    tab.type("Output in cases", "89")
    tab.click("Cut to fit")
    expect typed(tab, "Cut") == ["59", "29", ""] and tab.is_visible("Cut to fit")

    // The total isn't known while one of them can't be read.
    tab.type("Standing minimum for Cedar", "1o")
    expect not tab.is_visible("Cut to fit")
    tab.type("Standing minimum for Cedar", "10")
    tab.type("Standing minimum for Birch", "0")
    tab.type("Cut for Birch", "")
    tab.type("Cut for Alder", "4o")
    tab.type("Output in cases", "35")
    tab.click("Cut to fit")
    expect typed(tab, "Cut") == ["30", "", "5"] and allotments(tab) == ["30", "0", "5"]
  })
}

test "Cut to fit is exact for the largest figures" with scenarios, test_tabs {
  play(() => {
    _ = three_firms()
    tab = signed_in("admin").open_tab("/plan/first")
    for name in ["Alder", "Birch"] { tab.type("Standing minimum for {name}", "1000000000") }
    tab.type("Output in cases", "999999999")
    tab.click("Cut to fit")
    tab.click("Save plan")
    expect saved() == [(1_000_000_000, 499_999_999), (1_000_000_000, 499_999_999), (none, none)]
  })
}
