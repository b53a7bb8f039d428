import test_tabs { BrowserTab, css }
import server/scenarios
import ./factory {
  Firm, a_week_of_two_products, add_firm, add_product, allotments, close_week, figures, joined,
  play, rows, set_plan, signed_in,
}

// A short week, and then one with cases to spare. Returns Alder.
fn two_weeks() -> Firm {
  (alder, birch) = (add_firm("Alder", "ann"), add_firm("Birch", "bo"))
  alder.ask(100)
  birch.ask(300)
  set_plan(100, [(alder.id, 20)])
  close_week()
  alder.ask(20, keeping: 30)
  birch.ask(0, keeping: 150)
  set_plan(250)
  close_week()
  alder
}

// The heights of a week's column in the chart, from the bottom up.
fn heights(tab: BrowserTab, place: Int) -> List<Text> {
  [1, 2, 3].map(part => {
    tab.attribute(css(".week:nth-child({place}) .column > span:nth-child({part})"), "style") else ""
  })
}

test "a planner sees each week's totals, newest first, and opens one" with scenarios, test_tabs {
  play(() => {
    _ = two_weeks()
    tab = signed_in("admin").open_tab("/")
    tab.click("History")
    expect rows(tab) == [
      "Week 2 | Mar 1, 2027 | 250 | 200 | 200 | 50 | 0",
      "Week 1 | Mar 1, 2027 | 100 | 400 | 100 | 0 | 300",
    ]
    expect heights(tab, 1) == ["height: 5%;", "height: 20%;", "height: 75%;"]
    expect heights(tab, 2) == ["height: 0%;", "height: 50%;", "height: 0%;"]
    expect tab.texts(css(".column small")) == ["400", "200"]

    tab.click(css("a", text: "Week 1"))
    expect figures(tab) == ["100", "400", "100", "0", "300"]
  })
}

test "a buyer sees only their own distributor's weeks" with scenarios, test_tabs {
  play(() => {
    tab = two_weeks().buyer.open_tab("/")
    tab.click("History")
    expect figures(tab) == ["120", "110", "1 of 2"]
    expect rows(tab) == [
      "Week 2 | Mar 1, 2027 | 30 Gave up 10 | 20 | 50 | 0 | 50 | 0",
      "Week 1 | Mar 1, 2027 | 0 | 100 | 100 | 20 | 60 | 40",
    ]
    expect heights(tab, 1) == ["height: 20%;", "height: 40%;", "height: 40%;"]

    tab.click("This week")
    expect tab.texts(css("nav [aria-current]")) == ["This week"] and tab.is_visible("Week 3")

    tab.visit(each("/weeks", "/weeks/1", "/plan", "/plan/first"))
    expect figures(tab).is_empty() and not tab.received_text().contains("Birch")
  })
}

test "with no closed week, each history says so" with scenarios, test_tabs {
  play(() => {
    expect signed_in("admin")
      .open_tab("/weeks")
      .is_visible("No week has closed with this product yet.")
    expect add_firm("Alder", "ann").buyer
      .open_tab("/history")
      .has_text(css("main"), "first allotment")
    expect joined("mal").open_tab("/history").is_visible("You don't buy for a distributor.")
  })
}

test "the chart has the last twelve weeks, and the table has them all" with scenarios, test_tabs {
  play(() => {
    for _ in 0..13 {
      set_plan(0)
      close_week()
    }

    tab = signed_in("admin").open_tab("/weeks")
    expect tab.texts(css(".week > small")) == List.filled_by(12, i => Text("Week {i + 2}"))
    expect rows(tab).size == 13
  })
}

test "a planner sees the history and a closed week one product at a time"
    with scenarios, test_tabs {
  play(() => {
    (_, barley) = (a_week_of_two_products(), add_product("Barley"))
    tab = signed_in("admin").open_tab("/weeks")
    expect tab.texts(css("option")) == ["Barley", "Flour", "Oats"]
    expect tab.is_visible("No week has closed with this product yet.")
    tab.type("Shown product", "Flour")
    expect rows(tab) == ["Week 1 | Mar 1, 2027 | 120 | 1,500 | 120 | 0 | 1,380"]
    tab.type("Shown product", "Oats")
    expect rows(tab) == ["Week 1 | Mar 1, 2027 | 100 | 60 | 60 | 40 | 0"]

    tab.click(css("a", text: "Week 1"))
    expect tab.texts(css("option")) == ["Flour", "Oats"]
    expect figures(tab) == ["100", "60", "60", "40", "0"] and allotments(tab) == ["10", "20", "30"]
    tab.type("Shown product", "Flour")
    expect allotments(tab) == ["70", "40", "10"]
    tab.visit("/weeks/1?product={barley}")
    expect tab.is_visible("Week 1 closed without that product.")
  })
}

test "a buyer's history never adds two products together" with scenarios, test_tabs {
  play(() => {
    (firms, _, _) = a_week_of_two_products()
    tab = firms[1].buyer.open_tab("/history")
    expect figures(tab) == ["500", "40", "0 of 1"]
    tab.type("Shown product", "Oats")
    expect figures(tab) == ["20", "20", "1 of 1"]
    tab.reload()
    expect rows(tab) == ["Week 1 | Mar 1, 2027 | 0 | 20 | 20 | 0 | 20 | 0"]
  })
}
