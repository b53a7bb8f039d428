import test_tabs { BrowserTab, css }
import server/scenarios { becomes_true, wait }
import ./factory {
  Typing, add_firm, allotments, bar_widths, close_week, figures, planning, play, press_save, rows,
  save_at_second_press, set_plan, set_retired, shown_names, signed_in, three_firms, type_cases,
}
import ./distributors

test "minimums that the output can't meet are refused, even if nobody has asked for them"
    with scenarios {
  play(() => {
    (alder, birch) = (add_firm("Alder", "ann"), add_firm("Birch", "bo"))
    expect set_plan(99, [(alder.id, 60), (birch.id, 40)]) fails e
      and e.message == "The minimums come to 100, which is more than the output of 99."
    set_plan(100, [(alder.id, 60), (birch.id, 40)])
    expect (alder.product().entry.minimum, birch.product().entry.minimum) == (60, 40)
  })
}

test "a buyer can't see or change the plan" with scenarios {
  play(() => {
    alder = add_firm("Alder", "ann")
    expect alder.buyer.send(Server.plans.this_week(state.first_product_id)) fails e
      and e.kind is :forbidden
    expect alder.buyer.send(planning(50, [(alder.id, 50)])) fails e and e.kind is :forbidden
  })
}

test "one planner doesn't overwrite another's plan" with scenarios {
  play(() => {
    from_an_old_screen = planning(50)
    set_plan(70)
    expect signed_in("admin").send(from_an_old_screen) fails e and e.code == "changed_elsewhere"
  })
}

test "retiring a distributor ends its minimum, and leaves it out of the week" with scenarios {
  play(() => {
    alder = add_firm("Alder", "ann")
    set_plan(100, [(alder.id, 60)])
    set_retired(alder.id, true)
    expect factory.open_week().entries.is_empty()
    set_retired(alder.id, false)
    expect alder.product().entry.minimum == 0
  })
}

// ## Through the page

test "the preview follows what the planner types and what buyers ask for"
    with scenarios, test_tabs {
  play(() => {
    (birch, alder, _) = (add_firm("Birch", "bo"), add_firm("Alder", "ann"), add_firm("Cedar", "cy"))
    alder.ask(200)
    birch.ask(80)
    tab = signed_in("admin").open_tab("/")
    tab.click("Product 1")
    expect tab.has_text(css("hgroup"), "2 of 3 requests stated")
    expect tab.has_text(css("form"), "Distributors need 280 cases so far.")

    tab.type("Output in cases", "101")
    tab.type("Standing minimum for Alder", "20")
    expect figures(tab) == ["101", "280", "101", "0", "179"]
    expect rows(tab) == [
      "Alder | 0 | 200 | 200 | 60 | 140",
      "Birch Includes one odd case | 0 | 80 | 80 | 41 | 39",
      "Cedar No request stated | 0 | 0 | 0 | 0 | 0",
    ]
    expect tab.has_text(css(".verdict"), "2 of 3 rationed")
      and tab.has_text(css(".verdict"), "up to 40 cases")
    expect bar_widths(tab, "tr[aria-rowindex='2']") == ["width: 10%;", "width: 20%;", "width: 70%;"]

    alder.ask(15)
    expect becomes_true(15s, () => figures(tab) == ["101", "95", "95", "6", "0"])
    expect tab.is_visible("Nobody rationed") and alder.product().entry.minimum == 0
  })
}

test "a mistyped minimum or cut shows no allotments, and says whose it is"
    with scenarios, test_tabs {
  play(() => {
    _ = three_firms()
    tab = signed_in("admin").open_tab("/plan/first")
    (field, called, mended) =
      each(("Standing minimum for Alder", "standing minimum", "60"), ("Cut for Alder", "cut", ""))

    tab.type(field, "6o")
    expect allotments(tab) == ["–", "–", "–"] and figures(tab).is_empty()
    expect tab.texts(css(".alert")) == ["The {called} for Alder can't be read."]
    tab.type(field, mended)
    expect allotments(tab) == ["70", "40", "10"] and tab.count(css(".alert")) == 0
  })
}

// The form starts from a saved plan, so the closing shows whether the typed one took its place.
test "the preview shows what the closing gives, or nothing if the plan can't be saved" (
  typings: [Typing; 3],
  cut: Typing,
) with scenarios, test_tabs {
  set_time_limit(5m)
  play(() => {
    firms = three_firms()
    tab = signed_in("admin").open_tab("/plan/first")
    tab.type("Output in cases", "150")
    for i, name in ["Alder", "Birch", "Cedar"] {
      type_cases(tab, "Standing minimum for {name}", typings[i])
    }

    type_cases(tab, "Cut for Birch", each(Typing.blank, cut))
    previewed = allotments(tab)
    tab.click("Save plan")
    close_week()
    given = firms.map(firm => firm.allotted())
    if given.sum() == 150 {
      expect previewed == given.map(cases => "{cases}")
    } else {
      expect previewed == ["–", "–", "–"] and given == [70, 40, 10]
    }
  })
}

test "a saved plan reaches each buyer, without the output" with scenarios, test_tabs {
  play(() => {
    (alder, birch) = (add_firm("Alder", "ann"), add_firm("Birch", "bo"))
    tab = signed_in("admin").open_tab("/plan/first")
    tab.type("Output in cases", "20")
    tab.type("Standing minimum for Birch", "35")
    expect tab.is_visible("The minimums come to 35 cases, which the output can't meet.")
    tab.type("Output in cases", "7777")
    tab.click("Save plan")
    tab.click("All products")
    tab.type("Closing day", "2027-03-05")
    tab.type("Notice to all buyers", "Line 2 is down.")
    tab.click("Save announcement")

    (anns, bos) = (alder.buyer.open_tab("/"), birch.buyer.open_tab("/"))
    expect bos.is_visible("This week's plan guarantees you up to 35 cases.")
    expect bos.is_visible("Line 2 is down.") and not bos.received_text().contains("7777")
    expect anns.is_visible("Alder · Closes on Friday, Mar 5, 2027")
      and not anns.has_text(css("form"), "35")

    anns.close()
    bos.close()
    tab.close()
    wait(96h)
    expect alder.buyer.open_tab("/").is_visible("Alder · Closes on Friday, Mar 5, 2027")
    wait(24h)
    late = alder.buyer.open_tab("/")
    expect late.is_visible("Was due to close on Mar 5, 2027, and is still open")

    // The notice was for that week alone.
    close_week()
    late.reload()
    expect late.is_visible("Alder · Closes on Friday, Mar 12, 2027")
      and not late.is_visible("Line 2 is down.")
  })
}

test "a minimum that's being typed stays with its distributor as others come and go"
    with scenarios, test_tabs {
  play(() => {
    (planner, alder, birch) =
      (signed_in("admin"), add_firm("Alder", "ann"), add_firm("Birch", "bo"))
    tab = planner.open_tab("/plan/first")
    tab.type("Standing minimum for Birch", "35")
    set_retired(alder.id, true)
    cedar = add_firm("Cedar", "cy")
    wait(15s)
    expect tab.value("Standing minimum for Birch") == "35"
      and tab.value("Standing minimum for Cedar") == ""

    save_at_second_press(tab, "Save plan")
    expect [alder, birch, cedar].map(firm => firm.product().entry.minimum) == [0, 35, 0]
  })
}

// With a few more, these are too many for one page of a data table.
fn add_idle_distributors() {
  planner = signed_in("admin")
  for number in 10..35 { _ = planner.send(Server.distributors.add("Depot {number}")) }
}

// Does nothing if the table can't be sorted by that column.
fn press_heading(tab: BrowserTab, heading: Str, times: Int) {
  button = css("th button", text: heading)
  for _ in 0..times * tab.count(button) { tab.click(button) }
}

// With a minimum of 40, Yew's need is met, which would take it from first to last by unmet need.
test "a minimum that's typed into a long, sorted table is saved whole" with scenarios, test_tabs {
  play(() => {
    add_idle_distributors()
    (alder, yew) = (add_firm("Alder", "ann"), add_firm("Yew", "yo"))
    alder.ask(5_000)
    yew.ask(510)
    set_plan(1_000)
    tab = signed_in("admin").open_tab("/plan/first")
    press_heading(tab, "Unmet", 2)
    tab.click("Standing minimum for Yew")
    for digit in ["4", "0", "0"] { tab.press(digit) }
    tab.click("Save plan")
    expect yew.product().entry.minimum == 400
  })
}

// A row that moved would also send what's typed after Tab to a different distributor.
test "typing a minimum moves no row, and saves just that, whatever the order or others do"
    with scenarios, test_tabs {
  set_time_limit(5m)
  play(() => {
    add_idle_distributors()
    (planner, alder, yew) = (signed_in("admin"), add_firm("Alder", "ann"), add_firm("Yew", "yo"))
    alder.ask(5_000)
    yew.ask(510)
    set_plan(1_000)
    tab = planner.open_tab("/plan/first")
    heading = each("Distributor", "Carried", "New", "Need", "Allotted", "Unmet")
    press_heading(tab, heading, each(1, 2))
    shown = shown_names(tab)
    name = shown[each(0, shown.size - 1)]
    tab.click("Standing minimum for {name}")
    tab.press("4")

    has_newcomer = each(false, true)
    if has_newcomer { _ = planner.send(Server.distributors.add("Ash")) } else { alder.ask(0) }
    wait(5s)
    before = shown_names(tab)
    for _ in 0..2 { tab.press("0") }
    expect shown_names(tab) == before

    if has_newcomer { expect press_save(tab, "Save plan") == :stopped }
    expect press_save(tab, "Save plan") == :saved
    week = factory.open_week()
    [saved] = week.entries.filter(entry => entry.minimum > 0) else panic("one minimum was typed")
    expect week.names.get(saved.distributor_id) == name and saved.minimum == 400
  })
}

test "the plan sorts by need on one page, and a closed week by allotment on several"
    with scenarios, test_tabs {
  play(() => {
    add_idle_distributors()
    add_firm("Yew", "yo").ask(510)
    set_plan(1_000)
    tab = signed_in("admin").open_tab("/plan/first")
    press_heading(tab, "Need", 2)
    expect shown_names(tab).size == 26 and shown_names(tab)[0] == "Yew"

    close_week()
    tab.visit("/weeks/1")
    tab.click("Next page")
    expect shown_names(tab) == ["Yew"]
    press_heading(tab, "Allotted", 2)
    expect shown_names(tab).size == 25 and shown_names(tab)[0] == "Yew"
  })
}
