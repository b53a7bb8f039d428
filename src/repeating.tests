import tasks
import test_tabs { BrowserTab, css }
import server/scenarios { kill, start, wait }
import ./factory {
  Firm, a_week_of_two_products, add_product, add_three_firms, amend_plan, close_week, closing,
  flour_and_oats, invited, open_week, planning, play, press_repeat, press_save, rows,
  set_discontinued, set_plan, signed_in, three_firms,
}
import ./overview
import ./state { first_product_id }

// The open week's outputs, by the products' names.
fn outputs() -> List<Cases?> {
  signed_in("admin").send(Server.overview.this_week()).products.map(it => it.supply)
}

// Closes week 1 with these outputs of Flour and Oats, and returns their ids.
fn close_first_week(of_flour: Cases, of_oats: Cases) -> (Text, Text) {
  (_, (flour, oats)) = (add_three_firms(), flour_and_oats())
  set_plan(of_flour, product: flour)
  set_plan(of_oats, product: oats)
  close_week()
  (flour, oats)
}

fn cut_for_alder(cut: Cases) {
  amend_plan(first_product_id, plan => plan.minimums[0].cut = cut)
}

fn allotted(firms: [Firm]) -> List<Int> { firms.map(firm => firm.allotted()) }

test "outputs are copied without left-over cases, for one week, and only by a press"
    with scenarios {
  play(() => {
    (firms, _, oats) = a_week_of_two_products()
    expect outputs() == [none, none] and open_week(oats).left_last_week == 40
    expect press_repeat() == 2
    kill()
    start([])
    expect outputs() == [120, 100] and open_week().number == 2

    close_week()
    expect allotted(firms) == [70, 40, 10] and open_week(oats).left_last_week == 100
    expect outputs() == [none, none]
  })
}

test "a copied output leaves the standing minimums and a cut as they were" with scenarios {
  play(() => {
    (firms, _, _) = a_week_of_two_products()
    cut_for_alder(40)
    expect press_repeat() == 2 and outputs() == [120, 100]
    expect open_week().plan.minimums.map(row => (row.standing, row.cut))
      == [(60, 40), (30, none), (none, none)]
    close_week()
    expect allotted(firms) == [57, 47, 16]
  })
}

test "a product that missed last week's closing gets nothing, whatever it had earlier"
    with scenarios, test_tabs {
  play(() => {
    (flour, oats) = close_first_week(120, 100)
    set_discontinued(oats, true)
    set_plan(90, product: flour)
    close_week()
    set_discontinued(oats, false)
    tab = signed_in("admin").open_tab("/plan")
    tab.click(button)
    expect messages(tab) == ["1 output was copied. There's still no output for Oats."]
    expect outputs() == [90, none]
  })
}

test "a discontinued product gets nothing until it's brought back" with scenarios {
  play(() => {
    (_, oats) = close_first_week(120, 100)
    set_discontinued(oats, true)
    expect press_repeat() == 1
    set_discontinued(oats, false)
    expect outputs() == [120, none]
    expect press_repeat() == 1 and outputs() == [120, 100]
  })
}

// Closes a week with 100 of Oats, and with 70 of Flour, whose minimums of 90 were cut to fit.
fn close_a_week_with_a_cut() {
  (firms, (_, oats)) = (three_firms(), flour_and_oats())
  set_plan(70, [(firms[0].id, 60), (firms[1].id, 30)], [(firms[0].id, 40)])
  set_plan(100, product: oats)
  close_week()
}

test "an output that's below this week's minimums isn't copied, and the others are" with scenarios {
  play(() => {
    close_a_week_with_a_cut()
    expect press_repeat() == 1 and outputs() == [none, 100]
    cut_for_alder(41)
    expect press_repeat() == 0 and outputs() == [none, 100]
    cut_for_alder(40)
    expect press_repeat() == 1 and outputs() == [70, 100]
  })
}

test "an output that's saved just before the press stays" with scenarios {
  play(() => {
    (flour, _) = close_first_week(120, 100)
    (pat, _) = invited("pat", :planner)
    set_plan(80, product: flour)
    expect pat.send(Server.repeating.repeat_outputs(2)) == 1 and outputs() == [80, 100]
  })
}

test "of two presses and a plan at the same time, each output is entered once" with scenarios {
  play(() => {
    (flour, _) = close_first_week(120, 100)
    planners = [signed_in("admin"), invited("pat", :planner).0, invited("pia", :planner).0]
    typing = planning(80, product: flour)
    entered = simulate(only: [], () => tasks.map_index(3, i => {
      if i > 0 { return planners[i].send(Server.repeating.repeat_outputs(2)) }
      _ = planners[i].send(typing) catch e {
        expect e.code == "changed_elsewhere"
        return 0
      }

      1
    }))

    expect entered.sum() == 2 and outputs() == [if entered[0] == 1 { 80 } else { 120 }, 100]
  })
}

test "a press is refused from a buyer, and for a week that isn't open" with scenarios {
  play(() => {
    (firms, _, _) = a_week_of_two_products()
    (planner, for_week_2) = (signed_in("admin"), Server.repeating.repeat_outputs(2))
    expect firms[0].buyer.send(for_week_2) fails e and e.kind is :forbidden
    expect planner.send(Server.repeating.repeat_outputs(3)) fails e
      and e.message == "Week 3 hasn't opened yet."
    expect outputs() == [none, none]

    _ = press_repeat()
    close_week()
    expect planner.send(for_week_2) fails e
      and e.message == "Week 2 has closed, so it can't be changed."
    expect outputs() == [none, none]
  })
}

test "a week isn't closed on copied outputs that the planner hasn't seen" with scenarios {
  play(() => {
    _ = close_first_week(120, 100)
    as_seen = closing()
    _ = press_repeat()
    expect signed_in("admin").send(as_seen) fails e and e.code == "changed_elsewhere"
  })
}

// ## Through the page

const button = "Repeat last week's outputs"

fn messages(tab: BrowserTab) -> List<Text> { tab.texts(css(".repeat p")) }

test "one press fills in the overview, even if its reply is lost" with scenarios, test_tabs {
  play(() => {
    _ = a_week_of_two_products()
    tab = signed_in("admin").open_tab("/plan")
    expect rows(tab) == [
      "Flour | 120 | No output yet | 90 | 1,380 | 0 of 3",
      "Oats | 100 | No output yet | 0 | 0 | 0 of 3",
    ]
    expect messages(tab).is_empty()

    tab.set_network(each(:ok, :lost_reply(1)))
    always(
      () => not tab.has_text(css("main"), "still no output"),
      () => {
        tab.click(button)
        wait(45s)
      },
    )

    expect messages(tab) == ["2 outputs were copied."] and tab.is_visible("Week 2")
    expect rows(tab)
      == ["Flour | 120 | 120 | 90 | 1,380 | 0 of 3", "Oats | 100 | 100 | 0 | 0 | 0 of 3"]

    for step in ["Close the week", "Close and allot", "This week"] { tab.click(step) }
    expect tab.is_visible("Week 3") and tab.is_visible(button) and messages(tab).is_empty()
  })
}

test "an output of 0 isn't replaced, and a copied one can be changed" with scenarios, test_tabs {
  play(() => {
    (_, oats) = close_first_week(120, 100)
    set_plan(0, product: oats)
    tab = signed_in("admin").open_tab("/plan")
    tab.click(button)
    expect messages(tab) == ["1 output was copied."] and outputs() == [120, 0]
    expect not tab.is_visible(button)

    tab.click("Flour")
    expect tab.value("Output in cases") == "120"
    tab.type("Output in cases", "90")
    tab.click("Save plan")
    expect outputs() == [90, 0]
  })
}

test "an output of 0 is copied, and a new product is named until it has one"
    with scenarios, test_tabs {
  play(() => {
    _ = close_first_week(0, 50)
    rye = add_product("Rye")
    tab = signed_in("admin").open_tab("/plan")
    tab.click(button)
    expect messages(tab) == ["2 outputs were copied. There's still no output for Rye."]
    expect rows(tab) == [
      "Flour | 0 | 0 | 0 | 0 | 0 of 3",
      "Oats | 50 | 50 | 0 | 0 | 0 of 3",
      "Rye | – | No output yet | 0 | 0 | 0 of 3",
    ]
    expect tab.is_disabled("Close the week") and not tab.is_visible(button)

    set_plan(5, product: rye)
    wait(5s)
    expect messages(tab) == ["2 outputs were copied."] and tab.is_enabled("Close the week")
  })
}

test "every product that's still without an output is named" with scenarios, test_tabs {
  play(() => {
    _ = close_first_week(120, 100)
    for name in ["Teff", "Rye", "Spelt", "Corn", "Bran"] { _ = add_product(name) }
    tab = signed_in("admin").open_tab("/plan")
    tab.click(button)
    expect messages(tab)
      == ["2 outputs were copied. There's still no output for Bran, Corn, Rye, Spelt, and Teff."]
  })
}

test "the page says why an output can't be repeated, until a cut makes room"
    with scenarios, test_tabs {
  play(() => {
    close_a_week_with_a_cut()
    tab = signed_in("admin").open_tab("/plan")
    tab.click(button)
    expect messages(tab) == [
      "1 output was copied. There's still no output for Flour.",
      "Last week's output can't be repeated for Flour, since this week's minimums come to more.",
    ]
    expect not tab.is_visible(button)

    cut_for_alder(40)
    wait(5s)
    tab.click(button)
    expect messages(tab) == ["1 output was copied."] and outputs() == [70, 100]
  })
}

test "the button isn't offered in week 1" with scenarios, test_tabs {
  play(() => {
    _ = add_three_firms()
    tab = signed_in("admin").open_tab("/plan")
    expect tab.is_visible("Week 1") and not tab.is_visible(button) and messages(tab).is_empty()
    expect press_repeat() == 0 and outputs() == [none]
  })
}

test "a slow press says that a colleague has done it, or has closed the week"
    with scenarios, test_tabs {
  play(() => {
    _ = close_first_week(120, 100)
    tab = signed_in("admin").open_tab("/plan")
    tab.set_network(:late_request(5s), only: "/_calls/repeating/repeat_outputs")
    tab.click(button)
    expect press_repeat() == 2
    is_closed = each(false, true)
    if is_closed { close_week() }
    wait(15s)
    if is_closed {
      expect tab.has_text(css("body"), "Week 2 has closed") and outputs() == [none, none]
      expect messages(tab).is_empty()
    } else {
      expect messages(tab) == ["0 outputs were copied."]
    }
  })
}

test "a plan that was open during the press keeps the copied output" with scenarios, test_tabs {
  play(() => {
    _ = a_week_of_two_products()
    tab = signed_in("admin").open_tab("/plan/{first_product_id}")
    tab.type("Cut for Alder", "40")
    _ = press_repeat()

    // The page hasn't heard of the copied output yet, so it's the server that refuses.
    expect press_save(tab, "Save plan") is :refused(why) and why.contains("has changed since you")
    expect press_save(tab, "Save plan") == :saved
    saved = open_week().plan
    expect outputs() == [120, 100] and saved.minimums[0].cut == 40
    expect press_save(tab, "Save plan") == :saved and open_week().plan == saved
  })
}
