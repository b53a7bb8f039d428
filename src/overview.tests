import tasks
import test_tabs { css }
import server/scenarios { wait }
import ./factory {
  a_week_of_two_products, add_firm, add_product, add_three_firms, an_open_week_of_two_products,
  close_week, closing, flour_and_oats, have_products, invited, open_week, planning, play, rows,
  set_plan, signed_in, three_firms,
}

fn announce_day(day: time.Date?) {
  planner = signed_in("admin")
  week = planner.send(Server.overview.this_week())
  change = Edit.of(week.announcement, Announcement { closes_on: day })
  _ = planner.send(Server.overview.announce(week.number, change))
}

test "the closing day can't be moved into the past, but passing it locks nothing" with scenarios {
  play(() => {
    alder = add_firm("Alder", "ann")
    expect announce_day(time.Date.of(2027, 2, 27)) fails e
      and e.message == "That closing day has already passed."
    announce_day(time.Date.of(2027, 3, 1))
    wait(72h)
    set_plan(10)
    alder.ask(5)
    expect alder.week().closes_on == time.Date.of(2027, 3, 1)
  })
}

// The scene starts just after 09:00 UTC on March 1, and February 28 ends last at 12:00.
test "a closing day is past only once it has ended in every time zone" with scenarios {
  play(() => {
    wait(179m)
    announce_day(time.Date.of(2027, 2, 28))
    announce_day(none)
    wait(1m)
    expect announce_day(time.Date.of(2027, 2, 28)) fails e
      and e.message == "That closing day has already passed."
  })
}

test "two planners plan a product each, and only one who has seen both closes the week"
    with scenarios {
  play(() => {
    (firms, (flour, oats)) = (add_three_firms(), flour_and_oats())
    set_plan(50)
    expect close_week() fails e
      and e.message == "Enter the output for Oats before you close the week."
    firms[0].ask(500)

    planners = [signed_in("admin"), invited("pat", :planner).0]
    (for_flour, for_oats) = (planning(90, product: flour), planning(0, product: oats))
    _ = planners[0].send(for_flour)
    without_the_oats = closing()
    _ = planners[1].send(for_oats)
    expect planners[0].send(without_the_oats) fails e and e.code == "changed_elsewhere"
    planners[1].send(closing())
    expect firms[0].allotted() == 90
  })
}

test "plans and a notice that are saved at the same time all stand" with scenarios {
  play(() => {
    (planner, (flour, oats)) = (signed_in("admin"), flour_and_oats())
    plannings = [planning(90, product: flour), planning(0, product: oats)]
    notice = Server.overview.announce(1, Edit.of(Announcement {}, Announcement { notice: "Late." }))
    statuses = simulate(only: [], () => tasks.map_index(3, i => {
      if i < 2 {
        planner.post_call(plannings[i]).status()
      } else {
        planner.post_call(notice).status()
      }
    }))

    week = planner.send(Server.overview.this_week())
    expect statuses == [200, 200, 200] and week.announcement.notice == "Late."
    expect week.products.map(it => it.supply) == [90, 0]
  })
}

test "a product that the planner hasn't seen stops the closing, even with an output"
    with scenarios {
  play(() => {
    set_plan(10)
    as_seen = closing()
    set_plan(10, product: add_product("Oats"))
    expect signed_in("admin").send(as_seen) fails e and e.code == "changed_elsewhere"
  })
}

// ## Through the page

test "the overview has each product's figures, and marks those without an output"
    with scenarios, test_tabs {
  play(() => {
    (_, (_, oats)) = (three_firms(), flour_and_oats())
    tab = signed_in("admin").open_tab("/")
    expect rows(tab)
      == ["Flour | – | 120 | 90 | 1,500 | 3 of 3", "Oats | – | No output yet | 0 | 0 | 0 of 3"]
    expect tab.is_disabled("Close the week") and tab.is_visible("Enter the output for Oats first")

    tab.click("Oats")
    expect tab.value("Standing minimum for Alder") == ""
    tab.type("Output in cases", "4")
    tab.type("Standing minimum for Cedar", "5")
    for button in ["Cut to fit", "Save plan", "All products"] { tab.click(button) }
    expect rows(tab) == ["Flour | – | 120 | 90 | 1,500 | 3 of 3", "Oats | – | 4 | 4 | 0 | 0 of 3"]

    tab.type("Closing day", "2027-03-05")
    expect tab.is_disabled("Close the week") and tab.is_visible("Save the announcement first")
    tab.click("Save announcement")
    tab.click("Close the week")
    expect tab.has_text(css("dialog"), "120 cases of Flour and 4 cases of Oats")
    tab.click("Close and allot")
    expect (open_week().left_last_week, open_week(oats).left_last_week) == (0, 4)
  })
}

test "the overview has last week's outputs beside this week's, or a dash"
    with scenarios, test_tabs {
  play(() => {
    (_, _, oats) = a_week_of_two_products()
    set_plan(7, product: oats)
    _ = add_product("Rye")
    expect rows(signed_in("admin").open_tab("/plan")) == [
      "Flour | 120 | No output yet | 90 | 1,380 | 0 of 3",
      "Oats | 100 | 7 | 0 | 0 | 0 of 3",
      "Rye | – | No output yet | 0 | 0 | 0 of 3",
    ]
  })
}

test "a notice may have 300 characters, and no more" with scenarios, test_tabs {
  play(() => {
    (firms, _, _) = an_open_week_of_two_products()
    tab = signed_in("admin").open_tab("/plan")
    tab.type("Notice to all buyers", "é".repeat(301))
    tab.click("Save announcement")
    expect tab.is_visible("Keep the notice to 300 characters.") and firms[0].week().notice == ""

    tab.type("Notice to all buyers", "é".repeat(300))
    tab.click("Save announcement")
    expect firms.all(firm => firm.week().notice == "é".repeat(300))
  })
}

test "the overview has all of thirty products on one page" with scenarios, test_tabs {
  play(() => {
    _ = have_products(30)
    tab = signed_in("admin").open_tab("/plan")
    expect rows(tab).size == 30 and tab.is_visible("Add distributors")
    _ = add_firm("Alder", "ann")
    tab.reload()
    expect tab.is_visible("Enter the output for Mix 11, Mix 12, Mix 13, and 27 more products first")
  })
}
