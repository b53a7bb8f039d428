import tasks
import test_tabs { css }
import server/scenarios { kill, start, wait }
import ./factory {
  Firm, add_firm, add_product, add_three_firms, amending_plan, close_week, closing, flour_and_oats,
  offering, open_week, play, press_save, rename_product, rows, save_at_second_press, set_offer,
  set_plan, set_retired, signed_in,
}
import ./history

test "a factory starts with one product, which a planner renames and adds to"
    with scenarios, test_tabs {
  play(() => {
    tab = signed_in("admin").open_tab("/")
    tab.click("Products")
    expect tab.texts(css("li strong")) == ["Product 1"]
    tab.click("Rename Product 1")
    tab.type("Name", "Flour")
    tab.click("Save")
    tab.click("Add a product")
    tab.type("Its name", " barley ")
    tab.click("Every distributor, including later ones")
    tab.click("Add")

    kill()
    start([])
    tab.reload()
    expect tab.texts(css("li strong")) == ["barley", "Flour"]
  })
}

// ## Who may order what

fn on_form(firm: Firm) -> List<Text> { firm.week().products.map(it => it.name) }

test "a buyer learns nothing of another distributor's own brand" with scenarios, test_tabs {
  play(() => {
    (firms, (flour, oats)) = (add_three_firms(), flour_and_oats())
    (alder, birch) = (firms[0], firms[1])
    gold = add_product("Alder Gold", :only([alder.id]))
    alder.ask(30, product: gold)
    for product in [flour, oats, gold] { set_plan(50, product: product) }
    for is_closed in [false, true] {
      if is_closed { close_week() }
      tab = birch.buyer.open_tab("/")
      tab.click("History")
      sent = tab.received_text()
      expect sent.contains("Oats") and not sent.contains("Gold") and not sent.contains(gold)

      [for_gold, for_nothing] = [copy gold, Text("0".repeat(gold.size))].map(id => {
        saving = birch.buyer.post_call(birch.asking(1, product: id))
        reading = birch.buyer.post_call(Server.history.own(id))
        (saving.status(), saving.body, reading.status(), reading.body)
      }) else panic("there are two")

      expect for_gold == for_nothing and (for_gold.0, for_gold.2) == (404, 404)
    }

    expect alder.allotted(gold) == 30 and open_week(gold).left_last_week == 20
    expect on_form(add_firm("Dune", "di")) == ["Flour", "Oats"]
  })
}

fn history_of(firm: Firm, product: Text) -> List<(Int, Int)> {
  firm.buyer.send(Server.history.own(product)).weeks.map(it => (it.week, Int(it.line.allotted)))
}

test "taking a product from a distributor works as retirement does, for that product alone"
    with scenarios {
  play(() => {
    (firms, (flour, oats)) = (add_three_firms(), flour_and_oats())
    (alder, birch, cedar) = (firms[0], firms[1], firms[2])
    for firm in firms { firm.ask(100, product: oats) }
    for product in [flour, oats] { set_plan(50, [(birch.id, 20)], product: product) }
    close_week()
    expect firms.map(firm => firm.allotted(oats)) == [10, 30, 10]

    set_offer(oats, :only([alder.id, cedar.id]))
    expect on_form(birch) == ["Flour"] and birch.product(flour).standing_minimum == 20
    expect birch.ask(1, product: oats) fails e and e.message.contains("requests for Oats")
    expect history_of(birch, oats) == [(1, 30)] and birch.allotted(oats) == 30
    for product in [flour, oats] { set_plan(50, [(birch.id, 20)], product: product) }
    close_week()
    expect firms.map(firm => firm.last_line(oats)?.allotted) == [25, none, 25]
    expect history_of(birch, oats) == [(1, 30)]

    set_offer(oats, :everyone)
    expect (birch.product(oats).standing_minimum, birch.product(oats).entry.carried) == (0, 0)
    birch.ask(100, product: oats)
    for product in [flour, oats] { set_plan(5, product: product) }
    close_week()
    expect firms.map(firm => firm.allotted(oats)) == [2, 1, 2]
    expect history_of(birch, oats) == [(3, 1), (1, 30)]
  })
}

test "a product that's given back before the closing has lost only its minimum and cut"
    with scenarios {
  play(() => {
    (firms, flour, _) = factory.a_week_of_two_products()
    firms[0].ask(8)
    set_plan(70, [(firms[0].id, 60), (firms[1].id, 30)], [(firms[0].id, 40), (firms[1].id, 20)])
    var expected = open_week()
    set_offer(flour, :only([firms[1].id, firms[2].id]))
    set_offer(flour, :everyone)
    (expected.plan.minimums[0].standing, expected.plan.minimums[0].cut) = (none, none)
    expected.entries[0].minimum = 0
    expect open_week() == expected
  })
}

test "retiring a distributor covers all of its products" with scenarios {
  play(() => {
    (alder, (flour, oats)) = (add_firm("Alder", "ann"), flour_and_oats())
    for product in [flour, oats] {
      set_plan(9, [(alder.id, 20)], [(alder.id, 9)], product: product)
    }

    set_retired(alder.id, true)
    for product in [flour, oats] {
      expect open_week(product).entries.is_empty()
      expect alder.ask(1, product: product) fails e and e.kind is :forbidden
    }

    set_retired(alder.id, false)
    expect alder.week().products.map(it => (it.standing_minimum, it.entry.minimum))
      == [(0, 0), (0, 0)]
  })
}

test "a request that races a narrower offer and a closing counts only if it was still offered"
    with scenarios {
  play(() => {
    (planner, alder) = (signed_in("admin"), add_firm("Alder", "ann"))
    set_plan(100)
    (asking, close, taking) = (alder.asking(7), closing(), offering(first_product_id, :only([])))
    statuses = simulate(only: [], () => tasks.map_index(3, i => match i {
      0 => alder.buyer.post_call(asking).status()
      1 => planner.post_call(close).status()
      else => planner.post_call(taking).status()
    }))

    expect statuses[2] == 200 and on_form(alder).is_empty()
    set_offer(first_product_id, :everyone)
    asked = if statuses[0] == 200 { 7 } else { 0 }
    if statuses[1] == 200 {
      expect (alder.allotted(), alder.product().entry.need()) == (asked, 0)
    } else {
      expect (alder.week().number, alder.product().entry.need()) == (1, asked)
    }
  })
}

test "a week isn't closed on an offer that has changed, though a new name is no change"
    with scenarios {
  play(() => {
    (planner, alder, birch) =
      (signed_in("admin"), add_firm("Alder", "ann"), add_firm("Birch", "bo"))
    set_plan(10)
    as_seen = closing()
    set_offer(first_product_id, :only([alder.id, birch.id][..each(1, 2)]))
    expect planner.send(as_seen) fails e and e.code == "changed_elsewhere"

    seen_again = closing()
    expect set_offer(first_product_id, :only(["nobody"])) fails e and e.kind is :not_found
    rename_product(first_product_id, "Product 1", "Flour")
    planner.send(seen_again)
  })
}

test "a planner has to say who is offered a product, and its plan has just those"
    with scenarios, test_tabs {
  play(() => {
    firms = add_three_firms()
    tab = signed_in("admin").open_tab("/products")
    tab.click("Add a product")
    tab.type("Its name", "Gold")
    tab.click("Add")
    expect tab.texts(css("li strong")) == ["Product 1"]

    tab.click("Only those that I pick")
    for name in ["Cedar", "Alder"] {
      tab.type("Picked distributors", name.first_bytes(2))
      tab.click(css("[role=option]", text: name))
    }

    tab.click("Add")
    expect tab.texts(css("li small")) == ["For Alder and Cedar only", "For every distributor"]
    tab.click("Change who is offered Gold")
    tab.click(css(".chip:first-child .chip-remove"))
    tab.click("Save")
    expect firms.map(firm => on_form(firm).has("Gold")) == [false, false, true]

    tab.click("This week")
    tab.click("Gold")
    expect rows(tab) == ["Cedar No request stated | 0 | 0 | 0 | – | –"]
    for button in [
      "Products",
      "Change who is offered Gold",
      "Every distributor, including later ones",
      "Save",
    ] {
      tab.click(button)
    }

    expect firms.all(firm => on_form(firm).has("Gold"))

    for button in ["Change who is offered Gold", "Only those that I pick", "Pick all"] {
      tab.click(button)
    }

    tab.click(css(".chip:first-child .chip-remove"))
    tab.click("Save")
    expect firms.map(firm => on_form(firm).has("Gold")) == [false, true, true]
  })
}

const flour_is_gone = "The factory isn't taking your requests for Flour. Ask its planner."

test "a buyer whose product is taken as they save is told which, and can save the rest"
    with scenarios, test_tabs {
  play(() => {
    (alder, (flour, oats)) = (add_firm("Alder", "ann"), flour_and_oats())
    tab = alder.buyer.open_tab("/")
    tab.type("New cases needed of Oats", "40")
    set_offer(flour, :only([]))
    expect press_save(tab, "Save request") == :refused(flour_is_gone)
    expect alder.product(oats).receipt is none
    save_at_second_press(tab, "Save request")
    expect alder.product(oats).entry.need() == 40

    set_offer(oats, :only([]))
    tab.reload()
    expect tab.is_visible("The factory offers Alder no product at present.")
  })
}

// ## Discontinuing

test "a discontinued product loses its minimums at once, and its requests at the closing"
    with scenarios, test_tabs {
  play(() => {
    (firms, (_, oats)) = (add_three_firms(), flour_and_oats())
    cedar = firms[2]
    set_plan(9, [(cedar.id, 5)], product: oats)
    cedar.ask(8, product: oats)
    tab = signed_in("admin").open_tab("/products")
    for button in ["Discontinue Oats", "Discontinue", "Discontinue Flour", "Discontinue"] {
      tab.click(button)
    }

    expect tab.is_visible("Flour is the last current product, so it can't be discontinued.")
    expect tab.texts(css("li:has(.badge) strong")) == ["Oats"] and on_form(cedar) == ["Flour"]
    expect cedar.ask(1, product: oats) fails e and e.message.contains("requests for Oats")

    tab.click("Bring back Oats")
    expect (cedar.product(oats).entry.need(), cedar.product(oats).standing_minimum) == (8, 0)
    clearing_output = amending_plan(oats, plan => plan.supply = none)
    _ = signed_in("admin").send(clearing_output)
    factory.set_discontinued(oats, true)
    expect signed_in("admin").send(clearing_output) fails e
      and e.message == "Oats has been discontinued."
    set_plan(10)
    close_week()
    spreadsheet = signed_in("admin").get("/weeks/1/allotments.csv")
    expect spreadsheet.contains("Flour") and not spreadsheet.contains("Oats")

    factory.set_discontinued(oats, false)
    expect cedar.product(oats).entry.need() == 0
  })
}

test "a discontinued product keeps its history, and a later distributor never hears of it"
    with scenarios {
  play(() => {
    (firms, _, oats) = factory.a_week_of_two_products()
    factory.set_discontinued(oats, true)
    dune = add_firm("Dune", "di")
    set_offer(oats, :only([dune.id]))
    factory.set_discontinued(oats, true)
    expect history_of(firms[2], oats) == [(1, 30)]
    expect history_of(dune, oats) fails e and e.kind is :not_found
    expect dune.ask(1, product: oats) fails e and e.kind is :not_found

    factory.set_discontinued(oats, false)
    expect on_form(dune) == ["Flour", "Oats"] and on_form(firms[2]) == ["Flour"]
  })
}

test "a week isn't closed on a list of products that has changed" with scenarios {
  play(() => {
    (flour, oats) = flour_and_oats()
    for product in [flour, oats] { set_plan(10, product: product) }
    was_discontinued = each(false, true)
    factory.set_discontinued(oats, was_discontinued)
    as_seen = closing()
    factory.set_discontinued(oats, not was_discontinued)
    expect signed_in("admin").send(as_seen) fails e and e.code == "changed_elsewhere"
  })
}

test "when two planners discontinue the last two products at once, one is left" with scenarios {
  play(() => {
    (planner, (flour, oats)) = (signed_in("admin"), flour_and_oats())
    ids = [flour, oats]
    statuses = simulate(only: [], () => tasks.map_index(2, i => {
      planner.post_call(Server.products.set_discontinued(ids[i], true)).status()
    }))

    expect statuses.count(status => status == 200) == 1
    expect planner.send(Server.products.list()).count(it => it.is_discontinued) == 1
  })
}

test "what a buyer has typed stays with its product as others are renamed or taken away"
    with scenarios, test_tabs {
  play(() => {
    (alder, (flour, _)) = (add_firm("Alder", "ann"), flour_and_oats())
    tab = alder.buyer.open_tab("/")
    tab.type("New cases needed of Flour", "70")
    tab.type("New cases needed of Oats", "40")
    is_renamed = each(true, false)
    if is_renamed {
      rename_product(flour, "Flour", "Wheat")
    } else {
      factory.set_discontinued(flour, true)
    }

    // Until the change has reached the page, a press sends the form as it was.
    if each(true, false) {
      wait(5s)
      save_at_second_press(tab, "Save request")
    } else if is_renamed {
      expect press_save(tab, "Save request") == :saved
    } else {
      expect press_save(tab, "Save request") == :refused(flour_is_gone)
      save_at_second_press(tab, "Save request")
    }

    saved = alder.week().products
    expect saved.map(it => "{it.name} {it.entry.need()}").join(", ")
      == if is_renamed { "Oats 40, Wheat 70" } else { "Oats 40" }
    expect press_save(tab, "Save request") == :saved and alder.week().products == saved
  })
}
