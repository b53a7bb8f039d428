import tasks
import test_tabs { css }
import server/scenarios { kill, start, wait }
import ./factory {
  add_firm, close_week, closing, figures, planning, play, retiring, rows, set_plan, set_retired,
  signed_in,
}

test "closing a week meets the minimums, shares the rest, and carries what's unmet" with scenarios {
  play(() => {
    (alder, birch, cedar) =
      (add_firm("Alder", "ann"), add_firm("Birch", "bo"), add_firm("Cedar", "cy"))
    alder.ask(90)
    birch.ask(500)
    cedar.ask(10)
    set_plan(100, [(alder.id, 20)])
    close_week()
    kill()
    start([])
    expect [alder.allotted(), birch.allotted(), cedar.allotted()] == [55, 35, 10]
    expect [alder, birch, cedar].map(firm => firm.product().entry.need()) == [35, 465, 0]

    // The minimums stay, but the output has to be entered again.
    expect alder.week().number == 2 and alder.product().entry.minimum == 20
    expect close_week() fails e
      and e.message == "Enter the output for Product 1 before you close the week."
  })
}

test "one closing splits each product by its own plan and requests" with scenarios {
  play(() => {
    (firms, flour, oats) = factory.a_week_of_two_products()
    expect firms.map(firm => firm.allotted(flour)) == [70, 40, 10]
    expect firms.map(firm => firm.allotted(oats)) == [10, 20, 30]
    expect [flour, oats].map(id => factory.open_week(id).left_last_week) == [0, 40]
    expect firms.map(firm => firm.product(flour).entry.carried) == [430, 460, 490]
    expect firms.map(firm => firm.product(oats).entry.carried) == [0, 0, 0]
  })
}

test "each product has its own line for odd cases" with scenarios {
  play(() => {
    (firms, (flour, oats)) = (factory.add_three_firms(), factory.flour_and_oats())
    for firm in firms {
      for product in [flour, oats] { firm.ask(500, product: product) }
    }

    for (oats_output, of_flour, of_oats) in [
      (11, [4, 3, 3], [4, 4, 3]),
      (10, [3, 4, 3], [3, 3, 4]),
    ] {
      set_plan(10, product: flour)
      set_plan(oats_output, product: oats)
      close_week()
      expect firms.map(firm => firm.allotted(flour)) == of_flour
      expect firms.map(firm => firm.allotted(oats)) == of_oats
    }
  })
}

test "a rationed buyer who doubles their order gets the same, this week and next" with scenarios {
  play(() => {
    (alder, birch) = (add_firm("Alder", "ann"), add_firm("Birch", "bo"))
    for expected in [[51, 50], [50, 51]] {
      alder.ask(80)
      birch.ask(each(80, 160))
      set_plan(101)
      close_week()
      expect [alder.allotted(), birch.allotted()] == expected
    }
  })
}

// Birch needs one case each week. Asking for two in the first leaves it with one all the same.
test "a buyer who pads an order and then gives the padding up doesn't win the next odd case"
    with scenarios {
  play(() => {
    (alder, birch) = (add_firm("Alder", "ann"), add_firm("Birch", "bo"))
    alder.ask(2)
    birch.ask(each(1, 2, 500))
    set_plan(3)
    close_week()
    expect [alder.allotted(), birch.allotted()] == [2, 1]

    alder.ask(1)
    birch.ask(1, keeping: 0)
    set_plan(1)
    close_week()
    expect [alder.allotted(), birch.allotted()] == [0, 1]
  })
}

test "carried need is filled later unless its buyer gives it up" with scenarios {
  play(() => {
    (alder, birch) = (add_firm("Alder", "ann"), add_firm("Birch", "bo"))
    alder.ask(30)
    birch.ask(30)
    set_plan(0)
    close_week()
    expect birch.ask(5, keeping: 31) fails e and e.message.contains("You carried over 30 cases")
    birch.ask(5, keeping: 12)
    set_plan(100)
    close_week()
    expect [alder.allotted(), birch.allotted()] == [30, 17]
    expect alder.product().entry.carried == 0 and birch.product().entry.carried == 0
  })
}

test "a retired distributor gets nothing, and comes back with nothing carried" with scenarios {
  play(() => {
    (alder, birch) = (add_firm("Alder", "ann"), add_firm("Birch", "bo"))
    alder.ask(50)
    birch.ask(50)
    set_plan(20)
    close_week()
    set_retired(alder.id, true)
    set_plan(30)
    close_week()
    set_retired(alder.id, false)
    expect birch.allotted() == 30 and alder.product().entry.carried == 0
  })
}

test "a request, a plan or a closing that arrives late doesn't land in the next week"
    with scenarios {
  play(() => {
    (planner, alder) = (signed_in("admin"), add_firm("Alder", "ann"))
    set_plan(10)
    (late_request, late_plan, late_closing) = (alder.asking(5), planning(20), closing())
    close_week()
    set_plan(10)
    refusal = "Week 1 has closed, so it can't be changed."
    expect alder.buyer.send(late_request) fails e and e.message == refusal
    expect planner.send(late_plan) fails e and e.message == refusal
    expect planner.send(late_closing) fails e and e.message == "Week 1 has already been closed."
    expect alder.week().number == 2 and alder.product().entry.request is none
  })
}

test "a week isn't closed by a buyer, or on a plan that has changed" with scenarios {
  play(() => {
    alder = add_firm("Alder", "ann")
    set_plan(10)
    as_seen = closing()
    expect alder.buyer.send(as_seen) fails e and e.kind is :forbidden
    match each(0..3) {
      0 => set_plan(11)
      1 => set_plan(10, [(alder.id, 1)])
      else => set_plan(10, cuts: [(alder.id, 0)])
    }

    expect signed_in("admin").send(as_seen) fails e and e.message.contains("plan has changed")
  })
}

test "when buyers race two closings, one closes the week, and each accepted request counts"
    with scenarios {
  play(() => {
    firms = ["ann", "bo", "cy"].map(name => add_firm(name, name))
    planner = signed_in("admin")
    set_plan(100)
    (askings, both_close) = (firms.map(firm => firm.asking(7)), closing())
    statuses = simulate(only: [], () => tasks.map_index(5, i => {
      if i < 3 {
        firms[i].buyer.post_call(askings[i]).status()
      } else {
        planner.post_call(both_close).status()
      }
    }))

    expect statuses[3..].count(status => status == 200) == 1
    for i, firm in firms {
      expect firm.allotted() == if statuses[i] == 200 { 7 } else { 0 }
      expect firm.week().number == 2 and firm.product().entry.need() == 0
    }
  })
}

test "a request that races a retirement and a closing counts only if its distributor took part"
    with scenarios {
  play(() => {
    (planner, alder) = (signed_in("admin"), add_firm("Alder", "ann"))
    set_plan(100)
    (asking, close) = (alder.asking(7), closing())
    statuses = simulate(only: [], () => tasks.map_index(3, i => match i {
      0 => alder.buyer.post_call(asking).status()
      1 => planner.post_call(close).status()
      else => planner.post_call(retiring(alder.id)).status()
    }))

    // Retiring it first takes its row out of the plan, so the planner is asked to look again.
    week = alder.week()
    expect statuses[2] == 200 and week.is_retired
    expect week.number == if statuses[1] == 200 { 2 } else { 1 }
    if statuses[1] == 200 {
      expect alder.allotted() == if statuses[0] == 200 { 7 } else { 0 }
      expect alder.product().entry.need() == 0
    } else {
      expect week.last_week.is_empty()
      expect alder.product().entry.need() == if statuses[0] == 200 { 7 } else { 0 }
    }
  })
}

test "a week is closed once, even if the server crashes or its disk fails" with scenarios {
  play(() => {
    alder = add_firm("Alder", "ann")
    alder.ask(30)
    set_plan(10)
    (planner, call) = (signed_in("admin").with_header("idempotency-key", "close-1"), closing())
    _ = simulate(() => planner.post_call(call))
    planner.send(call)
    expect (alder.week().number, alder.allotted(), alder.product().entry.carried) == (2, 10, 20)
  })
}

// Plays five weeks of drawn requests and outputs, and keeps each distributor's account by hand.
test "every case that's asked for is allotted or still carried" (drawn: [u8; 20]) with scenarios {
  play(() => {
    firms = ["ann", "bo", "cy"].map(name => add_firm(name, name))
    var owed = [0, 0, 0]
    for week, numbers in drawn.chunks(4) {
      for i, firm in firms {
        // A third of the time, a distributor states nothing.
        if numbers[i] % 3 == 0 { continue }
        firm.ask(numbers[i])
        owed[i] += numbers[i]
      }

      supply = Int(numbers[3]) * 2
      set_plan(supply, [(firms[0].id, supply / 4)])
      close_week()
      allotted = firms.map(firm => firm.allotted())
      left_over = signed_in("admin").send(Server.weeks.closed(week + 1)).split.left_over
      expect allotted.sum() == min(supply, owed.sum()) and allotted.sum() + left_over == supply
      for i, firm in firms {
        owed[i] -= allotted[i]
        expect firm.product().entry.carried == owed[i]
      }
    }
  })
}

fn march(day: Int) -> time.Date { time.Date.of(2027, 3, day) else panic("that's a date") }

test "the next closing day keeps its weekday, and is never in the past" {
  expect next_closing_day(march(5), march(each(1, 5, 11))) == march(12)
  expect next_closing_day(march(5), march(each(12, 18))) == march(19)
  expect next_closing_day(none, march(5)) is none
}

// ## Through the page

test "a planner saves the plan, closes the week, and sees the result" with scenarios, test_tabs {
  play(() => {
    (alder, birch) = (add_firm("Alder", "ann"), add_firm("Birch", "bo"))
    alder.ask(900)
    birch.ask(700)
    set_plan(400)
    close_week()
    alder.ask(1_000, keeping: 600)

    tab = signed_in("admin").open_tab("/plan")
    expect tab.is_disabled("Close the week")
      and tab.is_visible("Enter the output for Product 1 first")
    tab.click("Product 1")
    expect tab.has_text(css("form"), "Distributors need 2,100 cases so far.")
    tab.type("Output in cases", "1500")
    tab.type("Standing minimum for Birch", "100")
    tab.click("All products")
    expect tab.browser_messages() == ["Leave without saving the plan?"]
      and not tab.is_visible("Close the week")
    tab.click("Save plan")
    tab.click("All products")
    tab.click("Close the week")
    expect tab.has_text(css("dialog"), "1,500 cases of Product 1")
      and tab.has_text(css("dialog"), "1 request hasn't")
    tab.click("Close and allot")

    expect tab.address() == "/weeks/2" and tab.has_text(css("hgroup"), "Closed by Admin")
    expect figures(tab) == ["1,500", "2,100", "1,500", "0", "600"]
    expect rows(tab) == [
      "Alder Gave up 100 carried | 600 | 1,000 | 1,600 | 0 | 1,000 | 600",
      "Birch No request stated | 500 | 0 | 500 | 100 | 500 | 0",
    ]

    expect tab.attribute("Download for shipping", "href") == "/weeks/2/allotments.csv"

    tab.click("This week")
    expect tab.is_visible("Week 3")
    tab.click("Product 1")
    expect tab.value("Output in cases") == ""
    expect tab.value("Standing minimum for Birch") == "100"
  })
}

test "a closing whose reply is lost closes one week, and its left-over cases are recalled"
    with scenarios, test_tabs {
  play(() => {
    alder = add_firm("Alder", "ann")
    alder.ask(4)
    set_plan(10)
    tab = signed_in("admin").open_tab("/plan")
    tab.click("Close the week")
    tab.set_network(:lost_reply(1))
    tab.click("Close and allot")
    wait(45s)
    tab.visit("/plan")
    expect tab.is_visible("Week 2")
    tab.click("Product 1")
    expect tab.has_text(css("form"), "Last week left 6 cases over.")
  })
}

test "a planner who was asked about one plan doesn't close the week on another"
    with scenarios, test_tabs {
  play(() => {
    alder = add_firm("Alder", "ann")
    set_plan(10)
    tab = signed_in("admin").open_tab("/plan")
    tab.click("Close the week")
    is_next_week = each(false, true)
    if is_next_week { close_week() }
    set_plan(9_000)
    wait(20s)
    if tab.is_visible("Close and allot") { tab.click("Close and allot") }
    expect alder.week().number == if is_next_week { 2 } else { 1 }
    expect is_next_week or tab.has_text(css("body"), "this has changed since you opened it")
  })
}
