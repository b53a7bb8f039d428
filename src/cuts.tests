// Standing minimums, and the cuts that lower them for one week.
import tasks
import test_tabs { css }
import server/scenarios
import ./account { signed_in }
import ./distributors
import ./factory { Firm, close_week, closing, planning, set_plan, three_firms }
import ./main { play }
import ./plans
import ../share/rationing { Cases }

fn contracts(firms: [Firm]) -> List<(Text, Cases)> { [(firms[0].id, 60), (firms[1].id, 30)] }

// Each distributor's saved standing minimum and cut.
fn saved() -> List<(Cases?, Cases?)> {
  signed_in("admin")
    .send(Server.plans.this_week()).plan.minimums
    .map(row => (row.standing, row.cut))
}

test "a cut is the minimum for its week, and the standing minimum is back in the next"
    with scenarios {
  play(() => {
    firms = three_firms()
    expect set_plan(69, contracts(firms), [(firms[0].id, 40)]) fails e
      and e.message == "The minimums come to 70, which is more than the output of 69."
    set_plan(70, contracts(firms), [(firms[0].id, 40)])
    close_week()
    expect firms.map(firm => firm.allotted()) == [40, 30, 0]
    expect saved() == [(60, none), (30, none), (none, none)]
  })
}

test "a cut above its standing minimum is refused, naming the distributor" with scenarios {
  play(() => {
    firms = three_firms()
    (alder, cedar) = (firms[0].id, firms[2].id)
    expect set_plan(120, contracts(firms), [(alder, 61)]) fails e
      and e.message == "The cut for Alder is above its standing minimum of 60."
    expect set_plan(120, contracts(firms), [(cedar, 1)]) fails e
      and e.message == "The cut for Cedar is above its standing minimum of 0."
    set_plan(120, contracts(firms), [(alder, 60), (cedar, 0)])
    expect set_plan(120, [(alder, 39)], [(alder, 40)]) fails e
      and e.message == "The cut for Alder is above its standing minimum of 39."
    expect saved() == [(60, 60), (30, none), (none, 0)]
  })
}

test "retiring a distributor ends its cut, and nobody else's" with scenarios {
  play(() => {
    (firms, planner) = (three_firms(), signed_in("admin"))
    set_plan(50, contracts(firms), [(firms[0].id, 33), (firms[1].id, 16), (firms[2].id, 0)])
    var expected = saved()
    who = each(0..3)
    for is_retired in [true, false] {
      planner.send(Server.distributors.set_retired(firms[who].id, is_retired))
    }

    expected[who] = (none, none)
    expect saved() == expected
  })
}

test "a cut that races a closing counts in its own week, or in none" with scenarios {
  play(() => {
    (firms, planner) = (three_firms(), signed_in("admin"))
    (cutting, close) = (planning(120, contracts(firms), [(firms[0].id, 40)]), closing())
    statuses = simulate(only: [], () => tasks.map_index(2, i => match i {
      0 => planner.post_call(cutting).status()
      else => planner.post_call(close).status()
    }))

    // Whichever came second was refused, since it hadn't seen the first.
    expect statuses.count(status => status == 200) == 1
    if statuses[0] == 200 { close_week() }
    expect firms.map(firm => firm.allotted())
      == if statuses[0] == 200 { [57, 47, 16] } else { [70, 40, 10] }
    expect saved() == [(60, none), (30, none), (none, none)]
  })
}

// ## Through the page

// What a buyer's page says of their minimum.
fn promise(firm: Firm) -> List<Text> { firm.buyer.open_tab("/").texts(css(".request .status")) }

test "a buyer sees both figures while their minimum is cut, even to nothing"
    with scenarios, test_tabs {
  play(() => {
    firms = three_firms()
    set_plan(30, contracts(firms), [(firms[0].id, 0), (firms[1].id, 30), (firms[2].id, 0)])
    expect firms.map(promise) == [
      ["Your minimum is cut to 0 cases for this week. Your standing minimum is 60 cases."],
      ["This week's plan guarantees you up to 30 cases."],
      [],
    ]

    close_week()
    expect promise(firms[0]) == ["This week's plan guarantees you up to 60 cases."]
  })
}
