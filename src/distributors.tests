import test_tabs { css }
import server/scenarios
import ./factory {
  add_distributor, add_firm, add_product, amend_plan, an_open_week_of_two_products, close_week,
  id_of, joined, play, retiring, set_plan, signed_in,
}
import ./people

test "a planner adds, renames, retires and restores distributors" with scenarios, test_tabs {
  play(() => {
    tab = signed_in("admin").open_tab("/distributors")
    expect tab.has_text(css("main"), "Add the first distributor")
    for name in ["birch", " Alder "] {
      tab.type("New distributor", name)
      tab.click("Add")
    }

    expect tab.texts(css("li strong")) == ["Alder", "birch"]

    tab.click("Rename birch")
    tab.type("Name", "Birch")
    tab.click("Save")
    tab.click("Retire Alder")
    tab.click("Retire")
    expect tab.texts(css("li strong")) == ["Birch", "Alder"] and tab.is_visible("Retired")

    tab.click("Restore Alder")
    expect tab.texts(css("li strong")) == ["Alder", "Birch"] and not tab.is_visible("Retired")
  })
}

test "each distributor shows its buyers, and one can be invited from there"
    with scenarios, test_tabs {
  play(() => {
    _ = add_firm("Alder", "ann")
    _ = add_distributor("Birch")
    tab = signed_in("admin").open_tab("/distributors")
    expect tab.texts(css("li small")) == ["ann", "Nobody buys for it yet"]
    tab.click("Invite a buyer for Birch")
    tab.type("Their name", "Bo")
    tab.type("Their email", "bo@example.com")
    tab.click("Send invitation")
    expect tab.texts(css("li small")) == ["ann", "Bo (invited)"]

    admin = signed_in("admin")
    admin.send(Server.people.set_disabled(id_of(admin, "ann"), true))
    tab.click("People")
    tab.click("Change bo@example.com")
    tab.click("Withdraw invitation")
    tab.click("Distributors")
    expect tab.texts(css("li small")) == ["Nobody buys for it yet", "Nobody buys for it yet"]
  })
}

test "a distributor that's restored before the closing has lost only its minimum"
    with scenarios, test_tabs {
  play(() => {
    (firms, flour, _) = an_open_week_of_two_products()
    factory.set_retired(firms[0].id, true)
    rye = add_product("Rye")
    factory.set_retired(firms[0].id, false)
    tab = firms[0].buyer.open_tab("/")
    expect tab.texts(css(".request h3")) == ["Flour", "Oats", "Rye"]
    expect tab.value("New cases needed of Flour") == "500"
      and tab.count(css(".request .status")) == 0

    // The odd case shows that Alder is still first in line.
    amend_plan(flour, plan => plan.supply = 121)
    set_plan(0, product: rye)
    close_week()
    expect firms.map(firm => firm.allotted()) == [31, 60, 30]
  })
}

test "a buyer can't see or change the list" with scenarios {
  play(() => {
    (ann, alder) = (joined("ann"), add_distributor("Alder"))
    expect ann.send(Server.distributors.list()) fails e and e.kind is :forbidden
    expect ann.send(Server.distributors.add("Mine")) fails e and e.kind is :forbidden
    expect ann.send(retiring(alder)) fails e and e.kind is :forbidden
  })
}
