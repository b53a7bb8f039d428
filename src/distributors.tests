import test_tabs { css }
import server/scenarios
import ./factory { add_distributor, add_firm, id_of, joined, play, retiring, signed_in }
import ./people

test "a planner adds, renames, retires and restores distributors" with scenarios, test_tabs {
  play(() => {
    tab = signed_in("admin").open_tab("/distributors")
    expect tab.has_text(css("main"), "Add the first distributor")
    for name in ["birch", " Alder "] {
      tab.type("New distributor", name)
      tab.click("Add")
    }

    expect tab.texts(css("li strong")) == ["Alder", "birch"]

    tab.click("Rename birch")
    tab.type("Name", "Birch")
    tab.click("Save")
    tab.click("Retire Alder")
    tab.click("Retire")
    expect tab.texts(css("li strong")) == ["Birch", "Alder"] and tab.is_visible("Retired")

    tab.click("Restore Alder")
    expect tab.texts(css("li strong")) == ["Alder", "Birch"] and not tab.is_visible("Retired")
  })
}

test "each distributor shows its buyers, and one can be invited from there"
    with scenarios, test_tabs {
  play(() => {
    _ = add_firm("Alder", "ann")
    _ = add_distributor("Birch")
    tab = signed_in("admin").open_tab("/distributors")
    expect tab.texts(css("li small")) == ["ann", "Nobody buys for it yet"]
    tab.click("Invite a buyer for Birch")
    tab.type("Their name", "Bo")
    tab.type("Their email", "bo@example.com")
    tab.click("Send invitation")
    expect tab.texts(css("li small")) == ["ann", "Bo (invited)"]

    admin = signed_in("admin")
    admin.send(Server.people.set_disabled(id_of(admin, "ann"), true))
    tab.click("People")
    tab.click("Change bo@example.com")
    tab.click("Withdraw invitation")
    tab.click("Distributors")
    expect tab.texts(css("li small")) == ["Nobody buys for it yet", "Nobody buys for it yet"]
  })
}

test "a buyer can't see or change the list" with scenarios {
  play(() => {
    (ann, alder) = (joined("ann"), add_distributor("Alder"))
    expect ann.send(Server.distributors.list()) fails e and e.kind is :forbidden
    expect ann.send(Server.distributors.add("Mine")) fails e and e.kind is :forbidden
    expect ann.send(retiring(alder)) fails e and e.kind is :forbidden
  })
}
