// A distributor that stops taking part while its product's plan is being typed.
import test_tabs { BrowserTab, css }
import server/scenarios { wait }
import ./account { signed_in }
import ./distributors
import ./factory { Firm, allotments, close_week, set_offer, three_firms }
import ./main { play }
import ./state { first_product_id }

type Departure = retired | no_longer_offered

// A colleague's change, and the time that it takes to reach the page.
fn remove(firms: [Firm], who: Int, how: Departure) {
  id = firms[who].id
  match how {
    :retired => signed_in("admin").send(Server.distributors.set_retired(id, true))
    :no_longer_offered =>
      set_offer(first_product_id, :only(firms.map(it => it.id).filter(it => it != id)))
  }

  wait(5s)
}

// Returns what Alder and Cedar get. The first press only points out that the plan has changed.
fn save_and_close(tab: BrowserTab, firms: [Firm]) -> List<Int> {
  for _ in 0..2 { tab.click("Save plan") }
  close_week()
  [firms[0].allotted(), firms[2].allotted()]
}

test "Cut to fit no longer counts a distributor that has left" with scenarios, test_tabs {
  play(() => {
    (firms, tab) = (three_firms(), signed_in("admin").open_tab("/plan/first"))
    tab.type("Output in cases", "45")
    tab.click("Cut to fit")
    expect (tab.value("Cut for Alder"), tab.value("Cut for Birch")) == ("30", "15")
    remove(firms, 1, :retired)
    expect tab.has_text(css("form"), "The standing minimums come to 60 cases.")
    tab.click("Cut to fit")
    expect tab.value("Cut for Alder") == "45" and save_and_close(tab, firms) == [45, 0]
  })
}

test "Cut to fit goes once the minimums that are left fit, and its cuts stay"
    with scenarios, test_tabs {
  play(() => {
    (firms, tab) = (three_firms(), signed_in("admin").open_tab("/plan/first"))
    tab.type("Output in cases", "70")
    tab.click("Cut to fit")
    expect (tab.value("Cut for Alder"), tab.value("Cut for Birch")) == ("46", "23")
    remove(firms, 1, :no_longer_offered)
    expect not tab.is_visible("Cut to fit") and tab.value("Cut for Alder") == "46"
    tab.type("Cut for Alder", "")
    expect save_and_close(tab, firms) == [65, 5]
  })
}

test "a mistyped figure goes with its distributor" with scenarios, test_tabs {
  play(() => {
    (firms, tab) = (three_firms(), signed_in("admin").open_tab("/plan/first"))
    tab.type(each("Cut for Birch", "Standing minimum for Birch"), "1x")
    remove(firms, 1, :retired)
    tab.type("Output in cases", "200")
    expect allotments(tab) == ["130", "70"] and not tab.screen().contains("can't be read")
    expect save_and_close(tab, firms) == [130, 70]
  })
}
