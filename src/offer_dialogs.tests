// The dialogs that add a product and change its offer.
import test_tabs { BrowserTab, css }
import server/scenarios
import ./account { signed_in }
import ./factory { close_week, three_firms }
import ./main { play }
import ./products

const search = "Picked distributors"

fn picked(tab: BrowserTab) -> List<Text> { tab.texts(css(".chip")) }

fn offers() -> List<products.Listed> { signed_in("admin").send(Server.products.list()) }

test "searching for a distributor leaves the offer and its minimums alone"
    with scenarios, test_tabs {
  play(() => {
    firms = three_firms()
    tab = signed_in("admin").open_tab("/products")
    tab.click("Change who is offered Product 1")
    tab.click("Only those that I pick")
    tab.press("enter")
    expect tab.is_visible(css("dialog"))
    tab.click(search)
    tab.press("enter")
    tab.type(search, "Adler")
    tab.press("enter")
    expect tab.is_visible(css("dialog")) and picked(tab).is_empty()

    tab.type(search, "Birch ")
    tab.press("enter")
    expect picked(tab) == ["Birch"]
    tab.click("Cancel")
    expect tab.texts(css("li small")) == ["For every distributor"]
    close_week()
    expect firms.map(firm => firm.allotted()) == [70, 40, 10]
  })
}

test "searching for the distributor to leave out doesn't show it an own brand"
    with scenarios, test_tabs {
  play(() => {
    firms = three_firms()
    tab = signed_in("admin").open_tab("/products")
    tab.click("Add a product")
    tab.type("Its name", "Own brand")
    for button in ["Only those that I pick", "Pick all"] { tab.click(button) }
    tab.type(search, "Birch")
    tab.press("enter")
    expect offers().size == 1

    for button in ["Remove: Birch", "Add"] { tab.click(button) }
    expect firms.map(firm => firm.week().products.any(it => it.name == "Own brand"))
      == [true, false, true]
    bos = firms[1].buyer.open_tab("/")
    bos.click("History")
    expect not bos.received_text().contains("Own brand")
  })
}
