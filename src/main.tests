import test_tabs { css, open_tab }
import server/scenarios
import ./factory { joined, play }

test "anyone can see that padding an order pays in proportion, and not here"
    with scenarios, test_tabs {
  play(() => {
    tab = if each(true, false) { open_tab("/") } else { joined("ann").open_tab("/rule") }
    expect tab.texts(css(".own output")) == ["33 of 60", "45 of 60"]
    tab.type("Your order", "120")
    expect tab.texts(css(".own output")) == ["55 of 120", "45 of 120"]
    expect tab.texts(css(".outcome + .outcome output"))
      == ["45 of 120", "25 of 25", "45 of 80", "45 of 120"]
  })
}
