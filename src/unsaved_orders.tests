// Leaving the order form before it's saved.
import test_tabs { BrowserTab, css }
import server/scenarios { wait }
import ./factory { three_firms }
import ./main { play }

const question = "Leave without saving your request?"
const flour = "New cases needed of Product 1"

test "a buyer is asked before leaving an unsaved order, and staying keeps it"
    with scenarios, test_tabs {
  play(() => {
    alder = three_firms()[0]
    tab = alder.buyer.open_tab("/")
    for link in ["History", "This week"] { tab.click(link) }
    expect tab.browser_messages().is_empty()

    // A test's tab answers that it will stay.
    tab.type(flour, "70")
    tab.click("History")
    expect tab.browser_messages() == [question] and tab.address() == "/"
    expect tab.value(flour) == "70" and alder.product().entry.need() == 500

    for button in ["Save request", "History"] { tab.click(button) }
    expect tab.browser_messages() == [question] and tab.address() == "/history"
    expect alder.product().entry.need() == 70
  })
}
