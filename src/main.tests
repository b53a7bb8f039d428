import test_tabs { css, open_tab }
import server/scenarios { checkpoint }
import ./factory { joined, mailed_code, play, rows, sign_in_by_form }

test "anyone can see that padding an order pays in proportion, and not here"
    with scenarios, test_tabs {
  play(() => {
    tab = if each(true, false) { open_tab("/") } else { joined("ann").open_tab("/rule") }
    expect tab.texts(css(".own output")) == ["33 of 60", "45 of 60"]
    tab.type("Your order", "120")
    expect tab.texts(css(".own output")) == ["55 of 120", "45 of 120"]
    expect tab.texts(css(".outcome + .outcome output"))
      == ["45 of 120", "25 of 25", "45 of 80", "45 of 120"]
  })
}

test "README.md's example gives the allotments that it shows, in one tab"
    with scenarios, test_tabs {
  play(() => {
    (tab, since) = (open_tab("/"), checkpoint())
    firms = [("Alder", "Ann", "90"), ("Birch", "Bo", "500"), ("Cedar", "Cy", "10")]
    sign_in_by_form(tab, "admin", "a-password")
    tab.click("Distributors")
    for (distributor, _, _) in firms {
      tab.type("New distributor", distributor)
      tab.click("Add")
    }

    for (distributor, buyer, _) in firms {
      tab.click("Invite a buyer for {distributor}")
      tab.type("Their name", buyer)
      tab.type("Their email", "{buyer.lower_ascii()}@example.com")
      tab.click("Send invitation")
    }

    for (_, buyer, cases) in firms {
      tab.visit("/reset#{mailed_code(buyer, since)}")
      tab.type("Password", "a-password")
      for button in ["Set password", "Sign in with it"] { tab.click(button) }
      sign_in_by_form(tab, buyer.lower_ascii(), "a-password")
      tab.type("New cases needed of Product 1", cases)
      tab.click("Save request")
    }

    tab.click("Sign out")
    sign_in_by_form(tab, "admin", "a-password")
    for link in ["This week", "Product 1"] { tab.click(link) }
    tab.type("Output in cases", "100")
    tab.type("Standing minimum for Alder", "20")
    for button in ["Save plan", "All products", "Close the week", "Close and allot"] {
      tab.click(button)
    }

    expect rows(tab) == [
      "Alder | 0 | 90 | 90 | 20 | 55 | 35",
      "Birch | 0 | 500 | 500 | 0 | 35 | 465",
      "Cedar | 0 | 10 | 10 | 0 | 10 | 0",
    ]
  })
}
