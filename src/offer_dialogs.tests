// The dialogs that add a product and change its offer.
import test_tabs { BrowserTab, css }
import server/scenarios
import ./factory { close_week, play, signed_in, three_firms }
import ./products

const search = "Picked distributors"

fn picked(tab: BrowserTab) -> List<Text> { tab.texts(css(".chip")).map(it => it.replace(" ×", "")) }

fn offers() -> List<products.Listed> { signed_in("admin").send(Server.products.list()) }

test "searching for a distributor leaves the offer and its minimums alone"
    with scenarios, test_tabs {
  play(() => {
    firms = three_firms()
    tab = signed_in("admin").open_tab("/products")
    tab.click("Change who is offered Product 1")
    tab.click("Only those that I pick")
    tab.press("enter")
    expect tab.is_visible(css("dialog"))
    tab.click(search)
    tab.press("enter")
    tab.type(search, "Adler")
    tab.press("enter")
    expect tab.is_visible(css("dialog")) and picked(tab).is_empty()

    tab.type(search, "Birch ")
    tab.press("enter")
    expect picked(tab) == ["Birch"]
    tab.click("Cancel")
    expect tab.texts(css("li small")) == ["For every distributor"]
    close_week()
    expect firms.map(firm => firm.allotted()) == [70, 40, 10]
  })
}

test "searching for the distributor to leave out doesn't show it an own brand"
    with scenarios, test_tabs {
  play(() => {
    firms = three_firms()
    tab = signed_in("admin").open_tab("/products")
    tab.click("Add a product")
    tab.type("Its name", "Own brand")
    for button in ["Only those that I pick", "Pick all"] { tab.click(button) }
    tab.type(search, "Birch")
    tab.press("enter")
    expect offers().size == 1

    for button in ["Remove: Birch", "Add"] { tab.click(button) }
    expect firms.map(firm => firm.week().products.any(it => it.name == "Own brand"))
      == [true, false, true]
    bos = firms[1].buyer.open_tab("/")
    bos.click("History")
    expect not bos.received_text().contains("Own brand")
  })
}

// ## Whatever is pressed

// This goes through the dialog by Tab, so a control that's added later is tried too.
test "no key on any control but Save or Add changes an offer" with scenarios, test_tabs {
  set_time_limit(5m)
  play(() => {
    _ = factory.add_three_firms()
    (tab, before) = (signed_in("admin").open_tab("/products"), offers())
    (opener, first, last) = each(
      ("Add a product", "Its name", "Add"),
      ("Change who is offered Product 1", "Only those that I pick", "Save"),
    )

    keys =
      each("enter enter", "z enter", "b shift+enter ctrl+enter", "space up enter", "left enter")
    for stop in 0..20 {
      tab.click(opener)
      if tab.is_visible("Its name") { tab.type("Its name", "Own brand") }
      for button in ["Only those that I pick", "Pick all", "Remove: Birch"] { tab.click(button) }
      tab.focus(first)
      for _ in 0..stop { tab.press("tab") }
      if tab.is_focused(last) { return }
      for key in keys.words() {
        if tab.is_visible(css("dialog")) { tab.press(key) }
      }

      expect offers() == before
      if tab.is_visible(css("dialog")) { tab.press_in("Cancel", "enter") }
    }

    panic("Tab never reached {last}")
  })
}

test "Enter picks just what the search matches, whatever spaces are around it"
    with scenarios, test_tabs {
  set_time_limit(2m)
  play(() => {
    _ = factory.add_three_firms()
    tab = signed_in("admin").open_tab("/products")
    (before, after) = each(("", ""), (" ", ""), ("", "  "), ("\u{a0}", "\u{3000}"))
    tab.click("Change who is offered Product 1")
    tab.click("Only those that I pick")
    for (typed, expected) in [
      ("", ""),
      ("Adler", ""),
      ("ced", "Cedar"),
      ("Cedar", "Cedar"),
      ("", "Cedar"),
      ("Birch", "Birch, Cedar"),
    ] {
      tab.click(search)
      tab.type(search, "{before}{typed}{after}")
      tab.press("enter")
      expect tab.is_visible(css("dialog")) and picked(tab).join(", ") == expected
    }

    // The keyboard can still pick from the whole list, and save.
    for key in ["down", "enter"] { tab.press(key) }
    tab.press_in("Save", "enter")
    expect tab.texts(css("li small")) == ["For Alder, Birch, and Cedar only"]
  })
}

test "Enter goes by what the search shows, after it has been left or drawn afresh"
    with scenarios, test_tabs {
  play(() => {
    _ = factory.add_three_firms()
    tab = signed_in("admin").open_tab("/products")
    for button in ["Change who is offered Product 1", "Only those that I pick"] {
      tab.click(button)
    }

    tab.type(search, "Bir")
    for target in ["Every distributor, including later ones", "Only those that I pick", search] {
      tab.click(target)
    }

    tab.press("enter")
    expect tab.value(search) == "" and picked(tab).is_empty()

    // Alder and Cedar both match. Tab and Escape close the list of matches.
    tab.type(search, "d")
    (keys, expected) =
      each(("", "Alder"), ("down", "Cedar"), ("tab shift+tab", "Alder"), ("escape", "Alder"))
    for key in keys.words() { tab.press(key) }
    tab.press("enter")
    expect picked(tab) == [expected]
  })
}
