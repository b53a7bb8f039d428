// A distributor that stops taking part while its product's plan is being typed.
import test_tabs { BrowserTab, css }
import server/scenarios { wait }
import ./factory {
  Firm, Typing, allotments, an_open_week_of_two_products, close_week, invited, play, press_save,
  save_at_second_press, set_offer, set_retired, signed_in, three_firms, type_cases,
}
import ./state { first_product_id }

type Departure = retired | no_longer_offered

// A colleague's change, and the time that it takes to reach the page.
fn remove(firms: [Firm], who: Int, how: Departure) {
  id = firms[who].id
  match how {
    :retired => set_retired(id, true)
    :no_longer_offered =>
      set_offer(first_product_id, :only(firms.map(it => it.id).filter(it => it != id)))
  }

  wait(5s)
}

// Returns what Alder and Cedar get.
fn close_without_birch(firms: [Firm]) -> List<Int> {
  close_week()
  [firms[0].allotted(), firms[2].allotted()]
}

test "Cut to fit no longer counts a distributor that has left" with scenarios, test_tabs {
  play(() => {
    (firms, tab) = (three_firms(), signed_in("admin").open_tab("/plan/first"))
    tab.type("Output in cases", "45")
    tab.click("Cut to fit")
    expect (tab.value("Cut for Alder"), tab.value("Cut for Birch")) == ("30", "15")
    remove(firms, 1, :retired)
    expect tab.has_text(css("form"), "The standing minimums come to 60 cases.")
    tab.click("Cut to fit")
    expect tab.value("Cut for Alder") == "45"
    save_at_second_press(tab, "Save plan")
    expect close_without_birch(firms) == [45, 0]
  })
}

test "Cut to fit goes once the minimums that are left fit, and its cuts stay"
    with scenarios, test_tabs {
  play(() => {
    (firms, tab) = (three_firms(), signed_in("admin").open_tab("/plan/first"))
    tab.type("Output in cases", "70")
    tab.click("Cut to fit")
    expect (tab.value("Cut for Alder"), tab.value("Cut for Birch")) == ("46", "23")
    remove(firms, 1, :no_longer_offered)
    expect not tab.is_visible("Cut to fit") and tab.value("Cut for Alder") == "46"
    tab.type("Cut for Alder", "")
    save_at_second_press(tab, "Save plan")
    expect close_without_birch(firms) == [65, 5]
  })
}

test "after a departure, the first press of Save plan points it out, and the second saves"
    with scenarios, test_tabs {
  play(() => {
    (firms, _, _) = an_open_week_of_two_products()
    tab = signed_in("admin").open_tab("/plan/first")
    tab.type("Output in cases", "70")
    tab.click("Cut to fit")
    remove(firms, 1, :retired)
    expect not tab.is_visible("Cut for Birch")
    expect press_save(tab, "Save plan") == :stopped and factory.open_week().plan.supply == 120
    expect press_save(tab, "Save plan") == :saved
    saved = factory.open_week().plan
    expect saved.supply == 70 and saved.minimums.map(row => row.cut) == [46, none]
    expect close_without_birch(firms) == [58, 12]
  })
}

test "a mistyped figure goes with its distributor" with scenarios, test_tabs {
  play(() => {
    (firms, tab) = (three_firms(), signed_in("admin").open_tab("/plan/first"))
    tab.type(each("Cut for Birch", "Standing minimum for Birch"), "1x")
    remove(firms, 1, :retired)

    // The page drops keys that may have been meant for the field that has gone, until a click.
    tab.click("Output in cases")
    tab.type("Output in cases", "200")
    expect allotments(tab) == ["130", "70"] and not tab.screen().contains("can't be read")
    save_at_second_press(tab, "Save plan")
    expect close_without_birch(firms) == [130, 70]
  })
}

test "a refusal that counted a distributor goes with it" with scenarios, test_tabs {
  play(() => {
    (firms, tab) = (three_firms(), signed_in("admin").open_tab("/plan/first"))
    (field, text, refusal) = each(
      ("Cut for Birch", "31", "The cut for Birch is above"),
      ("Output in cases", "70", "The minimums come to 90, which is more"),
    )

    tab.type(field, text)
    tab.click("Save plan")
    expect tab.has_text(css(".form-error, .field-error"), refusal)
    remove(firms, 1, :retired)
    expect not tab.screen().contains(refusal)
  })
}

test "a question about a distributor's figure goes with it" with scenarios, test_tabs {
  play(() => {
    (firms, tab) = (three_firms(), signed_in("admin").open_tab("/plan/first"))
    tab.type("Output in cases", "200")
    tab.type("Standing minimum for Birch", "20")
    factory.set_plan(120, [(firms[0].id, 60), (firms[1].id, 25)])
    tab.click("Save plan")
    expect tab.is_visible("Keep mine")
    remove(firms, 1, :retired)
    expect not tab.is_visible("Keep mine")
    save_at_second_press(tab, "Save plan")
    expect close_without_birch(firms) == [130, 70]
  })
}

test "a save that crosses a departure says that it was refused, and works at the next press"
    with scenarios, test_tabs {
  play(() => {
    (firms, tab) = (three_firms(), signed_in("admin").open_tab("/plan/first"))
    tab.type("Output in cases", "200")
    tab.type("Cut for Birch", "5")
    set_retired(firms[1].id, true)
    tab.click("Save plan")
    wait(5s)
    expect tab.has_text(css(".form-error"), "has changed since you saw it")
    expect press_save(tab, "Save plan") == :saved and factory.open_week().plan.supply == 200
  })
}

test "a distributor that comes back has a blank row, which can be typed in and saved"
    with scenarios, test_tabs {
  play(() => {
    (firms, tab) = (three_firms(), signed_in("admin").open_tab("/plan/first"))
    tab.type("Cut for Birch", "1x")
    tab.type("Cut for Alder", "40")
    remove(firms, 1, :no_longer_offered)
    set_offer(first_product_id, :everyone)
    wait(5s)
    expect (tab.value("Standing minimum for Birch"), tab.value("Cut for Birch")) == ("", "")

    // Its standing minimum has ended since the form began, so the form asks which to keep.
    tab.type("Standing minimum for Birch", "20")
    expect press_save(tab, "Save plan") == :stopped
    tab.click("Keep mine")
    expect press_save(tab, "Save plan") == :saved
    close_week()
    expect firms.map(firm => firm.allotted()) == [60, 40, 20]
  })
}

// ## Whatever was typed

// With just these, a drawn plan can often be saved.
type RowTyping = Typing where it is :untouched | :blank | :ten | :seventy | :with_letter

data Row { standing: RowTyping, cut: RowTyping }

const names: List<Text> = ["Alder", "Birch", "Cedar"]

// Types in each of the rows that the page has.
fn fill_in(tab: BrowserTab, output: Int, rows: [Row]) {
  tab.type("Output in cases", "{output}")
  for i, name in names {
    if not tab.is_visible("Cut for {name}") { continue }
    type_cases(tab, "Standing minimum for {name}", rows[i].standing)
    type_cases(tab, "Cut for {name}", rows[i].cut)
  }
}

type Place = Int where 0 <= it < 3

test "a plan that a distributor leaves is just as if it had been typed afterward" (
  rows: [Row; 3],
  output: u8,
  who: Place,
  how: Departure,
) with scenarios, test_tabs {
  set_time_limit(5m)
  play(() => {
    (firms, early) = (three_firms(), signed_in("admin").open_tab("/plan/first"))
    fill_in(early, output, rows)
    remove(firms, who, how)
    late = invited("pat", :planner).0.open_tab("/plan/first")
    fill_in(late, output, rows)
    expect plan_shown(early) == plan_shown(late)

    for tab in [early, late] {
      if tab.is_visible("Cut to fit") { tab.click("Cut to fit") }
    }

    expect plan_shown(early) == plan_shown(late)

    // It's saved exactly when it can be previewed.
    (previewed, before) = (allotments(late), factory.open_week().plan)
    if previewed.has("–") {
      expect press_save(early, "Save plan") is :stopped | :refused(_)
      expect press_save(early, "Save plan") is :refused(_) and factory.open_week().plan == before
    } else {
      save_at_second_press(early, "Save plan")
      close_week()
      expect firms.filter_map(firm => firm.last_line()).map(it => "{it.allotted}") == previewed
    }
  })
}

// All that the screen shows below its address and the top bar, with what's in the fields.
fn plan_shown(tab: BrowserTab) -> Text { tab.screen().lines()[2..].join("\n") }
