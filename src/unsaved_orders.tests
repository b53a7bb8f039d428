// Leaving the order form before it's saved.
import test_tabs { BrowserTab }
import server/scenarios { wait }
import ./factory {
  Firm, Typing, add_product, close_week, play, rename_product, set_offer, set_plan, three_firms,
  type_cases,
}

const question = "Leave without saving your request?"
const flour = "New cases needed of Product 1"

test "a buyer is asked before leaving an unsaved order, and staying keeps it"
    with scenarios, test_tabs {
  play(() => {
    alder = three_firms()[0]
    tab = alder.buyer.open_tab("/")
    for link in ["History", "This week"] { tab.click(link) }
    expect tab.browser_messages().is_empty()

    // A test's tab answers that it will stay.
    tab.type(flour, "70")
    tab.click("History")
    expect tab.browser_messages() == [question] and tab.address() == "/"
    expect tab.value(flour) == "70" and alder.product().entry.need() == 500

    for button in ["Save request", "History"] { tab.click(button) }
    expect tab.browser_messages() == [question] and tab.address() == "/history"
    expect alder.product().entry.need() == 70
  })
}

// ## Any change, and any way out

// Alder carries 430 of Product 1 into week 2, and is offered Oats too. Back leads to History.
fn second_week() -> (Firm, Text, BrowserTab) {
  alder = three_firms()[0]
  close_week()
  oats = add_product("Oats")
  tab = alder.buyer.open_tab("/history")
  tab.click("This week")
  (copy alder, oats, tab)
}

const fields: List<Text> = [
  flour,
  "Carried cases still needed of Product 1",
  "New cases needed of Oats",
]

fn typed(tab: BrowserTab) -> List<Text> { fields.map(field => tab.value(field)) }

// With just these, a drawn order is often the saved one.
type OrderTyping = Typing where it is :untouched | :zero | :carried | :blank | :with_letter

table Exit | link: Str? {
  history  | "History"
  rule     | "How it works"
  account  | "ann"
  sign_out | "Sign out"
  back     | none
}

test "a buyer is asked exactly when a figure isn't as saved, and a reload keeps them all" (
  typings: [OrderTyping; 3],
  has_just_saved: Bool,
  exit: Exit,
) with scenarios, test_tabs {
  set_time_limit(5m)
  play(() => {
    (_, _, tab) = second_week()
    if has_just_saved { tab.click("Save request") }
    saved = typed(tab)
    for i, typing in typings { type_cases(tab, fields[i], typing) }
    shown = typed(tab)
    if exit.link is some(link) { tab.click(link) } else { tab.back() }
    if shown == saved {
      expect tab.browser_messages().is_empty() and not tab.is_visible("Save request")
    } else {
      expect tab.browser_messages() == [question] and typed(tab) == shown
      tab.reload()
      expect typed(tab) == shown
      tab.click("History")
      expect tab.address() == "/"
    }
  })
}

test "a buyer who agrees to leave loses just what wasn't saved" with scenarios, test_tabs {
  play(() => {
    (_, _, tab) = second_week()
    tab.type(flour, "70")
    tab.click("Save request")
    tab.type(flour, "80")
    tab.set_allowed(:dialogs, true)
    for link in ["History", "This week"] { tab.click(link) }
    expect tab.browser_messages() == [question] and typed(tab) == ["70", "430", "0"]
  })
}

test "a save that failed is still asked about" with scenarios, test_tabs {
  play(() => {
    (_, _, tab) = second_week()
    tab.type(fields[1], "431")
    for button in ["Save request", "History"] { tab.click(button) }
    expect tab.browser_messages() == [question] and typed(tab) == ["0", "431", "0"]
  })
}

type News = colleague_saves | product_added | product_renamed | typed_product_taken | week_closed

test "other people's changes leave a buyer nothing to be asked about" with scenarios, test_tabs {
  play(() => {
    (alder, oats, tab) = second_week()
    if each(false, true) {
      for text in ["5", "0"] { tab.type(flour, text) }
    }

    match each(News.all) {
      :colleague_saves => alder.ask(9)
      :product_added => _ = add_product("Rye")
      :product_renamed => rename_product(oats, "Oats", "Rye")
      :typed_product_taken => {
        tab.type(fields[2], "7x")
        set_offer(oats, :only([]))
      }
      :week_closed => {
        tab.type(fields[2], "7")
        set_plan(120)
        set_plan(0, product: oats)
        close_week()
      }
    }

    wait(5s)
    tab.click("History")
    expect tab.browser_messages().is_empty() and tab.address() == "/history"
  })
}
