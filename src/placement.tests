// Where Save request goes, and the page's messages: toasts, Stet's notices, and a form's refusal.
import test_tabs { BrowserTab, css }
import server/scenarios { wait }
import ./factory { add_firm, close_week, have_products, play, set_plan, signed_in }

// ## Save request stays in view

// The order form of a buyer with thirty products, from Mix 11 to Mix 39 and then Product 1.
fn long_form(width: Int, height: Int) -> BrowserTab {
  alder = add_firm("Alder", "ann")
  _ = have_products(30)
  tab = alder.buyer.open_tab("/")
  tab.resize(width, height)
  tab
}

// From the top down come the top bar, the target, Save request, and any bottom bar.
fn expect_in_view_with_save(tab: BrowserTab, target: Str, height: Int) {
  (top_bar, nav) = (tab.bounding_box(css(".shell > header")), tab.bounding_box(css(".shell nav")))
  (shown, save) = (tab.bounding_box(target), tab.bounding_box(css(".save")))
  foot = if nav.overlaps(top_bar) { F64(height) } else { nav.y }
  expect top_bar.y + top_bar.height <= shown.y and shown.y + shown.height <= save.y
  expect save.y + save.height <= foot and tab.is_visible("Save request")
}

// The last window is what's left of a phone's above its keyboard.
test "Save request is in view from each of thirty products, and hides nothing"
    with scenarios, test_tabs {
  set_time_limit(2m)
  play(() => {
    (width, height) = each((1280, 800), (390, 800), (390, 450))
    tab = long_form(width, height)
    fields = tab.texts(css(".request h3")).map(name => "New cases needed of {name}")
    expect fields.size == 30
    tab.focus(fields[0])

    // Each mistake lengthens the list beside the button.
    for field in fields {
      expect tab.is_focused(field)
      expect_in_view_with_save(tab, field, height)
      tab.press("x")
      expect_in_view_with_save(tab, field, height)
      tab.press("tab")
    }

    expect not tab.overflows_horizontally(css("html"))
  })
}

test "a buyer saves from the first, the fifteenth or the last product, and keeps their place"
    with scenarios, test_tabs {
  set_time_limit(2m)
  play(() => {
    tab = long_form(each(1280, 390), 800)
    for name in ["Mix 11", "Mix 25", "Product 1"] {
      field = "New cases needed of {name}"
      tab.type(field, "7")
      expect_in_view_with_save(tab, field, 800)
      tab.click("Save request")
      expect tab.count(css(".request .badge", text: "Stated")) == 30
      expect_in_view_with_save(tab, field, 800)
    }
  })
}

test "a refusal comes into view, though Save request was pressed far above it"
    with scenarios, test_tabs {
  set_time_limit(2m)
  play(() => {
    tab = long_form(390, 800)
    tab.type("New cases needed of Mix 11", "7")
    tab.set_network(:offline)
    tab.click("Save request")
    wait(1m)
    error = tab.bounding_box(css(".form-error"))
    expect error.y > 0.0 and error.y + error.height <= tab.bounding_box(css(".shell nav")).y
    expect not error.overlaps(tab.bounding_box(css(".save")))
  })
}

// ## Messages stay clear of it

const messages = ".toast, #notices > *, .form-error"

// Each is whole, inside the window, and clear of the others, of Save request and of the links.
fn expect_readable_and_clear(tab: BrowserTab, width: Int, height: Int) {
  boxes = tab.bounding_boxes(css(messages))
  controls = tab.bounding_boxes(css(".save button, .shell nav"))
  for i, box in boxes {
    expect box.x >= 0.0 and box.x + box.width <= F64(width)
    expect box.y >= 0.0 and box.y + box.height <= F64(height)
    expect not controls.any(control => box.overlaps(control))
    expect not boxes[..i].any(other => box.overlaps(other))
  }

  if tab.is_visible(css("#notices > *")) {
    (frame, last) =
      (tab.bounding_box(css("#notices")), tab.bounding_box(css("#notices > :last-child")))
    expect last.y + last.height <= frame.y + frame.height
  }
}

fn plan_products(count: Int) {
  for product in have_products(count) { set_plan(100, product: product) }
}

test "on a phone, neither two saves nor a closing hides Save request" with scenarios, test_tabs {
  set_time_limit(2m)
  play(() => {
    alder = add_firm("Alder", "ann")
    plan_products(30)
    tab = alder.buyer.open_tab("/")
    tab.resize(390, 800)
    tab.click("Save request")
    wait(1s)
    tab.click("Save request")
    expect tab.count(css(".toast"), showing: "Your request is saved.") == 2
    expect_readable_and_clear(tab, 390, 800)

    tab.type("New cases needed of {each("Mix 11", "Product 1")}", "70")
    close_week()
    wait(each(2s, 1m))
    expect tab.has_text(css("#notices"), "your text may not have been saved. You had typed: “70”")
    expect_readable_and_clear(tab, 390, 800)
  })
}

// ## Any message, in any window

// The third is what's left of a phone's above its keyboard, and the fourth has no bottom bar.
fn each_window() -> (Int, Int) {
  each((390, 800), (320, 640), (390, 450), (780, 600), (1280, 800))
}

// Save request can be anywhere in the window when its form is short, or is scrolled to its end.
test "no message covers Save request, a link or another message, wherever the page is scrolled"
    with scenarios, test_tabs {
  set_time_limit(5m)
  play(() => {
    alder = add_firm("Alder", "ann")
    plan_products(each(2, 30))
    (tab, (width, height)) = (alder.buyer.open_tab("/"), each_window())
    tab.resize(width, height)
    for _ in 0..3 {
      tab.click("Save request")
      expect_readable_and_clear(tab, width, height)
      wait(1s)
    }

    wait(5s)
    fields = tab.texts(css(".request h3")).map(name => "New cases needed of {name}")
    for field in fields { tab.type(field, "70") }
    close_week()
    wait(5s)
    tab.click("Save request")
    expect tab.is_visible(css(".toast")) and tab.is_visible(css("#notices > *"))
    expect_readable_and_clear(tab, width, height)

    wait(10s)
    for field in [fields[0], fields[1], fields[fields.size - 1]] {
      tab.focus(field)
      expect_readable_and_clear(tab, width, height)
    }

    for _ in 0..8 {
      tab.scroll_by(css(".brand"), 0.0, 60.0)
      expect_readable_and_clear(tab, width, height)
    }
  })
}

test "a save that waits and then fails says so in the clear" with scenarios, test_tabs {
  set_time_limit(5m)
  play(() => {
    alder = add_firm("Alder", "ann")
    plan_products(each(2, 30))
    (tab, (width, height)) = (alder.buyer.open_tab("/"), each_window())
    tab.resize(width, height)
    tab.set_network(:offline)
    tab.click("Save request")
    wait(10s)
    expect tab.has_text(css("#notices"), "Waiting for the server.")
    expect_readable_and_clear(tab, width, height)
    wait(1m)
    expect tab.is_visible(css(".form-error")) and tab.is_visible(css("#notices > *"))
    expect_readable_and_clear(tab, width, height)
  })
}

test "a refusal isn't covered by the news of an earlier save" with scenarios, test_tabs {
  play(() => {
    alder = factory.three_firms()[0]
    close_week()
    tab = alder.buyer.open_tab("/")
    tab.resize(390, 450)
    tab.click("Save request")
    wait(1s)
    tab.type("Carried cases still needed of Product 1", "431")
    tab.click("Save request")
    expect tab.has_text(css(".form-error"), "can't keep more than that")
    expect_readable_and_clear(tab, 390, 450)
  })
}

test "a planner's messages leave the links and each other uncovered too" with scenarios, test_tabs {
  set_time_limit(2m)
  play(() => {
    _ = factory.three_firms()
    (tab, (width, height)) = (signed_in("admin").open_tab("/plan/first"), each_window())
    tab.resize(width, height)
    tab.click("Save plan")
    expect_readable_and_clear(tab, width, height)

    wait(5s)
    tab.type("Cut for Alder", "40")
    close_week()
    wait(5s)
    tab.click("Save plan")
    expect tab.is_visible(css(".toast")) and tab.is_visible(css("#notices > *"))
    expect_readable_and_clear(tab, width, height)

    tab.set_network(:offline)
    tab.click("Save plan")
    wait(1m)
    expect tab.is_visible(css(".form-error"))
    expect_readable_and_clear(tab, width, height)
  })
}
