// Where the page's messages go: toasts, Stet's notices, and a form's refusal.
import test_tabs { BrowserTab, css }
import server/scenarios { wait }
import ./account { signed_in }
import ./factory { add_firm, add_product, close_week, set_plan }
import ./main { play }
import ./state { first_product_id }

const messages = ".toast, #notices > *, .form-error"

// Each is whole, inside the window, and clear of the others, of Save request and of the links.
fn expect_readable_and_clear(tab: BrowserTab, width: Int, height: Int) {
  boxes = tab.bounding_boxes(css(messages))
  controls = tab.bounding_boxes(css(".save button, .shell nav"))
  for i, box in boxes {
    expect box.x >= 0.0 and box.x + box.width <= F64(width)
    expect box.y >= 0.0 and box.y + box.height <= F64(height)
    expect not controls.any(control => box.overlaps(control))
    expect not boxes[..i].any(other => box.overlaps(other))
  }
}

// Adds products from Mix 11 on, until there are this many, and gives them all an output.
fn plan_products(count: Int) {
  set_plan(100)
  for number in 11..10 + count { set_plan(100, product: add_product("Mix {number}")) }
}

test "on a phone, neither two saves nor a closing hides Save request" with scenarios, test_tabs {
  set_time_limit(2m)
  play(() => {
    alder = add_firm("Alder", "ann")
    plan_products(30)
    tab = alder.buyer.open_tab("/")
    tab.resize(390, 800)
    tab.click("Save request")
    wait(1s)
    tab.click("Save request")
    expect tab.count(css(".toast"), showing: "Your request is saved.") == 2
    expect_readable_and_clear(tab, 390, 800)

    tab.type("New cases needed of {each("Mix 11", "Product 1")}", "70")
    close_week()
    wait(each(2s, 1m))
    expect tab.has_text(css("#notices"), "your text may not have been saved. You had typed: “70”")
    expect_readable_and_clear(tab, 390, 800)
  })
}
