import test_tabs { css }
import server/scenarios { kill, start }
import ./account { signed_in }
import ./factory { add_firm }
import ./main { play }

test "a factory starts with one product, which a planner renames and adds to"
    with scenarios, test_tabs {
  play(() => {
    tab = signed_in("admin").open_tab("/")
    tab.click("Products")
    expect tab.texts(css("li strong")) == ["Product 1"]
    tab.click("Rename Product 1")
    tab.type("Name", "Flour")
    tab.click("Save")
    tab.click("Add a product")
    tab.type("Its name", " barley ")
    tab.click("Add")

    kill()
    start([])
    tab.reload()
    expect tab.texts(css("li strong")) == ["barley", "Flour"]
  })
}

test "a product's name follows the rules for a distributor's, in a list of its own" with scenarios {
  play(() => {
    (planner, _) = (signed_in("admin"), add_firm("Alder", "ann"))
    flour = planner.send(Server.products.add("Flour"))
    (name, refusal) = each(
      (" flour ", "There's already a product called Flour."),
      ("Flo\u{200b}ur", "There's already a product called Flour."),
    )

    expect planner.send(Server.products.add(name)) fails e and e.message == refusal
    expect planner.send(
      Server.products.rename(first_product_id, Edit.of("Product 1", name))
    ) fails e and e.message == refusal
    _ = planner.send(Server.products.rename(flour, Edit.of("Flour", "FLOUR")))
    _ = planner.send(Server.products.add("Alder"))
    expect planner.send(Server.products.list()).map(it => it.name)
      == ["Alder", "FLOUR", "Product 1"]
  })
}
