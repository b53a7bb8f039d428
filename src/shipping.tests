import csv
import server/scenarios { anonymous }
import ./factory {
  a_week_of_two_products, add_firm, add_product, close_week, play, set_plan, signed_in,
  spreadsheet_rows,
}

test "a planner downloads a closed week's allotments, and nobody else can" with scenarios {
  play(() => {
    (birch, alder) = (add_firm("Birch, Inc.", "bo"), add_firm("Alder", "ann"))
    alder.ask(90)
    birch.ask(70)
    set_plan(100, [(alder.id, 20)])
    close_week()

    file = signed_in("admin").get("/weeks/1/allotments.csv").body
    expect csv.rows(file, ',').map(row => row.join("|")) == [
      "Distributor|Product|Need|Minimum|Allotted|Unmet",
      "Alder|Product 1|90|20|60|30",
      "Birch, Inc.|Product 1|70|0|40|30",
    ]
    expect signed_in("admin").get("/weeks/2/allotments.csv").status() == 404
    expect alder.buyer.get("/weeks/1/allotments.csv").status() == 403
    expect anonymous().get("/weeks/1/allotments.csv").status() == 401
  })
}

test "a week's one spreadsheet goes by distributor and then by product" with scenarios {
  play(() => {
    (_, flour, oats) = a_week_of_two_products()
    barley = add_product("barley")
    expect spreadsheet_rows(1) == [
      "Alder,Flour,500,60,70,430",
      "Alder,Oats,10,0,10,0",
      "Birch,Flour,500,30,40,460",
      "Birch,Oats,20,0,20,0",
      "Cedar,Flour,500,0,10,490",
      "Cedar,Oats,30,0,30,0",
    ]

    for product in [flour, oats, barley] { set_plan(0, product: product) }
    close_week()
    expect spreadsheet_rows(2)[..3]
      == ["Alder,barley,0,0,0,0", "Alder,Flour,430,0,0,430", "Alder,Oats,0,0,0,0"]
  })
}

test "a product's name can't run as a formula" with scenarios {
  play(() => {
    _ = add_firm("Alder", "ann")
    set_plan(0)
    set_plan(0, product: add_product("=1+1"))
    close_week()
    expect spreadsheet_rows(1)[0] == "Alder,'=1+1,0,0,0,0"
  })
}
