import csv
import server/scenarios { anonymous }
import ./account { signed_in }
import ./factory { add_firm, close_week, set_plan }
import ./main { play }

test "a planner downloads a closed week's allotments, and nobody else can" with scenarios {
  play(() => {
    (birch, alder) = (add_firm("Birch, Inc.", "bo"), add_firm("Alder", "ann"))
    alder.ask(90)
    birch.ask(70)
    set_plan(100, [(alder.id, 20)])
    close_week()

    file = signed_in("admin").get("/weeks/1/allotments.csv").body
    expect csv.rows(file, ',').map(row => row.join("|"))
      == ["Distributor|Need|Minimum|Allotted|Unmet", "Alder|90|20|60|30", "Birch, Inc.|70|0|40|30"]
    expect signed_in("admin").get("/weeks/2/allotments.csv").status() == 404
    expect alder.buyer.get("/weeks/1/allotments.csv").status() == 403
    expect anonymous().get("/weeks/1/allotments.csv").status() == 401
  })
}
