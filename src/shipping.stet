// A closed week's allotments as a spreadsheet, for whoever loads the trucks.
import csv
import error
import server/backend { Staff }
import server/http
import server/sheets
import server/verbs { Verbs }
import ./access
import ./naming
import ./state { Closing, State, database }

pub fn add_download(edit router: backend.Router) {
  router.read(
    "GET /weeks/:number/allotments.csv",
    (planner: Staff, request: http.Request, number: Int) => {
      database.read(request, db => {
        closing = error.found(access.closing(db, planner, number))
        sheets.download("week-{number}.csv", spreadsheet(db, closing))
      })
    },
  )
}

// A distributor's rows are together, as its truck's load is.
fn spreadsheet(db: State, closing: Closing) -> csv.Writer {
  var writer = csv.Writer.for_people(',', [:words, :words])
  writer.write_row(["Distributor", "Product", "Need", "Minimum", "Allotted", "Unmet"])
  all_products = naming.in_order(db, :product)
  for distributor in naming.in_order(db, :distributor) {
    for product in all_products {
      line = closing.splits.get(product.id)?.line_for(distributor.id) else continue
      writer.write_row([
        distributor.name,
        product.name,
        "{line.entry.need()}",
        "{line.entry.minimum}",
        "{line.allotted}",
        "{line.unmet()}",
      ])
    }
  }

  writer
}
