// A closed week's allotments as a spreadsheet, for whoever loads the trucks.
import csv
import error
import unicode
import server/backend { Staff }
import server/http
import server/sheets
import server/verbs { Verbs }
import ../share/sheet { Sheet }
import ./access
import ./distributors
import ./state { database, first_product_id }

pub fn add_download(edit router: backend.Router) {
  router.read(
    "GET /weeks/:number/allotments.csv",
    (planner: Staff, request: http.Request, number: Int) => {
      database.read(request, db => {
        closing = error.found(access.closing(db, planner, number))
        sheets.download(
          "week-{number}.csv",
          spreadsheet(closing.splits[first_product_id], distributors.names(db)),
        )
      })
    },
  )
}

fn spreadsheet(split: Sheet, names: Map<Text, Text>) -> csv.Writer {
  var rows = List<List<Text>>()
  for line in split.lines {
    name = names.get(line.entry.distributor_id) else panic("a distributor is never removed")
    rows.push([
      name,
      "{line.entry.need()}",
      "{line.entry.minimum}",
      "{line.allotted}",
      "{line.unmet()}",
    ])
  }

  var writer = csv.Writer.for_people(',', [:words])
  writer.write_row(["Distributor", "Need", "Minimum", "Allotted", "Unmet"])
  for row in rows.sorted_by(cells => unicode.name_key(cells[0])) { writer.write_row(row) }
  writer
}
