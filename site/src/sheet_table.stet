// A week's figures for every distributor, as a planner sees them before and after it closes.
import fields
import locale
import extra/data_table { Query }
import ../../share/sheet { Entry, Line, Sheet }
import ./bars { BarKey, NeedBar }
import ./words { cases, figure }

// `line` and the figures that come from it are none until there's a supply to split.
pub data Row {
  name: Text,
  entry: Entry,
  carried: Int,
  new_cases: Int,
  need: Int,
  line: Line?,
  allotted: Int?,
  unmet: Int?,
}

pub Row is fields.Fields

fn Row.new(entry: Entry, line: Line?, names: Map<Text, Text>) -> Row {
  Row {
    name: names.get(entry.distributor_id) else "",
    entry,
    carried: entry.stated().kept_cases,
    new_cases: entry.stated().new_cases,
    need: entry.need(),
    line,
    allotted: line.map(it => Int(it.allotted)),
    unmet: line.map(it => Int(it.unmet())),
  }
}

// `split` is the split of `entries`, if there is one yet. `minimum` and `cut` draw those columns'
// cells. Only a preview has cuts.
//
// A preview's cells are being typed in, and a row that left the page would lose the rest of its
// digits. So a preview has one page, and can't be sorted by the figures that the typing changes.
pub view SheetTable(
  entries: List<Entry>,
  split: Sheet?,
  names: Map<Text, Text>,
  is_preview: Bool,
  minimum: view(Row),
  cut: view(Row) = view(_row) {},
) {
  var chosen = Query {}
  live query = if is_preview {
    Query { ..@chosen, page_size: max(1, entries.size) }
  } else {
    @chosen
  }

  live rows = List.filled_by(entries.size, i => Row(entries[i], split?.lines.get(i), names))
  live scale = entries.map(entry => entry.need()).max() else 0
  live even_share = split?.even_share()
  live columns = [
    data_table.column("name", "Distributor"),
    data_table.column("carried", "Carried"),
    data_table.column("new_cases", "New"),
    data_table.column("need", "Need"),
    data_table.column(
      "minimum",
      if is_preview { "Standing minimum" } else { "Minimum" },
      numeric: true,
      has_data: false,
    ),
    data_table.column("cut", "Cut to", hidden: not is_preview, numeric: true, has_data: false),
    data_table.column("allotted", "Allotted", sortable: not is_preview),
    data_table.column("unmet", "Unmet", sortable: not is_preview),
    data_table.column("bar", "Need met", cell_class: "bar-cell wide-only", has_data: false),
  ]
  live table = data_table.table(
    @rows,
    row => row.entry.distributor_id,
    @columns,
    @query,
    default_sort: "name",
    on.query: @chosen = value,
  )

  <data_table.Table
    table={@table}
    label="Distributors"
    class="sheet"
    empty="No distributor takes part."
  >
    // The rows are drawn here because `stet build` refuses a table's `cell` that draws a slot.
    view body() {
      for index, shown in @table.page key shown.id {
        <data_table.TableRow table={@table} index={index} row={shown}>
          view cell(row, field) {
            match field {
              "name" => <NameCell row={row} even_share={@even_share}/>
              "minimum" => minimum(row)
              "cut" => cut(row)
              else => <FigureCell row={row} field={field} scale={@scale}/>
            }
          }
        </data_table.TableRow>
      }
    }
  </data_table.Table>
  if split is not none { <div class="wide-only"><BarKey/></div> }
  if @table.page_count > 1 { <data_table.Footer table={@table}/> }
}

view FigureCell(row: Row, field: Str, scale: Int) {
  match field {
    "carried" => "{figure(row.carried)}"
    "new_cases" => "{figure(row.new_cases)}"
    "need" => "{figure(row.need)}"
    "allotted" => <strong>{figure(row.allotted)}</strong>
    "unmet" => "{figure(row.unmet)}"
    else => if row.line is some(line) { <NeedBar line={line} scale={scale}/> }
  }
}

view NameCell(row: Row, even_share: Int?) {
  live given_up = row.entry.carried - row.carried

  <div class="two-lines">
    <span>{row.name}</span>
    if row.entry.request is none { <small class="warning">"No request stated"</small> }
    if @given_up > 0 { <small>"Gave up {locale.number(@given_up)} carried"</small> }
    if row.line?.has_odd_case(even_share) == true { <small>"Includes one odd case"</small> }
  </div>
}

pub view SheetTotals(split: Sheet) {
  <dl class="stats">
    <div><dt>"Supply"</dt><dd>{locale.number(split.supply)}</dd></div>
    <div><dt>"Need"</dt><dd>{locale.number(split.need())}</dd></div>
    <div><dt>"Allotted"</dt><dd>{locale.number(split.allotted())}</dd></div>
    <div><dt>"Left over"</dt><dd>{locale.number(split.left_over)}</dd></div>
    <div><dt>"Unmet, carries over"</dt><dd>{locale.number(split.unmet())}</dd></div>
  </dl>
  <p class="verdict">
    if split.even_share() is some(share) {
      short = split.lines.count(line => line.unmet() > 0)
      <span class="status warning">"{short} of {split.lines.size} rationed"</span>
      <span>
        "The supply covers the minimums, and an even share of up to {cases(share)} each on top."
      </span>
    } else {
      <span class="status success">"Nobody rationed"</span>
      <span>"The supply covers every need in full."</span>
    }
  </p>
}
