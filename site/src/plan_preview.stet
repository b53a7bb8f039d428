// The split that a plan would give as it's typed, in a table that has its minimums' fields.
import editing { Draft }
import ../../share/rationing { Cases }
import ../../share/sheet { Entry, Sheet }
import ../../src/plans { Details, Minimum, OpenWeek }
import ./sheet_table { SheetTable, SheetTotals }
import ./words { cases, figure }

// A split, or else the first reason why there can't be one.
type Preview =
  | split(Sheet)
  | faulty_rows(List<Text>)
  | no_output(need: Int)
  | too_little_output(minimums: Int)

pub view PlanPreview(edit draft: Draft<Details>, week: OpenWeek) {
  live entries = with_typed_minimums(week.entries, @draft.minimums.filter_map(row => row.value()))
  live faults = @draft.minimums.filter_map(row => fault(row, week))
  live preview = preview_of(@entries, @faults, @draft.supply.value())

  match @preview {
    :split(split) => <SheetTotals split={split}/>
    :faulty_rows(reasons) => <p class="alert danger">{reasons.join(" ")}</p>
    :no_output(need) => <p class="alert">
      "Distributors need {cases(need)} so far. Enter the output to see how it would be split."
    </p>
    :too_little_output(minimums) => <p class="alert danger">
      "The minimums come to {cases(minimums)}, which the output can't meet."
    </p>
  }
  <MinimumsTable
    draft={edit @draft}
    entries={@entries}
    split={if @preview is :split(split) { split } else { none }}
    names={week.names}
  />
}

view MinimumsTable(
  edit draft: Draft<Details>,
  entries: List<Entry>,
  split: Sheet?,
  names: Map<Text, Text>,
) {
  // The table isn't in the draft's order, and a search for each field would be slow in a long plan.
  live draft_row_of = Map.of(
    List.filled_by(@draft.minimums.size, at => at),
    at => (Text(@draft.minimums[at].distributor_id.text()), at),
  )

  <SheetTable entries={entries} split={split} names={names} is_preview={true}>
    view minimum(row) {
      at = @draft_row_of.get(row.entry.distributor_id) else return
      <MinimumField
        placeholder="None"
        aria-label="Standing minimum for {row.name}"
        value={edit @draft.minimums[at].standing}
      />
    }
    view cut(row) {
      at = @draft_row_of.get(row.entry.distributor_id) else return
      <MinimumField
        placeholder="No cut"
        aria-label="Cut for {row.name}"
        value={edit @draft.minimums[at].cut}
      />
    }
  </SheetTable>
}

view MinimumField(...input) {<input class="minimum" inputmode="numeric" .../>}

// Gives each entry its minimum for this week, as that's typed and not as it's saved.
fn with_typed_minimums(entries: [Entry], typed: [Minimum]) -> List<Entry> {
  this_weeks = Map.of(typed, row => (Text(row.distributor_id), row.cut else row.standing else 0))
  entries.map(it => Entry { ..it, minimum: this_weeks.get(it.distributor_id) else 0 })
}

fn preview_of(entries: [Entry], faults: [Text], typed_supply: Cases?) -> Preview {
  if not faults.is_empty() { return :faulty_rows(faults) }
  supply = typed_supply else return :no_output(entries.sum(entry => entry.need()))
  guaranteed = entries.sum(entry => entry.minimum)
  if guaranteed > supply { return :too_little_output(guaranteed) }
  :split(sheet.split(supply, entries))
}

// Why this row can't be saved as it's typed, if it can't.
fn fault(row: Draft<Minimum>, week: OpenWeek) -> Text? {
  name = week.names.get(row.distributor_id.text()) else panic("a distributor is never removed")
  if is_mistyped(row.standing) { return "The standing minimum for {name} can't be read." }
  if is_mistyped(row.cut) { return "The cut for {name} can't be read." }
  standing = row.standing.value() else 0
  if row.cut.value() is some(cut) and cut > standing {
    return "The cut for {name} is above its standing minimum of {figure(standing)}."
  }

  none
}

// A blank field has no value either, but it's off.
pub fn is_mistyped(field: Draft<Cases?>) -> Bool { field.is_on() and field.value() is none }
