// Where a planner enters the open week's output and minimums, and sees the split as they type.
import editing { Draft }
import widgets/toasts
import ../../share/sheet { Entry, Sheet }
import ../../src/plans { Details, OpenWeek }
import ./close_button { CloseButton }
import ./layout { Field, Shell }
import ./sheet_table { SheetTable, SheetTotals }
import ./words { ClosingDay, cases }

view PlanScreen() at "/plan" in Shell {
  live week = await Server.plans.this_week()

  <title>"Week {@week.number}"</title>
  if @week.entries.is_empty() {
    <h1>"Week {@week.number}"</h1>
    <div class="empty">
      <p>"Add the distributors that the factory supplies, and then invite their buyers."</p>
      <a class="button primary" href="/distributors">"Add distributors"</a>
    </div>
  } else {
    <PlanEditor week={@week} key={@week.number}/>
  }
}

fn name_of(week: OpenWeek, distributor_id: Str) -> Text {
  week.names.get(distributor_id) else panic("a distributor is never removed")
}

view PlanEditor(week: OpenWeek) {
  var draft = Draft.of(week.plan)
  live is_saved = @draft.value() == week.plan

  // A row has no value while it holds text that can't be read, though it has one if it's blank.
  live typed = @draft.minimums.filter_map(row => row.value())
  live faults = @draft.minimums
    .filter(row => row.value() is none)
    .map(row => "The minimum for {name_of(week, row.distributor_id.text())} can't be read.")
  live minimums =
    Map.of(@typed, row => (Text(row.distributor_id), row.cut else row.standing else 0))
  live entries =
    week.entries.map(it => Entry { ..it, minimum: @minimums.get(it.distributor_id) else 0 })
  live guaranteed = @entries.sum(entry => entry.minimum)
  live output = if @faults.is_empty() { @draft.supply.value() } else { none }
  live preview: Sheet? = if @output is some(supply) and @guaranteed <= supply {
    sheet.split(supply, @entries)
  } else {
    none
  }

  <header>
    <hgroup>
      <h1>"Week {week.number}"</h1>
      <p>
        "{week.entries.count(entry => entry.request is not none)} of {week.entries.size} requests stated"
        <ClosingDay day={week.plan.closes_on}/>
      </p>
    </hgroup>
    <CloseButton week={week} is_saved={@is_saved}/>
  </header>
  <form
    class="plan"
    edits={edit @draft}
    key={week.number}
    on.submit={
      await Server.plans.save(week.number, form)
      toasts.show("The plan is saved.", kind: :success)
    }
  >
    <div class="card plan-fields">
      <Field label="Output in cases" inputmode="numeric" value={edit @draft.supply}/>
      <Field label="Closing day" type="date" value={edit @draft.closes_on}/>
      <Field label="Notice to all buyers" placeholder="Optional" value={edit @draft.notice}/>
      <button class.primary={not @is_saved}>"Save plan"</button>
    </div>
    if week.left_last_week > 0 {
      <p class="muted">
        "Last week left {cases(week.left_last_week)} over. Count any that are still in stock in the output."
      </p>
    }
    <h2>"If the week closed now"</h2>
    if @preview is some(split) {
      <SheetTotals split={split}/>
    } else if not @faults.is_empty() {
      <p class="alert danger">{@faults.join(" ")}</p>
    } else if @draft.supply.value() is none {
      <p class="alert">
        "Distributors need {cases(@entries.sum(entry => entry.need()))} so far. Enter the output to see how it would be split."
      </p>
    } else {
      <p class="alert danger">
        "The minimums come to {cases(@guaranteed)}, which the output can't meet."
      </p>
    }
    <SheetTable entries={@entries} split={@preview} names={week.names} is_preview={true}>
      view minimum(row) {
        at = @draft.minimums.find_where(it => it.distributor_id.text() == row.entry.distributor_id)
          else return
        <input
          class="minimum"
          inputmode="numeric"
          placeholder="None"
          aria-label="Minimum for {row.name}"
          value={edit @draft.minimums[at].standing}
        />
      }
    </SheetTable>
  </form>
}
