// Where a planner enters a product's output, minimums and cuts, and sees the split as they type.
import editing { Draft }
import icons { Icon }
import notices
import router
import widgets/toasts
import ../../share/cuts
import ../../share/rationing { Cases }
import ../../share/sheet { Entry, Sheet }
import ../../src/plans { Details, Minimum, OpenWeek }
import ./layout { Field, Shell }
import ./sheet_table { SheetTable, SheetTotals }
import ./words { cases, figure }

view PlanScreen(product_id: Text) at "/plan/{product_id}" in Shell {
  live week = await Server.plans.this_week(product_id)

  <title>"{@week.product}, week {@week.number}"</title>
  <PlanEditor product_id={product_id} week={@week} key={@week.number}/>
}

view PlanEditor(product_id: Text, week: OpenWeek) {
  var draft = Draft.of(week.plan)
  live is_saved = @draft.value() == week.plan
  live taking_part = Set.of(week.entries.map(entry => entry.distributor_id))
  live places = Map.of(
    List.filled_by(@draft.minimums.size, at => at),
    at => (Text(@draft.minimums[at].distributor_id.text()), at),
  )
  live faults = @draft.minimums.filter_map(row => fault(row, week))
  live minimums = Map.of(
    @draft.minimums.filter_map(row => row.value()),
    row => (Text(row.distributor_id), row.cut else row.standing else 0),
  )
  live entries =
    week.entries.map(it => Entry { ..it, minimum: @minimums.get(it.distributor_id) else 0 })
  live guaranteed = @entries.sum(entry => entry.minimum)
  live output = if @faults.is_empty() { @draft.supply.value() } else { none }
  live preview: Sheet? = if @output is some(supply) and @guaranteed <= supply {
    sheet.split(supply, @entries)
  } else {
    none
  }

  // The form would keep a row that has been typed in, though its distributor has left. It has no
  // fields then, but would still count.
  task drop_departed_rows {
    restart on @draft.minimums.count(row => not @taking_part.has(row.distributor_id.text()))

    @draft.minimums.retain(row => @taking_part.has(row.distributor_id.text()))
  }

  // An earlier refusal may name a distributor that has since left, or count its minimum.
  task drop_old_refusals {
    restart on @taking_part

    for notice in notices.all.filter(it => it.form == "plan" and it.kind is :invalid) {
      notice.choose(:dismiss)
    }
  }

  // The week is closed from another screen, and only on what has been saved.
  task warn_of_unsaved_plan {
    run while not @is_saved

    await router.ask_before_leaving("Leave without saving the plan?")
  }

  <header>
    <hgroup>
      <h1>{week.product}</h1>
      <p>
        "Week {week.number} · {week.entries.count(entry => entry.request is not none)} of {week.entries.size} requests stated"
      </p>
    </hgroup>
    <a class="button" href="/plan"><Icon name={icons.arrow_left}/>"All products"</a>
  </header>
  <form
    id="plan"
    class="plan"
    edits={edit @draft}
    key={week.number}
    on.submit={
      await Server.plans.save(week.number, product_id, form)
      toasts.show("The plan is saved.", kind: :success)
    }
  >
    <div class="card plan-fields">
      <Field label="Output in cases" inputmode="numeric" value={edit @draft.supply}/>
      <button class.primary={not @is_saved}>"Save plan"</button>
    </div>
    if week.left_last_week > 0 {
      <p class="muted">
        "Last week left {cases(week.left_last_week)} over. Count any that are still in stock in the output."
      </p>
    }
    <CutToFit draft={edit @draft}/>
    <h2>"If the week closed now"</h2>
    if @preview is some(split) {
      <SheetTotals split={split}/>
    } else if not @faults.is_empty() {
      <p class="alert danger">{@faults.join(" ")}</p>
    } else if @draft.supply.value() is none {
      <p class="alert">
        "Distributors need {cases(@entries.sum(entry => entry.need()))} so far. Enter the output to see how it would be split."
      </p>
    } else {
      <p class="alert danger">
        "The minimums come to {cases(@guaranteed)}, which the output can't meet."
      </p>
    }
    <SheetTable entries={@entries} split={@preview} names={week.names} is_preview={true}>
      view minimum(row) {
        at = @places.get(row.entry.distributor_id) else return
        <MinimumField
          placeholder="None"
          aria-label="Standing minimum for {row.name}"
          value={edit @draft.minimums[at].standing}
        />
      }
      view cut(row) {
        at = @places.get(row.entry.distributor_id) else return
        <MinimumField
          placeholder="No cut"
          aria-label="Cut for {row.name}"
          value={edit @draft.minimums[at].cut}
        />
      }
    </SheetTable>
    <p class="muted">
      "A standing minimum stays from week to week. A cut takes its place for this week alone."
    </p>
  </form>
}

// Fills in the cuts, and leaves the planner to adjust and save them.
view CutToFit(edit draft: Draft<Details>) {
  live standing: List<Cases> = @draft.minimums.map(row => row.standing.value() else 0)

  fn fill_in(supply: Cases) {
    for at, cut in cuts.to_fit(supply, @standing) {
      if @standing[at] > 0 { @draft.minimums[at].cut.set(cut) }
    }
  }

  if @draft.minimums.any(row => is_mistyped(row.standing)) { return }
  if @draft.supply.value() is some(supply) and @standing.sum() > supply {
    <div class="row">
      <button type="button" on.click={fill_in(supply)}>"Cut to fit"</button>
      <span class="muted">
        "The standing minimums come to {cases(@standing.sum())}. This cuts them in proportion, for this week alone."
      </span>
    </div>
  }
}

view MinimumField(...input) {<input class="minimum" inputmode="numeric" .../>}

// Why this row can't be saved as it's typed, if it can't.
fn fault(row: Draft<Minimum>, week: OpenWeek) -> Text? {
  name = week.names.get(row.distributor_id.text()) else panic("a distributor is never removed")
  if is_mistyped(row.standing) { return "The standing minimum for {name} can't be read." }
  if is_mistyped(row.cut) { return "The cut for {name} can't be read." }
  standing = row.standing.value() else 0
  if row.cut.value() is some(cut) and cut > standing {
    return "The cut for {name} is above its standing minimum of {figure(standing)}."
  }

  none
}

// A blank field has no value either, but it's off.
fn is_mistyped(field: Draft<Cases?>) -> Bool { field.is_on() and field.value() is none }
