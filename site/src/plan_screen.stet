// Where a planner enters a product's output, minimums and cuts, and sees the split as they type.
import editing { Draft }
import icons { Icon }
import notices
import router
import widgets/toasts
import ../../share/cuts
import ../../share/rationing { Cases }
import ../../src/plans { Details, OpenWeek }
import ./layout { Field, Shell }
import ./plan_preview { PlanPreview, is_mistyped }
import ./words { cases }

const form_id = "plan"

view PlanScreen(product_id: Text) at "/plan/{product_id}" in Shell {
  live week = await Server.plans.this_week(product_id)

  <title>"{@week.product}, week {@week.number}"</title>
  <header>
    <hgroup>
      <h1>{@week.product}</h1>
      <p>
        "Week {@week.number} · {@week.entries.count(entry => entry.request is not none)} of {@week.entries.size} requests stated"
      </p>
    </hgroup>
    <a class="button" href="/plan"><Icon name={icons.arrow_left}/>"All products"</a>
  </header>
  <PlanEditor product_id={product_id} week={@week} key={@week.number}/>
}

view PlanEditor(product_id: Text, week: OpenWeek) {
  var draft = Draft.of(week.plan)
  live is_saved = @draft.value() == week.plan

  // The week is closed from another screen, and only on what has been saved.
  task warn_of_unsaved_plan {
    run while not @is_saved

    await router.ask_before_leaving("Leave without saving the plan?")
  }

  <ForgetDeparted draft={edit @draft} week={week}/>
  <form
    id={form_id}
    class="plan"
    edits={edit @draft}
    key={week.number}
    on.submit={
      await Server.plans.save(week.number, product_id, form)
      toasts.show("The plan is saved.", kind: :success)
    }
  >
    <div class="card field-row">
      <Field label="Output in cases" inputmode="numeric" value={edit @draft.supply}/>
      <button class.primary={not @is_saved}>"Save plan"</button>
    </div>
    if week.left_last_week > 0 {
      <p class="muted">
        "Last week left {cases(week.left_last_week)} over. Count any that are still in stock in the output."
      </p>
    }
    <CutToFit draft={edit @draft}/>
    <h2>"If the week closed now"</h2>
    <PlanPreview draft={edit @draft} week={week}/>
    <p class="muted">
      "A standing minimum stays from week to week. A cut takes its place for this week alone."
    </p>
  </form>
}

// Draws nothing. It clears what the form still has of a distributor that has stopped taking part.
view ForgetDeparted(edit draft: Draft<Details>, week: OpenWeek) {
  live taking_part = Set.of(week.entries.map(entry => entry.distributor_id))

  // The form would keep a row that has been typed in. It has no fields then, but would still count.
  task drop_departed_rows {
    restart on @draft.minimums.count(row => not @taking_part.has(row.distributor_id.text()))

    @draft.minimums.retain(row => @taking_part.has(row.distributor_id.text()))
  }

  // An earlier refusal may name the distributor, or count its minimum.
  task drop_old_refusals {
    restart on @taking_part

    for notice in notices.all.filter(it => it.form == form_id and it.kind is :invalid) {
      notice.choose(:dismiss)
    }
  }
}

// Fills in the cuts, and leaves the planner to adjust and save them.
view CutToFit(edit draft: Draft<Details>) {
  live standing: List<Cases> = @draft.minimums.map(row => row.standing.value() else 0)

  fn fill_in(supply: Cases) {
    for at, cut in cuts.to_fit(supply, @standing) {
      if @standing[at] > 0 { @draft.minimums[at].cut.set(cut) }
    }
  }

  if @draft.minimums.any(row => is_mistyped(row.standing)) { return }
  if @draft.supply.value() is some(supply) and @standing.sum() > supply {
    <div class="row">
      <button type="button" on.click={fill_in(supply)}>"Cut to fit"</button>
      <span class="muted">
        "The standing minimums come to {cases(@standing.sum())}. This cuts them in proportion, for this week alone."
      </span>
    </div>
  }
}
