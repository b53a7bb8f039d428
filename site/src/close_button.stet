// The button that closes the open week.
import calls
import icons { Icon }
import router
import widgets/dialog
import ../../src/plans { OpenWeek }
import ../../src/weeks { Decision }
import ./words { cases }

// `is_saved` is false while the form shows a plan that the closing wouldn't use.
pub view CloseButton(week: OpenWeek, is_saved: Bool) {
  live decision = calls.deciding_on(Decision {
    week: week.number,
    supply: week.plan.supply,
    minimums: week.plan.minimums,
  })

  live is_ready = is_saved and week.plan.supply is not none

  fn close() {
    number = week.number
    if await dialog.confirm(
      "Close week {number}?",
      detail: consequences(week),
      accept: "Close and allot",
    ) {
      await Server.weeks.close(@decision.seen)
      router.push("/weeks/{number}")
    }
  }

  <div class="row">
    if not @is_ready {
      <small class="muted">
        if is_saved { "Enter the output first" } else { "Save the plan first" }
      </small>
    }
    <button class.primary={@is_ready} disabled={not @is_ready} on.click={await close()}>
      <Icon name={icons.lock}/>"Close the week"
    </button>
  </div>
}

fn consequences(week: OpenWeek) -> Text {
  var text: Text =
    "This locks the requests and shares out {cases(week.plan.supply else 0)}. It can't be undone."
  silent = week.entries.count(entry => entry.request is none)
  if silent > 0 {
    text.add(
      " {silent.with_noun("distributor has", "distributors have")} stated no request, and will get only carried cases."
    )
  }

  text
}
