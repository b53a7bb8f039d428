// The button that closes the open week.
import calls
import icons { Icon }
import router
import widgets/dialog
import ../../src/overview { Overview }
import ../../src/weeks
import ./words { cases, first_few }

// `is_saved` is false while the form shows a closing day or a notice that hasn't been saved.
pub view CloseButton(week: Overview, is_saved: Bool) {
  live decision = calls.deciding_on(week.decision)
  live unplanned = week.products.filter(it => it.supply is none).map(it => it.name)
  live is_ready = is_saved and @unplanned.is_empty()

  fn close() {
    number = week.number
    if await dialog.confirm(
      "Close week {number}?",
      detail: consequences(week),
      accept: "Close and allot",
    ) {
      await Server.weeks.close(@decision.seen)
      router.push("/weeks/{number}")
    }
  }

  <div class="row">
    if not @is_ready {
      <small class="muted">
        if is_saved {
          "Enter the output for {first_few(@unplanned, "products")} first"
        } else {
          "Save the announcement first"
        }
      </small>
    }
    <button class.primary={@is_ready} disabled={not @is_ready} on.click={await close()}>
      <Icon name={icons.lock}/>"Close the week"
    </button>
  </div>
}

fn consequences(week: Overview) -> Text {
  outputs = week.products.map(it => "{cases(it.supply else 0)} of {it.name}")
  var text: Text =
    "This locks the requests and shares out {first_few(outputs, "products")}. It can't be undone."
  silent = week.products.sum(it => it.taking_part - it.requests_stated)
  if silent > 0 {
    text.add(
      " {silent.with_noun("request hasn't", "requests haven't")} been stated, and will be for carried cases only."
    )
  }

  text
}
