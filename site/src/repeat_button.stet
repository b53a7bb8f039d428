// The button that repeats last week's outputs, and what came of pressing it.
import icons { Icon }
import locale
import ../../src/overview { Overview }
import ../../src/repeating

pub view RepeatButton(week: Overview) {
  var copied: Int? = none
  live unplanned = week.products.filter(it => it.supply is none)
  live too_low = @unplanned.filter(it => it.last_supply is not none and not it.can_repeat)

  <div class="row repeat">
    if week.products.any(it => it.can_repeat) {
      <button on.click={@copied = await Server.repeating.repeat_outputs(week.number)}>
        <Icon name={icons.repeat}/>"Repeat last week's outputs"
      </button>
    }
    // This isn't a toast, since the planner may have a long list to work through.
    <div role="status">
      if @copied is some(count) {
        <p class="alert">{outcome(count, @unplanned.map(it => it.name))}</p>
      }
    </div>
    if not @too_low.is_empty() {
      <p class="alert warning">
        "Last week's output can't be repeated for {locale.list(@too_low.map(it => it.name))}, since this week's minimums come to more."
      </p>
    }
  </div>
}

fn outcome(copied: Int, unplanned: [Text]) -> Text {
  done = "{copied.with_noun("output was", "outputs were")} copied."
  if unplanned.is_empty() { return done }
  "{done} There's still no output for {locale.list(unplanned)}."
}
