// The form in which a buyer says how many cases they need.
import editing { Draft }
import locale
import widgets/toasts
import ../../src/requests { OwnWeek }
import ./layout { Field }
import ./words { cases }

pub view RequestForm(week: OwnWeek) {
  live entry = week.entry
  var draft = Draft.of(week.entry.stated())
  live typed = @draft.value()

  <form
    class="card request"
    edits={edit @draft}
    key="{@entry.distributor_id} {week.number}"
    on.submit={
      await Server.requests.save(@entry.distributor_id, week.number, form)
      toasts.show("Your request is saved.", kind: :success)
    }
  >
    <header class="row">
      <h2>"Your request for week {week.number}"</h2>
      if @typed != @entry.stated() {
        <span class="badge warning end">"Unsaved changes"</span>
      } else if week.receipt is none {
        <span class="badge warning end">"Not stated yet"</span>
      } else {
        <span class="badge success end">"Stated"</span>
      }
    </header>
    <Field label="New cases needed" inputmode="numeric" value={edit @draft.new_cases} required/>
    if @entry.carried > 0 {
      <div>
        <label>
          "Carried cases still needed"
          <input
            inputmode="numeric"
            aria-label="Carried cases still needed"
            aria-describedby="carried"
            value={edit @draft.kept_cases}
            required
          />
          <small id="carried">
            "You carried over {cases(@entry.carried)}. Lower this to give some up."
          </small>
        </label>
      </div>
    }
    <p class="total">
      "Need this week"
      <output>
        if @typed is some(request) { {cases(request.new_cases + request.kept_cases)} } else { "–" }
      </output>
    </p>
    if @entry.minimum < week.standing_minimum {
      <p class="status warning">
        "Your minimum is cut to {cases(@entry.minimum)} for this week. Your standing minimum is {cases(week.standing_minimum)}."
      </p>
    } else if @entry.minimum > 0 {
      <p class="status success">"This week's plan guarantees you up to {cases(@entry.minimum)}."</p>
    }
    <div class="save">
      <button class="primary">"Save request"</button>
      <small class="muted">
        if week.receipt is some(receipt) {
          "Saved by {receipt.name} ({receipt.email}), {locale.date_time(receipt.at)}. "
        }
        "You can change it until the week closes."
      </small>
    </div>
  </form>
}
