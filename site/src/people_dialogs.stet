// The forms that invite someone, and say which distributor they buy for.
import editing { Draft }
import widgets/dialog
import widgets/toasts
import ../../src/distributors { Listed }
import ../../src/people { Person }
import ../../src/roles { Role }
import ./layout { Field }

pub view InviteDialog(listed: List<Listed>, is_admin: Bool, suggested_id: Str = "", on.close) {
  var role = Role.buyer

  <dialog.Dialog aria-label="Invitation" on.close={on.close()}>
    // allow(unchecked-edit): These values are only suggestions, for someone who is new.
    <form
      on.submit={
        await Server.people.invite(form)
        toasts.show("The invitation is on its way.", kind: :success)
        on.close()
      }
    >
      <h2>"Invitation"</h2>
      <Field label="Their name" name="name" required autocomplete="off"/>
      <Field label="Their email" name="email" type="email" required autocomplete="off"/>
      <label>
        "Their role"
        <select name="role" value={@role} on.change={@role = value}>
          for choice in Role.all.filter(it => is_admin or it is :buyer) key choice {
            <option value={choice}>{choice.name}</option>
          }
        </select>
      </label>
      <label hidden={@role is not :buyer}>
        "Buys for"
        <select name="distributor_id" value={suggested_id} disabled={@role is not :buyer}>
          <DistributorOptions listed={listed}/>
        </select>
      </label>
      if @role is :admin {
        <p class="muted">"An admin can demote or disable any other admin, including you."</p>
      }
      <footer>
        <button type="button" on.click={on.close()}>"Cancel"</button>
        <button class="primary">"Send invitation"</button>
      </footer>
    </form>
  </dialog.Dialog>
}

pub view AssignDialog(person: Person, listed: List<Listed>, on.close) {
  var draft = Draft.of(person.distributor_id)

  <dialog.Dialog aria-label="Choose a distributor" on.close={on.close()}>
    <form
      edits={edit @draft}
      key={person.id}
      on.submit={
        await Server.people.set_distributor(person.id, form)
        on.close()
      }
    >
      <h2>{person.name}</h2>
      <p class="muted">
        "Whoever has {person.email} will see this distributor's figures, and can change its request."
      </p>
      <label>
        "Buys for"
        <select value={edit @draft}><DistributorOptions listed={listed}/></select>
      </label>
      <footer>
        <button type="button" on.click={on.close()}>"Cancel"</button>
        <button class="primary">"Save"</button>
      </footer>
    </form>
  </dialog.Dialog>
}

view DistributorOptions(listed: List<Listed>) {
  <option value="">"No distributor"</option>
  for distributor in listed {
    <option value={distributor.id}>
      {distributor.name}
      if distributor.is_retired { " (retired)" }
    </option>
  }
}
