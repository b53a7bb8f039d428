// Where a planner adds, renames and retires distributors.
import locale
import widgets/dialog
import ../../src/distributors { Listed }
import ../../src/people { Person }
import ./layout { Shell }
import ./people_dialogs { InviteDialog }
import ./rename_form { RenameForm }

view DistributorsScreen() at "/distributors" in Shell {
  live listed = await Server.distributors.list()
  live everyone = await Server.people.list()
  var inviting_for: Text? = none

  <title>"Distributors"</title>
  <header>
    <hgroup>
      <h1>"Distributors"</h1>
      <p>"Each gets one share of the output, however many people buy for it."</p>
    </hgroup>
  </header>
  <form
    class="row short-form"
    on.submit={
      _ = await Server.distributors.add(form)
      form.reset()
    }
  >
    <div>
      <input name="name" aria-label="New distributor" placeholder="New distributor" required/>
    </div>
    <button class="primary">"Add"</button>
  </form>
  if @listed.is_empty() {
    <p class="empty">"Add the first distributor that the factory supplies."</p>
  }
  <ul class="list">
    for distributor in @listed.sorted_by(it => it.is_retired) {
      <DistributorRow
        distributor={distributor}
        buyers={@everyone.filter(it => it.distributor_id == distributor.id and not it.is_disabled)}
        on.invite={@inviting_for = distributor.id}
      />
    }
  </ul>
  if @inviting_for is some(id) {
    <InviteDialog
      listed={@listed}
      is_admin={false}
      suggested_id={id}
      on.close={@inviting_for = none}
    />
  }
}

view DistributorRow(distributor: Listed, buyers: List<Person>, on.invite) {
  live name = distributor.name
  var is_renaming = false

  fn retire() {
    detail = "It loses its standing minimums and any cuts, and gets no product until it's restored. If a week closes meanwhile, it loses its carried need too."
    if await dialog.confirm(
      "Retire {@name}?",
      detail: detail,
      accept: "Retire",
      is_destructive: true,
    ) {
      await Server.distributors.set_retired(distributor.id, true)
    }
  }

  <li tabindex="-1">
    if @is_renaming {
      <RenameForm
        id={distributor.id}
        name={@name}
        on.rename={_ = await Server.distributors.rename(distributor.id, value)}
        on.close={@is_renaming = false}
      />
    } else {
      <div class="distributor">
        <strong>{@name}</strong>
        if buyers.is_empty() {
          <small class="warning">"Nobody buys for it yet"</small>
        } else {
          <small>
            {locale.list(buyers.map(it => if it.is_invited {
              "{it.name} (invited)"
            } else {
              it.name
            }))}
          </small>
        }
      </div>
      if distributor.is_retired {
        <span class="badge">"Retired"</span>
      } else {
        <button class="small" aria-label="Invite a buyer for {@name}" on.click={on.invite()}>
          "Invite a buyer"
        </button>
      }
      <button class="ghost small" aria-label="Rename {@name}" on.click={@is_renaming = true}>
        "Rename"
      </button>
      if distributor.is_retired {
        <button
          class="ghost small"
          aria-label="Restore {@name}"
          on.click={await Server.distributors.set_retired(distributor.id, false)}
        >
          "Restore"
        </button>
      } else {
        <button class="ghost small" aria-label="Retire {@name}" on.click={await retire()}>
          "Retire"
        </button>
      }
    }
  </li>
}
