// Where a planner adds, renames and retires distributors.
import editing { Draft }
import widgets/dialog
import ../../src/distributors { Listed }
import ./layout { Shell }

view DistributorsScreen() at "/distributors" in Shell {
  live listed = await Server.distributors.list()

  <title>"Distributors"</title>
  <header>
    <hgroup>
      <h1>"Distributors"</h1>
      <p>"Each gets one share of the output, however many people buy for it."</p>
    </hgroup>
  </header>
  <form
    class="row short-form"
    on.submit={
      _ = await Server.distributors.add(form)
      form.reset()
    }
  >
    <div>
      <input name="name" aria-label="New distributor" placeholder="New distributor" required/>
    </div>
    <button class="primary">"Add"</button>
  </form>
  if @listed.is_empty() {
    <p class="empty">"Add the first distributor that the factory supplies."</p>
  }
  <ul class="list">
    for distributor in @listed.sorted_by(it => it.is_retired) {
      <DistributorRow distributor={distributor}/>
    }
  </ul>
}

view DistributorRow(distributor: Listed) {
  live name = distributor.name
  var is_renaming = false

  fn retire() {
    detail = "It loses its minimum, and gets no cases until it's restored. If a week closes meanwhile, it loses its carried need too."
    if await dialog.confirm(
      "Retire {@name}?",
      detail: detail,
      accept: "Retire",
      is_destructive: true,
    ) {
      await Server.distributors.set_retired(distributor.id, true)
    }
  }

  <li tabindex="-1">
    if @is_renaming {
      <RenameForm distributor={distributor} on.close={@is_renaming = false}/>
    } else {
      <div><strong>{@name}</strong></div>
      if distributor.is_retired { <span class="badge">"Retired"</span> }
      <button class="ghost small" aria-label="Rename {@name}" on.click={@is_renaming = true}>
        "Rename"
      </button>
      if distributor.is_retired {
        <button
          class="ghost small"
          aria-label="Restore {@name}"
          on.click={await Server.distributors.set_retired(distributor.id, false)}
        >
          "Restore"
        </button>
      } else {
        <button class="ghost small" aria-label="Retire {@name}" on.click={await retire()}>
          "Retire"
        </button>
      }
    }
  </li>
}

view RenameForm(distributor: Listed, on.close) {
  var draft = Draft.of(distributor.name)

  <form
    class="row"
    edits={edit @draft}
    key={distributor.id}
    on.submit={
      await Server.distributors.rename(distributor.id, form)
      on.close()
    }
  >
    <div><input aria-label="Name" value={edit @draft} required autofocus/></div>
    <button class="primary">"Save"</button>
    <button type="button" on.click={on.close()}>"Cancel"</button>
  </form>
}
