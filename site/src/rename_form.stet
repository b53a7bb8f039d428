// The form that takes a row's place while its distributor or product is being renamed.
import calls { Edit }
import editing { Draft }
import ../../src/state { Name }

pub view RenameForm(id: Text, name: Name, on.rename: Edit<Name>, on.close) {
  var draft = Draft.of(name)

  <form
    class="row"
    edits={edit @draft}
    key={id}
    on.submit={
      await on.rename(form)
      on.close()
    }
  >
    <div><input aria-label="Name" value={edit @draft} required autofocus/></div>
    <button class="primary">"Save"</button>
    <button type="button" on.click={on.close()}>"Cancel"</button>
  </form>
}
