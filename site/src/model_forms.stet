// The forms in which a model is described.
import editing { Draft }
import widgets/dialog
import widgets/toasts
import ../../src/models { Category, Details }
import ./layout { Field }
import ./wording

pub view NewModelDialog(on.close) {
  var draft = Draft<Details>.blank()

  <dialog.Dialog aria-label="New model" on.close={on.close()}>
    <h2>"List a model"</h2>
    <form
      edits={edit @draft}
      key="new"
      on.submit={
        _ = await Server.models.add(form)
        toasts.show("It's listed, and members can report their size in it.", kind: :success)
        on.close()
      }
    >
      <ModelFields model={edit @draft}/>
      <footer>
        <button type="button" on.click={on.close()}>"Cancel"</button>
        <button class="primary">"List it"</button>
      </footer>
    </form>
  </dialog.Dialog>
}

view ModelFields(edit model: Draft<Details>) {
  <Field label="Brand" value={edit @model.brand} placeholder="Brooks" required autofocus/>
  <Field label="Model and version" value={edit @model.name} placeholder="Ghost 16" required/>
  <label>
    "Made for"
    <select value={edit @model.category}>
      for category in Category.all {
        <option value={category.name}>{wording.category_label(category)}</option>
      }
    </select>
  </label>
}
