// The forms in which a model is described.
import calls
import editing { Draft }
import icons { Icon }
import widgets/dialog
import widgets/menus { Menu, MenuItem }
import widgets/toasts
import ../../share/sizes { Label, Offset }
import ../../src/models { Category, Details, ListedModel }
import ./layout { Field }
import ./wording
import ../../src/requests

// A moderator lists the model, and anyone else asks for it.
pub view NewModelDialog(is_moderator: Bool, on.close) {
  var draft = Draft<Details>.blank()

  <dialog.Dialog aria-label="New model" on.close={on.close()}>
    <h2>
      if is_moderator { "List a model" } else { "Ask for a model" }
    </h2>
    <form
      edits={edit @draft}
      key="new"
      on.submit={
        if is_moderator {
          _ = await Server.models.add(form)
          toasts.show("It's listed, and members can report their size in it.", kind: :success)
        } else {
          await Server.requests.ask(form)
        }
        on.close()
      }
    >
      <ModelFields model={edit @draft}/>
      if is_moderator { <LabelFields label={edit @draft.label}/> }
      <footer>
        <button type="button" on.click={on.close()}>"Cancel"</button>
        <button class="primary">
          if is_moderator { "List it" } else { "Ask the moderators" }
        </button>
      </footer>
    </form>
  </dialog.Dialog>
}

// A moderator's menu for one model.
pub view ModelMenu(model: ListedModel, is_worn: Bool, on.correct) {
  live title = wording.title(model.details)
  live decision = calls.deciding_on(model)

  action remove() {
    skip if running

    if await dialog.confirm("Remove the {@title}?", accept: "Remove", is_destructive: true) {
      await Server.models.remove(@decision.seen)
    }
  }

  <Menu class="ghost icon small" aria-label="Change {@title}">
    view label() { <Icon name={icons.ellipsis}/> }
    <MenuItem on.click={on.correct()}>"Correct it"</MenuItem>
    <MenuItem disabled={is_worn} on.click={remove()}>
      if is_worn { "It has fits, so it can't be removed" } else { "Remove it" }
    </MenuItem>
  </Menu>
}

pub view CorrectionDialog(model: ListedModel, on.close) {
  var draft = Draft.of(model.details)

  <dialog.Dialog aria-label="Correct a model" on.close={on.close()}>
    <h2>"Correct a model"</h2>
    <p class="muted">"Members' fits stay with it, so list a new version as a model of its own."</p>
    <form
      edits={edit @draft}
      key={model.id}
      on.submit={
        await Server.models.correct(model.id, form)
        on.close()
      }
    >
      <ModelFields model={edit @draft}/>
      <LabelFields label={edit @draft.label}/>
      <footer>
        <button type="button" on.click={on.close()}>"Cancel"</button>
        <button class="primary">"Save"</button>
      </footer>
    </form>
  </dialog.Dialog>
}

view ModelFields(edit model: Draft<Details>) {
  <Field label="Brand" value={edit @model.brand} placeholder="Brooks" required autofocus/>
  <Field label="Model and version" value={edit @model.name} placeholder="Ghost 16" required/>
  <label>
    "Made for"
    <select value={edit @model.category}>
      for category in Category.all {
        <option value={category.name}>{wording.category_label(category)}</option>
      }
    </select>
  </label>
}

view LabelFields(edit label: Draft<Label?>) {
  <label><input type="checkbox" checked={edit @label}/>"I know what its size label says"</label>
  if @label.is_on() {
    <OffsetField label="US men's, above UK" offset={edit @label.men}/>
    <OffsetField label="US women's, above UK" offset={edit @label.women}/>
  } else {
    <small class="muted">"Until then it's assumed: {wording.label(none)} above UK."</small>
  }
}

view OffsetField(label: Str, edit offset: Draft<Offset>) {
  <label>
    {label}
    <select value={edit @offset}>
      for halves in 0..=sizes.largest_offset {
        <option value={halves}>{wording.offset(halves)}</option>
      }
    </select>
  </label>
}
