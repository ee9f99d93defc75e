// The dialogs in which a member says which size fits them.
import editing { Draft }
import widgets/dialog
import ../../share/sizes { ShoeSize }
import ../../src/fits { Fit }
import ../../src/models { ListedModel }
import ./size_picker { SizePicker }
import ./wording

pub view NewFitDialog(model: ListedModel, on.close) {
  var draft = Draft<ShoeSize>.blank()

  <dialog.Dialog aria-label="Report your size" on.close={on.close()}>
    <h2>{wording.title(model.details)}</h2>
    <form
      edits={edit @draft}
      key={model.id}
      on.submit={
        await Server.fits.report(model.id, form)
        on.close()
      }
    >
      <SizePicker size={edit @draft}/>
      <footer>
        <button type="button" on.click={on.close()}>"Cancel"</button>
        <button class="primary" disabled={@draft.value() is none}>"Add to my shoes"</button>
      </footer>
    </form>
  </dialog.Dialog>
}

pub view ChangeFitDialog(fit: Fit, on.close) {
  var draft = Draft.of(fit.size)

  <dialog.Dialog aria-label="Change your size" on.close={on.close()}>
    <h2>{wording.title(fit.model.details)}</h2>
    <p class="muted">"You've reported size {wording.size(fit.size)}."</p>
    <form
      edits={edit @draft}
      key={fit.model.id}
      on.submit={
        await Server.fits.change(fit.model.id, form)
        on.close()
      }
    >
      <SizePicker size={edit @draft}/>
      <footer>
        <button type="button" on.click={on.close()}>"Cancel"</button>
        <button class="primary">"Save"</button>
      </footer>
    </form>
  </dialog.Dialog>
}
