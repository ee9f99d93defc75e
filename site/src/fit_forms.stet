// The dialogs in which a member says which size fits them.
import editing { Draft }
import widgets/dialog
import ../../share/sizes { PrintedSize, Scale, ShoeSize }
import ../../src/fits { Fit }
import ../../src/models { ListedModel }
import ./scale_choice { FirstScaleForm }
import ./size_picker { SizePicker }
import ./wording

// `scale` is the member's, and `pairs` is how many they have. If they have no scale yet, each
// dialog asks for that first.
pub view NewFitDialog(model: ListedModel, scale: Scale?, pairs: Int, on.close) {
  <dialog.Dialog aria-label="Report your size" on.close={on.close()}>
    <h2>{wording.title(model.details)}</h2>
    if scale is some(chosen) {
      <NewFitForm key={model.id} model_id={model.id} scale={chosen} on.close={on.close()}/>
    } else {
      <AskForScale pairs={pairs} on.close={on.close()}/>
    }
  </dialog.Dialog>
}

view NewFitForm(model_id: Text, scale: Scale, on.close) {
  var number: ShoeSize? = none
  var entered_in = scale

  <form
    on.submit={
      chosen = @number else return
      await Server.fits.report(model_id, PrintedSize(chosen, @entered_in))
      await on.close()
    }
  >
    <SizePicker
      number={@number}
      scale={@entered_in}
      on.number={@number = value}
      on.scale={@entered_in = value}
    />
    <footer>
      <button type="button" on.click={on.close()}>"Cancel"</button>
      <button class="primary" disabled={@number is none}>"Add to my shoes"</button>
    </footer>
  </form>
}

pub view ChangeFitDialog(fit: Fit, pairs: Int, on.close) {
  <dialog.Dialog aria-label="Change your size" on.close={on.close()}>
    <h2>{wording.title(fit.model.details)}</h2>
    <p class="muted">"You've reported size {fit.size.in_words()}."</p>
    if fit.size.printed() is some(size) {
      <ChangeFitForm model_id={fit.model.id} size={size} on.close={on.close()}/>
    } else {
      <AskForScale pairs={pairs} on.close={on.close()}/>
    }
  </dialog.Dialog>
}

view ChangeFitForm(model_id: Text, size: PrintedSize, on.close) {
  var draft = Draft.of(size)

  <form
    edits={edit @draft}
    key={model_id}
    on.submit={
      await Server.fits.change(model_id, form)
      await on.close()
    }
  >
    if @draft.value() is some(chosen) {
      <div class="stack" form-part={edit @draft}>
        <SizePicker
          number={chosen.number}
          scale={chosen.scale}
          on.number={@draft.set(PrintedSize(value, chosen.scale))}
          on.scale={@draft.set(PrintedSize(chosen.number, value))}
        />
      </div>
    }
    <footer>
      <button type="button" on.click={on.close()}>"Cancel"</button>
      <button class="primary">"Save"</button>
    </footer>
  </form>
}

view AskForScale(pairs: Int, on.close) {
  <FirstScaleForm pairs={pairs}>
    <button type="button" on.click={on.close()}>"Cancel"</button>
  </FirstScaleForm>
}
