// The pairs that a member has owned, each with the size that fits them.
import calls
import icons { Icon }
import locale
import widgets/dialog
import ../../share/sizes
import ../../src/fits { Fit }
import ../../src/models { ListedModel }
import ./fit_forms { ChangeFitDialog, NewFitDialog }
import ./layout { Shell }
import ./model_search { ModelSearch }
import ./scale_choice { FirstScaleForm, ScaleSwitch }
import ./wording

view MyShoesScreen() at "/my-shoes" in Shell {
  live my_fits = await Server.fits.mine()
  live scale = await Server.fits.my_scale()
  live best_fit = await Server.fits.my_best_fit()
  live listed = await Server.models.list()
  live unreported = @listed.filter(model => @my_fits.all(fit => fit.model.id != model.id))
  var adding: ListedModel? = none

  <title>"My shoes"</title>
  <header>
    <hgroup>
      <h1>"My shoes"</h1>
      <p>
        "Old pairs count too. The club sees the differences between your sizes, but not the sizes."
      </p>
      <p>
        "A moderator, or a clubmate who knows your shoes, may be able to tell which differences are yours."
      </p>
    </hgroup>
  </header>
  if @scale is some(scale) {
    <div class="short-form own-scale"><h2>"Your scale"</h2><ScaleSwitch current={scale}/></div>
  } else {
    <div class="short-form card"><FirstScaleForm pairs={@my_fits.size}/></div>
  }
  <div class="short-form adding">
    <h2>"Add a pair"</h2>
    <ModelSearch label="Add a pair" models={@unreported} on.pick={@adding = value}/>
    <small class="muted">
      "Can't find it? Ask for it on the "<a href="/models">"list of models"</a>"."
    </small>
  </div>
  if @my_fits.is_empty() {
    <p class="empty">"Add a pair that fits you, and your suggestions will start from it."</p>
  }
  <ul class="shelf" tabindex="-1">
    for fit in by_title(@my_fits) key fit.model.id {
      <ShoeBox fit={fit} is_best={@best_fit == fit.model.id} pairs={@my_fits.size}/>
    }
  </ul>
  if @best_fit is not none {
    <p class="muted">
      "Your suggestions start from your best fit, unless another pair is fewer comparisons away."
    </p>
  }
  if @my_fits.size == 1 {
    <p class="muted">"Add a second pair, and the club will learn how the two compare."</p>
  }
  if @adding is some(model) {
    <NewFitDialog model={model} scale={@scale} pairs={@my_fits.size} on.close={@adding = none}/>
  }
}

fn by_title(take list: List<Fit>) -> List<Fit> {
  locale.sort_by(edit list, fit => wording.title(fit.model.details))
  list
}

view ShoeBox(fit: Fit, is_best: Bool, pairs: Int) {
  live title = wording.title(fit.model.details)
  live decision = calls.deciding_on(fit)
  var is_changing = false

  <li class="box">
    <div class="size">
      if fit.size.scale is some(scale) { <small>"{scale.title()} "</small> }
      <strong>{sizes.text(fit.size.number)}</strong>
    </div>
    <div class="title">
      <h2>{@title}</h2>
      <small class="muted">{wording.category_label(fit.model.details.category)}</small>
      <BestFitSwitch model={fit.model} is_best={is_best}/>
    </div>
    <button class="ghost icon small" aria-label="Change {@title}" on.click={@is_changing = true}>
      <Icon name={icons.pencil}/>
    </button>
    <button
      class="ghost icon small"
      aria-label="Remove {@title}"
      on.click={
        is_sure = await dialog.confirm(
          "Remove your {@title}?",
          detail: "If it's only worn out, keep it, since its size still helps the club.",
          accept: "Remove",
          is_destructive: true,
        )
        if is_sure { await Server.fits.remove(@decision.seen) }
      }
    >
      <Icon name={icons.trash_2}/>
    </button>
    if @is_changing {
      <ChangeFitDialog fit={fit} pairs={pairs} on.close={@is_changing = false}/>
    }
  </li>
}

// It's the same button either way, so that it keeps the focus.
view BestFitSwitch(model: ListedModel, is_best: Bool) {
  live words = if is_best { "Clear" } else { "Mark as best fit" }

  <div class="marking">
    if is_best { <small class="badge primary">"Best fit"</small> }
    <button
      class="link small"
      aria-label="{@words}: {wording.title(model.details)}"
      on.click={
        if is_best {
          await Server.fits.clear_best_fit(model.id)
        } else {
          await Server.fits.mark_best_fit(model.id)
        }
      }
    >
      {@words}
    </button>
  </div>
}
