// Where a member chooses the scale in which they see their sizes.
import ../../share/sizes { Scale }
import ../../src/fits
import ../../src/network { Network }

// The first choice can't be taken back from their old fits, so nothing is chosen for them.
// `children` are any other buttons.
pub view FirstScaleForm(pairs: Int, children: view() = view() {}) {
  var chosen: Scale? = none

  <form
    class="first-scale"
    on.submit={if @chosen is some(scale) { await Server.fits.choose_scale(scale) }}
  >
    <label>
      "Choose your scale"
      <select value={edit @chosen}>
        <option value="">"Not chosen yet"</option>
        for scale in Scale.all { <option value={scale.name}>{scale.title()}</option> }
      </select>
    </label>
    <small class="muted">
      "You need one to add or change a pair, and your sizes will be shown in it."
    </small>
    if pairs > 0 {
      <p class="alert warning">
        "You have {pairs.with_noun("pair", "pairs")} with no scale. This first choice gives its scale to all of your pairs at once, keeping their numbers. Later choices change only what you see."
      </p>
    }
    <footer>
      children()
      <button class="primary" disabled={@chosen is none}>"Use this scale"</button>
    </footer>
  </form>
}

pub view ScaleSwitch(current: Scale) {
  <div class="segmented" role="group" aria-label="Your scale">
    for scale in Scale.all {
      <button aria-pressed={scale == current} on.click={await Server.fits.choose_scale(scale)}>
        {scale.title()}
      </button>
    }
  </div>
  <small class="muted">"This changes only what you see. Each pair stays as you entered it."</small>
}

// Goes wherever a member may be shown bare numbers.
pub view ScaleReminder(network: Network) {
  if network.scale is none and network.shoes.any(it => it.advice is :owned(_)) {
    <p class="alert reminder">
      <span>
        "Your sizes have no scale yet. "<a href="/my-shoes">"Choose yours on My shoes"</a>"."
      </span>
    </p>
  }
}
