// The first screen, where a member picks a shoe and gets their size in it.
import icons { Icon }
import router
import ../../share/sizes { Scale }
import ../../src/network { Shoe }
import ./advice_panel { AdvicePanel }
import ./layout { Shell }
import ./model_search { ModelSearch }
import ./scale_choice { ScaleReminder }
import ./shoe_map { ShoeMap }
import ./your_size

// `shoe` is the id of the model that's picked, so a link to it can be passed around the club.
view FinderScreen(shoe: Text = "") at "/" in Shell {
  live overview = await Server.network.overview()
  live picked = @overview.shoes.first_where(it => it.model.id == shoe)

  <title>"My Size in That"</title>
  <div class="finder">
    <div id="finder-panel" class="panel stack">
      <h1>"What's my size in…"</h1>
      <ModelSearch
        label="Find a shoe"
        models={@overview.shoes.map(it => it.model)}
        on.pick={pick(value.id)}
      />
      <ScaleReminder network={@overview}/>
      if @picked is some(picked) {
        <AdvicePanel key={picked.model.id} shoe={picked} network={@overview}/>
      } else {
        if not shoe.is_empty() {
          <p class="alert warning">"That model is no longer listed."</p>
        }
        <Introduction shoes={@overview.shoes} scale={@overview.scale}/>
      }
    </div>
    if @overview.shoes.is_empty() {
      <div class="empty blank-map">
        <Icon name={icons.waypoints}/>
        <h2>"The club's map will grow here"</h2>
        <p>"Each time that someone has worn two models, a link shows how their sizes differ."</p>
      </div>
    } else {
      <ShoeMap network={@overview} picked_id={shoe} on.pick={pick(value)}/>
    }
  </div>
}

fn pick(id: Str) {
  router.step("/?shoe={id}")
  Window.scroll("finder-panel", 0, 0)
  Window.scroll_into_view("finder-panel")
}

view Introduction(shoes: List<Shoe>, scale: Scale?) {
  live pairs = shoes.count(shoe => shoe.advice is :owned(_))
  live sized =
    shoes.count(shoe => your_size.given(shoe, scale) is some(given) and not given.is_owned)

  <div class="card stack">
    if shoes.is_empty() {
      <p>
        "The club has no shoe models yet. Once a moderator lists some, report the ones you've worn."
      </p>
      <a class="button primary" href="/models">"Go to the models"</a>
    } else if @pairs == 0 {
      <h2>"Start with a pair that fits"</h2>
      <p>
        "Tell the club your size in one shoe, and its comparisons will lead from there to the others."
      </p>
      <a class="button primary" href="/my-shoes">"Add my first pair"</a>
    } else {
      <p class="reach">
        "From your {@pairs.with_noun("pair", "pairs")}, the club can size you in "
        <strong>{@sized.with_noun("more model", "more models")}</strong>
        "."
      </p>
      <p class="muted">
        "Search for one, or pick it on the map, to see the comparisons that lead there."
      </p>
      <a class="button" href="/my-shoes">"Add another pair"</a>
    }
  </div>
}
