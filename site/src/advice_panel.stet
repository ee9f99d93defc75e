// A member's size in the shoe that they've picked, and the chain of comparisons that leads to it.
import icons { Icon }
import ../../share/sizes { InEachScale, Label, Scale, ShoeSize }
import ../../src/fits { Fit }
import ../../src/models { ListedModel }
import ../../src/network { Network, Reasoning, Shoe, Step }
import ./chain_steps { runners_behind }
import ./fit_forms { ChangeFitDialog, NewFitDialog }
import ./label_text { LabelText }
import ./link_list { LinkList }
import ./warnings
import ./wording
import ./your_size

pub view AdvicePanel(shoe: Shoe, network: Network) {
  live pairs = network.shoes.count(it => it.advice is :owned(_))
  var is_reporting = false
  var is_changing = false

  <div class="advice card stack" aria-live="polite">
    <header>
      <div>
        <h2>{wording.title(shoe.model.details)}</h2>
        <small class="facts muted">{facts(shoe)}</small>
      </div>
      <a class="button ghost icon small" href="/" aria-label="Close"><Icon name={icons.x}/></a>
    </header>
    match shoe.advice {
      :owned(reported) => if your_size.of(shoe) is some(size) {
        <Answer size={size} scale={reported.scale} caption="The size that you reported"/>
      }
      :suggested(why) => {
        <Suggestion shoe={shoe} why={why} scale={network.scale} best_fit={network.best_fit}/>
        if warnings.about_chain(why, shoe, network.shoes) is some(warning) {
          <p class="alert warning">"{warning.in_full()}, so try the shoe on if you can."</p>
        }
      }
      :unconnected => {
        <p class="answer"><strong>"?"</strong><span class="caption">"No suggestion yet"</span></p>
        <p class="excuse">
          {why_unconnected(has_pairs: @pairs > 0, is_linked: shoe.standing is not none)}
        </p>
      }
    }
    if shoe.advice is :owned(_) {
      <button on.click={@is_changing = true}>"Change my size"</button>
    } else {
      <button on.click={@is_reporting = true}>"I've worn this one"</button>
    }
    <LinkList model_id={shoe.model.id} network={network}/>
  </div>
  if @is_reporting {
    <NewFitDialog
      model={shoe.model}
      scale={network.scale}
      pairs={@pairs}
      on.close={@is_reporting = false}
    />
  }
  if @is_changing and shoe.advice is :owned(size) {
    <ChangeFitDialog
      fit={Fit { model: shoe.model, size }}
      pairs={@pairs}
      on.close={@is_changing = false}
    />
  }
}

fn facts(shoe: Shoe) -> Text {
  basics = "{wording.category_label(shoe.model.details.category)} · {wording.runners(shoe.runners)}"
  if shoe.standing is some(standing) { "{basics} · {wording.standing(standing)}" } else { basics }
}

table why_unconnected(has_pairs: Bool, is_linked: Bool) -> Str {
  _     | false => "Nobody has reported both this model and another, so there's nothing to compare."
  false | true  => "Add a pair to My shoes, so that there's a size to start from."
  true  | true  => "No chain of comparisons leads here from your pairs. Adding an old pair may make one."
}

view Answer(size: InEachScale, scale: Scale?, caption: Str) {
  <p class="answer">
    if scale is some(known) { <span class="scale">{known.title()}</span> }
    <strong>{wording.size(size.get(scale))}</strong>
    <span class="caption">{caption}</span>
    if scale is not none {
      <span class="beside">{your_size.in_other_scales(size, scale)}</span>
    }
  </p>
}

fn caption_for(shoe: Shoe, scale: Scale?) -> Text {
  given = your_size.given(shoe, scale) else return "This would be outside sizes 1 to 18"
  if given.number is none { "Outside sizes 1 to 18 in your scale" } else { "Your suggested size" }
}

view Suggestion(shoe: Shoe, why: Reasoning, scale: Scale?, best_fit: Text?) {
  live label = shoe.model.details.label
  live is_from_best = best_fit == why.start.model.id
  live start_label = why.start.model.details.label
  live start = ShoeSize.of(why.start.size.in_uk(@start_label))

  <Answer size={why.size} scale={scale} caption={caption_for(shoe, scale)}/>
  <small class="label muted">"Label: "<LabelText label={@label}/></small>
  <ol class="chain" aria-label="Chain of comparisons">
    if why.start.size.scale is some(entered) and entered is not :uk {
      <Conversion
        from="Your {why.start.size.in_words()}"
        to={on_chain(@start, scale)}
        label={@start_label}
      />
    }
    <li>
      <Stop
        model={why.start.model}
        size={on_chain(@start, scale)}
        is_owned={true}
        is_best={@is_from_best}
      />
    </li>
    for step in why.steps key step.model.id {
      <li>
        <Comparison step={step}/>
        <Stop model={step.model} size={on_chain(step.uk_size, scale)} is_owned={false}/>
      </li>
    }
    if scale is some(own) and own is not :uk {
      <Conversion
        from={on_chain(why.size.uk, scale)}
        to={wording.named_size(why.size.get(own), own)}
        label={@label}
      />
    }
  </ol>
  if best_fit is not none and not @is_from_best {
    <small class="other-start muted">"No chain this short leads here from your best fit."</small>
  }
}

// A chain is in UK, so that it adds up. Someone who has no scale sees bare numbers there too.
fn on_chain(uk_size: ShoeSize?, own_scale: Scale?) -> Text {
  wording.named_size(uk_size, own_scale.map(_ => Scale.uk))
}

view Conversion(from: Str, to: Str, label: Label?) {
  <li class="conversion muted">
    "{from} is {to}"
    if label is none { ", by an assumed label" }
  </li>
}

view Stop(model: ListedModel, size: Str, is_owned: Bool, is_best: Bool = false) {
  <div class="stop" class.owned={is_owned}>
    <b>{size}</b>
    <span>{wording.title(model.details)}</span>
    if is_best {
      <small class="badge primary">"Best fit"</small>
    } else if is_owned {
      <small class="badge">"Yours"</small>
    }
  </div>
}

view Comparison(step: Step) {
  <div class="comparison">
    <p>
      <strong>{wording.instruction(step.difference)}</strong>
      ", from {wording.runners(runners_behind(step))}"
    </p>
    if step.votes.size > 1 {
      spread = step.votes.map(
        vote => "{wording.signed(vote.difference)} ({wording.runners(vote.runners)})"
      )
      <small class="muted">"The median of {spread.join(", ")}"</small>
    }
  </div>
}
