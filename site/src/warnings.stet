// The warnings that go with suggestions, and the icons that stand for them.
import ../../src/network { Network, Reasoning, Shoe, Standing }
import ./chain_steps { runners_behind }
import ./your_size

pub type Warning = club_says_smaller | club_says_bigger | one_runner

pub table Warning.in_full(self) -> Str {
  :club_says_smaller => "The club's other comparisons point to a smaller size"
  :club_says_bigger  => "The club's other comparisons point to a bigger size"
  :one_runner        => "A link here rests on just one runner"
}

pub table Warning.in_brief(self) -> Str {
  :club_says_smaller => "the club points to a smaller size"
  :club_says_bigger  => "the club points to a bigger size"
  :one_runner        => "rests on one runner"
}

// For the panel, which shows a shoe's chain even if it leads to no size.
pub fn about_chain(why: Reasoning, shoe: Shoe, shoes: [Shoe]) -> Warning? {
  start = shoes.first_where(it => it.model.id == why.start.model.id) else return none
  warning_for(why, start.standing, shoe.standing)
}

// For the map and Models, which warn only of sizes that the member is given. They're by model id.
pub fn on_sizes(network: Network) -> Map<Text, Warning> {
  standings = Map.of(network.shoes, shoe => (shoe.model.id, shoe.standing))
  var found = Map<Text, Warning>()
  for shoe in network.shoes {
    :suggested(why) = shoe.advice else continue
    if your_size.given(shoe, network.scale) is none { continue }
    warning = warning_for(why, standings[why.start.model.id], shoe.standing) else continue
    found[shoe.model.id] = warning
  }

  found
}

// The shortest chain can be at odds with where the map puts the shoe, or else just thin.
fn warning_for(why: Reasoning, start: Standing?, end: Standing?) -> Warning? {
  by_map = (try end).lean - (try start).lean
  by_chain = why.steps.sum(step => step.difference)
  if by_map < by_chain { return :club_says_smaller }
  if by_map > by_chain { return :club_says_bigger }
  if why.steps.any(step => runners_behind(step) == 1) { :one_runner } else { none }
}

// A yellow triangle, or a gray disc with a 1 in it, around the origin.
pub view WarningShape(warning: Warning) {
  if warning is :one_runner {
    <g class="warning-shape quiet">
      <circle class="disc" r="7"/>
      <path d="M -2 -2 L 0.5 -3.5 V 3.5" fill="none" stroke-width="1.5"/>
    </g>
  } else {
    <g class="warning-shape">
      <path class="triangle" d="M 0 -9 L 10 8 H -10 Z"/>
      <path d="M 0 -3 V 1.5 M 0 5 V 5.1" stroke-width="2"/>
    </g>
  }
}

// The same shape, to go beside words that explain it.
pub view WarningIcon(warning: Warning) {
  <svg class="warning-icon" viewBox="-11 -10 22 20" width="20" aria-hidden="true">
    <WarningShape warning={warning}/>
  </svg>
}
