// The warnings that go with suggestions, and the marks that stand for them.
import ../../src/network { Network, Reasoning, Shoe, Standing }
import ./chain_steps { runners_behind }
import ./your_size

pub type Doubt = club_says_smaller | club_says_bigger | one_runner

pub table Doubt.in_full(self) -> Str {
  :club_says_smaller => "The club's other comparisons point to a smaller size"
  :club_says_bigger  => "The club's other comparisons point to a bigger size"
  :one_runner        => "A link here rests on just one runner"
}

pub table Doubt.in_brief(self) -> Str {
  :club_says_smaller => "the club points to a smaller size"
  :club_says_bigger  => "the club points to a bigger size"
  :one_runner        => "rests on one runner"
}

// For the panel, which shows a shoe's chain even if it leads to no size.
pub fn about_chain(why: Reasoning, shoe: Shoe, shoes: [Shoe]) -> Doubt? {
  start = shoes.first_where(it => it.model.id == why.start.model.id)
  doubt_about(why, start?.standing, shoe.standing)
}

// For the map and Models, where a doubt goes on a size that the member is given. By the model's id.
pub fn on_sizes(network: Network) -> Map<Text, Doubt> {
  standings = Map.of(network.shoes, shoe => (shoe.model.id, shoe.standing))
  var found = Map<Text, Doubt>()
  for shoe in network.shoes {
    :suggested(why) = shoe.advice else continue
    if your_size.given(shoe, network.scale) is none { continue }
    doubt = doubt_about(why, standings[why.start.model.id], shoe.standing) else continue
    found[shoe.model.id] = doubt
  }

  found
}

// The shortest chain can be at odds with where the map puts the shoe, or else just thin.
fn doubt_about(why: Reasoning, start: Standing?, end: Standing?) -> Doubt? {
  by_map = (try end).lean - (try start).lean
  by_chain = why.steps.sum(step => step.difference)
  if by_map < by_chain { return :club_says_smaller }
  if by_map > by_chain { return :club_says_bigger }
  if why.steps.any(step => runners_behind(step) == 1) { :one_runner } else { none }
}

// A warning triangle, or a gray disc with a 1 in it, around the origin.
pub view DoubtMark(doubt: Doubt) {
  if doubt is :one_runner {
    <g class="doubt quiet">
      <circle class="disc" r="7"/>
      <path d="M -2 -2 L 0.5 -3.5 V 3.5" fill="none" stroke-width="1.5"/>
    </g>
  } else {
    <g class="doubt">
      <path class="triangle" d="M 0 -9 L 10 8 H -10 Z"/>
      <path d="M 0 -3 V 1.5 M 0 5 V 5.1" stroke-width="2"/>
    </g>
  }
}

// The same mark, to go beside words that explain it.
pub view DoubtIcon(doubt: Doubt) {
  <svg class="doubt-icon" viewBox="-11 -10 22 20" width="20" aria-hidden="true">
    <DoubtMark doubt={doubt}/>
  </svg>
}
