// The warnings that go with suggestions, and the marks that stand for them.
import ../../src/network { Network, Reasoning, Shoe, Standing, Step }
import ./your_size

pub type Doubt = club_says_smaller | club_says_bigger | one_runner

pub table Doubt.in_full(self) -> Str {
  :club_says_smaller => "The club's other comparisons point to a smaller size"
  :club_says_bigger  => "The club's other comparisons point to a bigger size"
  :one_runner        => "A link here rests on just one runner"
}

pub table Doubt.in_brief(self) -> Str {
  :club_says_smaller => "the club points to a smaller size"
  :club_says_bigger  => "the club points to a bigger size"
  :one_runner        => "rests on one runner"
}

// The doubt about each suggestion that has one, by its model's id.
pub fn by_model(shoes: [Shoe]) -> Map<Text, Doubt> {
  standings = Map.of(shoes, shoe => (shoe.model.id, shoe.standing))
  var found = Map<Text, Doubt>()
  for shoe in shoes {
    :suggested(why) = shoe.advice else continue
    doubt = doubt_about(why, standings[why.start.model.id], shoe.standing) else continue
    found[shoe.model.id] = doubt
  }

  found
}

// The same, but only where the member is given a size to put a mark on.
pub fn to_mark(network: Network) -> Map<Text, Doubt> {
  var found = by_model(network.shoes)
  for shoe in network.shoes {
    if shoe.advice is :suggested(why) and not your_size.is_given(why.size, network.scale) {
      _ = found.swap_remove(shoe.model.id)
    }
  }

  found
}

// The shortest chain can be at odds with where the map puts the shoe, or else just thin.
fn doubt_about(why: Reasoning, start: Standing?, end: Standing?) -> Doubt? {
  by_map = (try end).lean - (try start).lean
  by_chain = why.steps.sum(step => step.difference)
  if by_map < by_chain { return :club_says_smaller }
  if by_map > by_chain { return :club_says_bigger }
  if why.steps.any(step => runners_behind(step) == 1) { :one_runner } else { none }
}

pub fn runners_behind(step: Step) -> Int { step.votes.sum(vote => vote.runners) }
