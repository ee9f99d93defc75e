// The warnings that go with suggestions, in the panel and on the map.
import ../../src/network { Reasoning, Shoe, Standing, Step }

// The reason for each suggestion that's doubtful, by its model's id.
pub fn by_model(shoes: [Shoe]) -> Map<Text, Text> {
  standings = Map.of(shoes, shoe => (shoe.model.id, shoe.standing))
  var reasons = Map<Text, Text>()
  for shoe in shoes {
    :suggested(why) = shoe.advice else continue
    reason = doubt(why, standings[why.start.model.id], shoe.standing) else continue
    reasons[shoe.model.id] = reason
  }

  reasons
}

// The shortest chain can be thin, or at odds with where the map puts the shoe.
fn doubt(why: Reasoning, start: Standing?, end: Standing?) -> Text? {
  by_map = (try end).lean - (try start).lean
  by_chain = why.steps.sum(step => step.difference)
  if by_map < by_chain {
    return "The club's other comparisons point to a smaller size"
  }

  if by_map > by_chain { return "The club's other comparisons point to a bigger size" }
  if why.steps.any(step => runners_behind(step) == 1) {
    return "A link here rests on just one runner"
  }

  none
}

pub fn runners_behind(step: Step) -> Int { step.votes.sum(vote => vote.runners) }
