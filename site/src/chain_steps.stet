// The steps of a suggestion's chain, read as links.
import ../../src/network { Comparison, Reasoning, Step }

pub fn runners_behind(step: Step) -> Int { step.votes.sum(vote => vote.runners) }

pub fn links_along(why: Reasoning) -> List<Comparison> {
  List.filled_by(why.steps.size, i => Comparison {
    from: if i == 0 { why.start.model.id } else { why.steps[i - 1].model.id },
    to: why.steps[i].model.id,
    difference: why.steps[i].difference,
    runners: runners_behind(why.steps[i]),
  })
}
