// All that the club has learned about its models, and what that means for one member.
import server/backend { User }
import ../share/sizes { ShoeSize }
import ./access
import ./fits { Fit }
import ./leans
import ./links { Link, Shelf }
import ./models { ListedModel }
import ./state { State }
import ./suggestions { Suggestion }

pub data Network { shoes: List<Shoe>, comparisons: List<Comparison> }

// `standing` is none for a model that has no link.
pub data Shoe { model: ListedModel, runners: Int, standing: Standing?, advice: Advice }

// Leans can only be compared within a group. Group 0 is the largest.
pub data Standing { group: Int, lean: Int }

pub type Advice = owned(ShoeSize) | suggested(Reasoning) | unconnected

// The way from a pair that the member owns to a suggested size. Here and in a Step, a size is none
// if it would be off the scale.
pub data Reasoning { start: Fit, steps: List<Step>, size: ShoeSize? }

pub data Step { model: ListedModel, difference: Int, votes: List<Vote>, size: ShoeSize? }

// How many runners reported one difference.
pub data Vote { key difference: Int, runners: Int }

// A link, which is given in just one of its directions.
pub data Comparison { from: Text, to: Text, difference: Int, runners: Int }

export query overview(user: User, db: State) -> Network {
  (club, own) = (access.club_fits(db), access.own_sizes(db, user))
  (groups, suggested) = (leans.groups(club.links), suggestions.for_shelf(own, club.links))
  shoes = access.models(db).map((id, model) => Shoe {
    model: models.listed(id, model),
    runners: club.wearer_counts.get(id) else 0,
    standing: standing_of(id, groups),
    advice: advice_on(db, id, own, suggested),
  })

  Network { shoes, comparisons: club.links.filter_map(comparison_for) }
}

fn standing_of(id: Str, groups: [leans.Group]) -> Standing? {
  group = try groups.find_where(it => it.has(id))
  Standing { group, lean: groups[group][id] }
}

fn comparison_for(link: Link) -> Comparison? {
  if link.from > link.to { return none }
  Comparison {
    from: link.from,
    to: link.to,
    difference: link.difference,
    runners: link.reports.size,
  }
}

fn advice_on(db: State, id: Str, own: Shelf, suggested: Map<Text, Suggestion>) -> Advice {
  if own.get(id) is some(size) { return :owned(size) }
  suggestion = suggested.get(id) else return :unconnected
  :suggested(explain(db, suggestion, own))
}

fn explain(db: State, suggestion: Suggestion, own: Shelf) -> Reasoning {
  start = fits.shown(db, suggestion.chain.start, own[suggestion.chain.start])
  var steps = List<Step>(), size_so_far = Int(start.size)
  for link in suggestion.chain.links {
    size_so_far += link.difference
    steps.push(Step {
      model: models.listed(link.to, access.model(db, link.to)),
      difference: link.difference,
      votes: tally(link.reports),
      size: ShoeSize.of(size_so_far),
    })
  }

  Reasoning { start, steps, size: suggestion.size }
}

// Sorting also hides the members' order, which could tell whose report is whose.
fn tally(reports: [Int]) -> List<Vote> {
  reports.sorted()
    .group_by(it => it)
    .map((difference, same) => Vote { difference, runners: same.size })
}
