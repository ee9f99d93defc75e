// All that the club has learned about its models, and what that means for one member.
import server/backend { User }
import ../share/sizes { FitSize, InEachScale, Scale, ShoeSize, converts, is_size_for }
import ./access { OwnSizes }
import ./chains { Chain }
import ./fits { Fit }
import ./leans
import ./links { Link, Shelf }
import ./models { ListedModel }
import ./state { Model, State }
import ./suggestions { is_best, is_unconnected, Suggestion }

// `scale` and `best_fit`, which is a model's id, are the member's own, if they've chosen them.
pub data Network {
  scale: Scale?,
  best_fit: Text?,
  shoes: List<Shoe>,
  comparisons: List<Comparison>,
}

// `standing` is none for a model that has no link.
pub data Shoe { model: ListedModel, runners: Int, standing: Standing?, advice: Advice }

// Leans can only be compared within a group. Group 0 is the largest.
pub data Standing { group: Int, lean: Int }

pub type Advice = owned(FitSize) | suggested(Reasoning) | unconnected

// The way from a pair that the member owns to a suggested size.
pub data Reasoning { start: Fit, steps: List<Step>, size: InEachScale }

// `uk_size` is none if it would be outside 1 to 18.
pub data Step { model: ListedModel, difference: Int, votes: List<Vote>, uk_size: ShoeSize? }

// How many runners reported one difference.
pub data Vote { key difference: Int, runners: Int }

// A link, which is given in just one of its directions.
pub data Comparison { from: Text, to: Text, difference: Int, runners: Int }

export query overview(user: User, db: State) -> Network {
  spec counted = access.club_fits(db)
  spec own_fits = access.own_sizes(db, user)
  spec shelf = shelf_of(own_fits, access.models(db))
  spec marked = access.saved_best_fit(db, user.id)

  // Each listed model is sent once, with its number of runners and the right advice.
  claim succeeds
    and result.shoes.map(shoe => shoe.model)
      == access.models(db).map((id, model) => models.listed(id, model))
  claim succeeds and every shoe in result.shoes {
    shoe.runners == counted.shelves.values().count(it => it.has(shoe.model.id))
  }

  claim succeeds and every shoe in result.shoes {
    is_right(shoe.advice, shoe.model.id, own_fits, shelf, marked, counted.links, access.models(db))
  }

  // Each link is sent, in one direction, and nothing else is.
  claim succeeds and are_comparisons_of(result.comparisons, counted.links)
  claim succeeds and result.scale == access.saved_scale(db, user.id) and result.best_fit == marked

  (listed, club, own) = (access.models(db), access.club_fits(db), access.own_sizes(db, user))
  (own_shelf, best_fit) = (shelf_of(own, listed), access.own_best_fit(db, user))
  (groups, suggested) =
    (leans.groups(club.links), suggestions.for_shelf(own_shelf, best_fit, club.links))
  shoes = listed.map((id, model) => Shoe {
    model: models.listed(id, model),
    runners: club.wearer_counts.get(id) else 0,
    standing: standing_of(id, groups),
    advice: advice_on(listed, id, own, suggested),
  })

  // This saves the prover a long search.
  prove every shoe in shoes {
    is_right(shoe.advice, shoe.model.id, own, own_shelf, best_fit, club.links, listed)
  }

  Network {
    scale: access.own_scale(db, user),
    best_fit,
    shoes,
    comparisons: comparisons_for(club.links),
  }
}

fn shelf_of(own: OwnSizes, listed: Map<Text, Model>) -> Shelf {
  claim is_in_uk(result, own, listed)

  var shelf = Shelf()
  for id, size in own { shelf[id] = size.in_uk(listed[id].label) }
  shelf
}

fn standing_of(id: Str, groups: [leans.Group]) -> Standing? {
  group = try groups.find_where(it => it.has(id))
  Standing { group, lean: groups[group][id] }
}

fn comparisons_for(links: [Link]) -> List<Comparison> {
  claim are_comparisons_of(result, links)

  links.filter_map(comparison_for)
}

fn comparison_for(link: Link) -> Comparison? {
  if link.from >= link.to { return none }
  Comparison {
    from: link.from,
    to: link.to,
    difference: link.difference,
    runners: link.reports.size,
  }
}

fn advice_on(
  listed: Map<Text, Model>,
  id: Str,
  own: OwnSizes,
  suggested: Map<Text, Suggestion>,
) -> Advice {
  claim every links: List<Link> {
    every shelf: Shelf {
      every best_fit: Text? {
        if is_in_uk(shelf, own, listed)
            and suggestions.are_right(suggested, shelf, best_fit, links) {
          is_right(result, id, own, shelf, best_fit, links, listed)
        }
      }
    }
  }

  if own.get(id) is some(size) { return :owned(size) }
  suggestion = suggested.get(id) else return :unconnected
  :suggested(explain(listed, id, suggestion, own))
}

fn explain(listed: Map<Text, Model>, id: Str, suggestion: Suggestion, own: OwnSizes) -> Reasoning {
  claim shows(result, suggestion.chain, own, listed)
  claim listed.has(id) and converts(result.size, suggestion.uk_size, listed[id].label)

  chain = suggestion.chain
  start = Fit { model: models.listed(chain.start, listed[chain.start]), size: own[chain.start] }
  var steps = List<Step>()
  for done, link in chain.links {
    steps.push(Step {
      model: models.listed(link.to, listed[link.to]),
      difference: link.difference,
      votes: tally(link.reports),
      uk_size: ShoeSize.of(suggestions.size_along(start.in_uk(), chain.links[..done + 1])),
    })
  }

  Reasoning { start, steps, size: sizes.in_each_scale(suggestion.uk_size, listed[id].label) }
}

fn tally(reports: [Int]) -> List<Vote> {
  claim are_votes_of(result, reports)

  reports.group_by(it => it).map((difference, same) => Vote { difference, runners: same.size })
}

// ## What the claims mean

// The shelf has each of these fits, converted by its own model's label, and nothing else.
spec fn is_in_uk(shelf: Shelf, own: OwnSizes, listed: Map<Text, Model>) -> Bool {
  every id: Text {
    shelf.get(id) == own.get(id).map(size => size.in_uk(listed.get(id)?.label))
  }
}

spec fn is_right(
  advice: Advice,
  id: Str,
  own: OwnSizes,
  shelf: Shelf,
  best_fit: Text?,
  links: [Link],
  listed: Map<Text, Model>,
) -> Bool {
  match advice {
    :owned(size) => own.get(id) == size
    :suggested(why) => not own.has(id) and any chain: Chain {
      is_best(chain, id, shelf, best_fit, links)
        and shows(why, chain, own, listed)
        and converts(
          why.size,
          why.start.in_uk() + chain.links.sum(link => link.difference),
          listed[id].label,
        )
    }
    :unconnected => not own.has(id) and is_unconnected(id, shelf, links)
  }
}

// It starts from the member's own size, and has a step for each link, with the size so far.
spec fn shows(why: Reasoning, chain: Chain, own: OwnSizes, listed: Map<Text, Model>) -> Bool {
  names(why.start.model, chain.start, listed)
    and own.get(chain.start) == why.start.size
    and why.steps.size == chain.links.size
    and every i, step in why.steps {
      names(step.model, chain.links[i].to, listed)
        and step.difference == chain.links[i].difference
        and are_votes_of(step.votes, chain.links[i].reports)
        and is_size_for(
          step.uk_size,
          why.start.in_uk() + chain.links[..i + 1].sum(link => link.difference),
        )
    }
}

spec fn names(shown: ListedModel, id: Str, listed: Map<Text, Model>) -> Bool {
  model = listed.get(id) else return false
  shown.id == id
    and shown.details.brand == model.brand
    and shown.details.name == model.name
    and shown.details.label == model.label
}

spec fn are_votes_of(votes: [Vote], reports: [Int]) -> Bool {
  votes.all_distinct(vote => vote.difference)
    and (every vote in votes {
      0 < vote.runners and vote.runners == reports.count(it => it == vote.difference)
    })
    and every report in reports { votes.any(vote => vote.difference == report) }
}

spec fn are_comparisons_of(sent: [Comparison], links: [Link]) -> Bool {
  sent.size == links.count(link => link.from < link.to)
    and (every comparison in sent {
      any link in links { tells_of(comparison, link) }
    })
    and every link in links {
      if link.from < link.to {
        any comparison in sent { tells_of(comparison, link) }
      }
    }
}

spec fn tells_of(sent: Comparison, link: Link) -> Bool {
  sent.from == link.from
    and sent.to == link.to
    and sent.difference == link.difference
    and sent.runners == link.reports.size
}
