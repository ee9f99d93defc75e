// Proves that the overview gives away nobody else's sizes or mark, or whose a difference is.
// Nothing calls this code.
import server/backend { User }
import ./access
import ./links { Shelf, reports_on }
import ./network
import ./state { State }

// A member is sent the same overview of two clubs, however the others' sizes and marks differ and
// whoever has worn what, as long as the models, all that's their own and the anonymous totals are
// the same.
pub fn overview_tells_only_totals(user: User, one: State, other: State) -> ProofOnly<Bool>
    fails nothing {
  claim result

  (one_club, other_club) = (access.club_fits(one), access.club_fits(other))
  (one_shelf, other_shelf) = (access.own_sizes(one, user), access.own_sizes(other, user))
  spec are_alike = identical(one.models, other.models)
    and identical(one_shelf, other_shelf)
    and access.saved_scale(one, user.id) == access.saved_scale(other, user.id)
    and access.saved_best_fit(one, user.id) == access.saved_best_fit(other, user.id)
    and have_same_totals(one_club.shelves.values(), other_club.shelves.values())
  prove if are_alike { identical(one_club.links, other_club.links) } by {
    links.follow_from_reports(
      one_club.links,
      one_club.shelves.values(),
      other_club.links,
      other_club.shelves.values(),
    )
  }

  prove if are_alike {
    every id: Text {
      (one_club.wearer_counts.get(id) else 0) == (other_club.wearer_counts.get(id) else 0)
    }
  }

  prove if are_alike { identical(access.models(one), access.models(other)) }

  one_reply = network.overview(user, one) catch _ { return proof_only(false) }
  other_reply = network.overview(user, other) catch _ { return proof_only(false) }
  prove if are_alike { identical(one_reply.comparisons, other_reply.comparisons) }
  prove if are_alike { one_reply.shoes.size == other_reply.shoes.size }
  prove if are_alike {
    every i, shoe in one_reply.shoes { identical(shoe, other_reply.shoes[i]) }
  }

  proof_only(if are_alike { identical(one_reply, other_reply) })
}

// Each model has as many runners, and each two have the same differences, in any order.
spec fn have_same_totals(one: [Shelf], other: [Shelf]) -> Bool {
  (every id: Text { one.count(it => it.has(id)) == other.count(it => it.has(id)) })
    and links.have_same_reports(one, other)
}
