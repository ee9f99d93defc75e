// Proves that the scale in which a size was entered changes no link. Nothing calls this code.
import ../access
import ../links { Shelf }
import ../state { State }

// Two clubs have the same links if the same people count, and each fit comes to the same UK size.
pub fn links_ignore_scales(one: State, other: State) -> ProofOnly<Bool> {
  claim result

  (one_club, other_club) = (access.club_fits(one), access.club_fits(other))
  spec are_alike = identical(one.disabled_since, other.disabled_since) and every member: Text {
    every model: Text {
      access.uk_size(one, member, model) == access.uk_size(other, member, model)
    }
  }

  prove if are_alike { identical(one_club.links, other_club.links) } by {
    links.follow_from_sizes(one_club.shelves, other_club.shelves)
    links.follow_from_reports(
      one_club.links,
      one_club.shelves.values(),
      other_club.links,
      other_club.shelves.values(),
    )
  }

  proof_only(if are_alike { identical(one_club.links, other_club.links) })
}
