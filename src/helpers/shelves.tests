// Makes links from plain lists of fits, for the tests that need no server.
import ../../share/sizes { UkSize }
import ../links { Link, Shelf }

// Generated clubs have few models, so that members' shelves often overlap.
pub type Shoe = a | b | c | d | e | f
pub type Worn = List<(Shoe, UkSize)>

pub fn shelf_of(worn: Worn) -> Shelf { Map.of(worn, ((shoe, size)) => (Text(shoe.name), size)) }

pub fn links_of(club: [Worn]) -> List<Link> { links.between_models(club.map(shelf_of)) }
