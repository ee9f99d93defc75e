// Who may see and do what. Queries and mutations get their rows from these functions, and don't
// test the user themselves.
import calls
import server/backend { Staff, User }
import server/private_rows
import ../share/sizes { ShoeSize }
import ./links { Link, Shelf }
import ./roles { Role }
import ./state { Model, Request, State }

pub fn is_moderator(user: User) -> Bool { user.role >= Role.moderator.rank() }

// ## Models

// Every member may see every model. They're given by id.
pub fn models(db: State) -> Map<Text, Model> { db.models.all().to_map() }

pub fn model(db: State, id: Str) -> Model {
  db.models.get(id) else fail calls.not_found("That model is no longer listed.")
}

// ## Fits

pub fn has_fits(db: State, model_id: Str) -> Bool { db.fits.count_by(it => it.model, model_id) > 0 }

// The size that fits this user in each model that they've reported on, by the model's id.
pub fn own_sizes(db: State, user: User) -> Shelf {
  var own = Shelf()
  for row in db.fits.all().under(user.id) {
    if row.value().read(private_rows.read_as(user.id)) is some(size) { own[row.key().1] = size }
  }

  own
}

pub fn own_size(db: State, user: User, model_id: Str) -> ShoeSize {
  own_sizes(db, user).get(model_id) else fail calls.not_found("That pair isn't among your shoes.")
}

// What any member may know of everyone's fits. It has no sizes, and doesn't say who has worn what.
pub data ClubFits { links: List<Link>, wearer_counts: Map<Text, Int> }

// A disabled account's fits are left out. Nobody else may touch them, so that's how a moderator
// deals with made-up reports.
pub fn club_fits(db: State) -> ClubFits {
  var shelves = Map<Text, Shelf>(), wearer_counts = Map<Text, Int>()
  for row in db.fits.all() {
    (member_id, model_id) = row.key()
    if db.disabled_since.has(member_id) { continue }
    if row.value().read(private_rows.read_as(member_id)) is some(size) {
      shelves.get_or_insert(member_id, Shelf())[model_id] = size
      wearer_counts.get_or_insert(model_id, 0) += 1
    }
  }

  ClubFits { links: links.between_models(shelves.values()), wearer_counts }
}

// ## Requests

const request_is_gone = "That request has already been answered or withdrawn."

pub fn own_requests(db: State, user: User) -> Map<Text, Request> {
  db.requests.all_with_key(it => it.asker, user.id).to_map()
}

pub fn own_request(db: State, user: User, id: Str) -> Request {
  if db.requests.get(id) is some(request) and request.asker_id == user.id { return request }
  fail calls.not_found(request_is_gone)
}

pub fn waiting_requests(db: State, _moderator: Staff) -> Map<Text, Request> {
  db.requests.all().to_map().filter((_, request) => not request.is_declined)
}

pub fn waiting_request(db: State, _moderator: Staff, id: Str) -> Request {
  if db.requests.get(id) is some(request) and not request.is_declined { return request }
  fail calls.not_found(request_is_gone)
}
