// Who may see and do what. Every test that a query or a mutation makes of its user is here, and so
// is each of their reads of a private row. Three other things limit a call:
// - An export that takes `Staff` is refused to anyone below a moderator.
// - Stet's accounts refuse a change to someone who is beyond the caller's rank (people.stet).
// - `State.rules` refuses any change to the tables that its user may not make (state.stet).
import calls
import server/backend { Staff, User }
import server/members { Member }
import server/private_rows
import ../share/sizes { FitSize, Scale, UkSize }
import ./links { Link, Shelf }
import ./roles { Role }
import ./state { Model, Request, SavedSize, State }

// ## Roles

pub fn is_moderator(user: User) -> Bool { user.role >= Role.moderator.rank() }
pub fn is_admin(user: User) -> Bool { user.role >= Role.admin.rank() }

pub fn check_may_invite(staff: Staff, role: Role) { check_at_least(staff, role.least_inviter()) }
pub fn check_may_give_roles(staff: Staff) { check_at_least(staff, :admin) }

fn check_at_least(staff: Staff, least: Role) {
  if staff.role < least.rank() { fail calls.forbidden("You aren't allowed to do that.") }
}

// Whether People offers to change this account. It foretells what Stet's accounts will allow.
pub fn may_change(staff: Staff, member: Member) -> Bool {
  member.role < staff.role
    or (member.role == staff.role and staff.role >= Role.admin.rank() and member.id != staff.id)
}

// ## Models

// Every member may see every model. They're given by id.
pub fn models(db: State) -> Map<Text, Model> {
  claim every id: Text { result.get(id) == db.models.row(id) }

  db.models.all().to_map()
}

pub fn model(db: State, id: Str) -> Model {
  db.models.get(id) else fail calls.not_found("That model is no longer listed.")
}

// ## Scales

// This is none until they've chosen one.
pub fn own_scale(db: State, user: User) -> Scale? {
  claim result == saved_scale(db, user.id)

  saved = try db.scales.get(user.id)
  saved.read(private_rows.read_as(user.id))
}

pub spec fn saved_scale(db: State, member_id: Text) -> Scale? {
  (try db.scales.row(member_id)).read(private_rows.read_as(member_id))
}

// ## Fits

pub fn has_fits(db: State, model_id: Str) -> Bool { db.fits.count_by(it => it.model, model_id) > 0 }

// The size that fits one member in each model that they've reported on, by the model's id.
pub type OwnSizes = Map<Text, FitSize>

pub fn own_sizes(db: State, user: User) -> OwnSizes {
  claim every model_id: Text { result.get(model_id) == saved_size(db, user.id, model_id) }

  var own = OwnSizes()
  for row in db.fits.all().under(user.id) {
    invariant every model_id: Text {
      own.get(model_id)
        == if _rest.rows_left().has((user.id, model_id)) {
          none
        } else {
          saved_size(db, user.id, model_id)
        }
    }

    if row.value().read(private_rows.read_as(user.id)) is some(saved) {
      own[row.key().1] = size_of(saved)
    }
  }

  own
}

pub const not_their_pair = "That pair isn't among your shoes."

pub fn own_size(db: State, user: User, model_id: Str) -> FitSize {
  own_sizes(db, user).get(model_id) else fail calls.not_found(not_their_pair)
}

fn size_of(saved: SavedSize) -> FitSize { FitSize { number: saved.number, scale: saved.scale } }

// What any member may know of everyone's fits. It has no sizes or scales, and doesn't say who has
// worn what. Only a proof can read `shelves`, which are the fits that it came from, by member.
pub data ClubFits {
  links: List<Link>,
  wearer_counts: Map<Text, Int>,
  shelves: ProofOnly<Map<Text, Shelf>>,
}

pub fn club_fits(db: State) -> ClubFits {
  claim are_counted(result.shelves, db)
  claim links.are_those_of(result.links, result.shelves.values())
  claim every model_id: Text {
    (result.wearer_counts.get(model_id) else 0)
      == result.shelves.values().count(it => it.has(model_id))
  }

  var shelves = Map<Text, Shelf>(), wearer_counts = Map<Text, Int>()
  for row in db.fits.all() {
    invariant every member: Text {
      every model: Text {
        shelves.get(member)?.get(model)
          == if _rest.rows_left().has((member, model)) {
            none
          } else {
            counted_size(db, member, model)
          }
      }
    }

    invariant every model: Text {
      (wearer_counts.get(model) else 0) == shelves.values().count(it => it.has(model))
    }

    (member_id, model_id) = row.key()
    if db.disabled_since.has(member_id) { continue }
    if row.value().read(private_rows.read_as(member_id)) is some(saved) {
      worn = db.models.get(model_id) else panic("every fit is in a listed model")
      shelves.get_or_insert(member_id, Shelf())[model_id] = size_of(saved).in_uk(worn.label)
      wearer_counts.get_or_insert(model_id, 0) += 1
    }
  }

  ClubFits {
    links: links.between_models(shelves.values()),
    wearer_counts,
    shelves: proof_only(shelves),
  }
}

pub spec fn saved_size(db: State, member_id: Text, model_id: Text) -> FitSize? {
  saved = try (try db.fits.row((member_id, model_id))).read(private_rows.read_as(member_id))
  FitSize { number: saved.number, scale: saved.scale }
}

// Each fit is converted by its own model's label.
pub spec fn uk_size(db: State, member_id: Text, model_id: Text) -> UkSize? {
  (try saved_size(db, member_id, model_id)).in_uk((try db.models.row(model_id)).label)
}

// A disabled account's fits are left out. Nobody else may touch them, so that's how a moderator
// deals with made-up reports.
spec fn counted_size(db: State, member_id: Text, model_id: Text) -> UkSize? {
  if db.disabled_since.row(member_id) is none { uk_size(db, member_id, model_id) } else { none }
}

// A member has just one shelf, with all of their fits that count and nothing else.
spec fn are_counted(shelves: Map<Text, Shelf>, db: State) -> Bool {
  every member_id: Text {
    every model_id: Text {
      shelves.get(member_id)?.get(model_id) == counted_size(db, member_id, model_id)
    }
  }
}

// ## Best fits

// The id of the model that they've marked, if there is one.
pub fn own_best_fit(db: State, user: User) -> Text? {
  claim result == saved_best_fit(db, user.id)

  saved = try db.best_fits.get(user.id)
  saved.read(private_rows.read_as(user.id))
}

pub spec fn saved_best_fit(db: State, member_id: Text) -> Text? {
  (try db.best_fits.row(member_id)).read(private_rows.read_as(member_id))
}

// ## Requests

const request_is_gone = "That request has already been answered or withdrawn."

pub fn own_requests(db: State, user: User) -> Map<Text, Request> {
  claim every _, request in result { request.asker_id == user.id }

  db.requests.all_with_key(it => it.asker, user.id).to_map()
}

pub fn own_request(db: State, user: User, id: Str) -> Request {
  if db.requests.get(id) is some(request) and request.asker_id == user.id { return request }
  fail calls.not_found(request_is_gone)
}

pub fn waiting_requests(db: State, _moderator: Staff) -> Map<Text, Request> {
  db.requests.all().to_map().filter((_, request) => not request.is_declined)
}

pub fn waiting_request(db: State, _moderator: Staff, id: Str) -> Request {
  if db.requests.get(id) is some(request) and not request.is_declined { return request }
  fail calls.not_found(request_is_gone)
}
