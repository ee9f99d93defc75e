// A member asks for a model that isn't listed, and a moderator lists it or declines.
import calls
import server/backend { Staff, Tx, User }
import ./access
import ./account
import ./models { Details }
import ./state { Model, State }

// What was asked for never changes, so a decision about it only needs its id.
pub data Request { key id: Text, details: Details, asker: Text, is_declined: Bool }

const max_per_member = 10

fn shown(db: State, id: Str, saved: state.Request) -> Request {
  Request {
    id,
    details: models.details_of(saved.model),
    asker: account.name_of(db, saved.asker_id),
    is_declined: saved.is_declined,
  }
}

export query mine(user: User, db: State) -> List<Request> {
  access.own_requests(db, user).map((id, saved) => shown(db, id, saved))
}

export query waiting(staff: Staff, db: State) -> List<Request> {
  access.waiting_requests(db, staff).map((id, saved) => shown(db, id, saved))
}

export mutation ask(user: User, edit db: State, edit tx: Tx, details: Details) {
  model = Model { ..models.tidied(details), label: none }
  earlier = access.own_requests(db, user)
  models.check_title_is_free(db, model)
  if earlier.any((_, request) => request.model.title_key() == model.title_key()) {
    fail calls.invalid("You've already asked for that model.", field: "name")
  }

  if earlier.size >= max_per_member {
    fail calls.invalid("You can have {max_per_member} requests at a time, so remove one first.")
  }

  db.requests.insert(tx.new_id(), state.Request { asker_id: tx.user_id, model })
}

export mutation withdraw(user: User, edit db: State, id: Text) {
  _ = access.own_request(db, user, id)
  db.requests.remove(id)
}

export mutation accept(staff: Staff, edit db: State, edit tx: Tx, id: Text) {
  model = access.waiting_request(db, staff, id).model
  models.save(edit db, tx.new_id(), model)
}

// The request stays until its asker removes it, so that they learn the answer.
export mutation decline(staff: Staff, edit db: State, id: Text) {
  db.requests.put(id, state.Request { ..access.waiting_request(db, staff, id), is_declined: true })
}
