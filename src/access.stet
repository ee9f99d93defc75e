// Who may see and do what. Queries and mutations get their rows from these functions, and don't
// test the user themselves.
import calls
import server/backend { User }
import ./roles { Role }
import ./state { Model, State }

pub fn is_moderator(user: User) -> Bool { user.role >= Role.moderator.rank() }

// Every member may see every model. They're given by id.
pub fn models(db: State) -> Map<Text, Model> { db.models.all().to_map() }

pub fn model(db: State, id: Str) -> Model {
  db.models.get(id) else fail calls.not_found("That model is no longer listed.")
}
