// The shoe models that the club knows. Every member reads the list, and moderators keep it.
import calls
import unicode
import server/backend { Staff, Tx, User }
import ./access
import ./state { Brand, Model, ModelName, State }

pub type Category = state.Category

// What a moderator types about a model.
pub data Details { brand: Brand, name: ModelName, category: Category = :road }

pub data ListedModel { key id: Text, details: Details }

pub fn listed(id: Str, model: Model) -> ListedModel {
  ListedModel {
    id,
    details: Details { brand: model.brand, name: model.name, category: model.category },
  }
}

export query list(_: User, db: State) -> List<ListedModel> {
  access.models(db).map((id, model) => listed(id, model))
}

// Returns the new model's id.
export mutation add(_: Staff, edit db: State, edit tx: Tx, details: Details) -> Text {
  (id, model) = (tx.new_id(), tidied(details))
  check_unlisted(db, model)
  db.models.insert(id, model)
  id
}

fn check_unlisted(db: State, model: Model) {
  if db.models.find(it => it.title, model.title_key()) is some((_, other)) {
    fail calls.invalid("The {other.brand} {other.name} is already listed.", field: "name")
  }
}

fn tidied(details: Details) -> Model {
  Model {
    brand: single_spaced(details.brand),
    name: single_spaced(details.name),
    category: details.category,
  }
}

fn single_spaced(text: Str) -> Text { unicode.words(text).join(" ") }
