// The shoe models that the club knows. Every member reads the list, and moderators keep it.
import calls { Edit, Seen }
import unicode
import server/backend { Staff, Tx, User }
import ../share/sizes { Label }
import ./access
import ./state { Brand, Model, ModelName, State }

pub type Category = state.Category

// What someone types about a model.
pub data Details { brand: Brand, name: ModelName, category: Category = :road, label: Label? = none }

pub data ListedModel { key id: Text, details: Details }

pub fn details_of(model: Model) -> Details {
  Details { brand: model.brand, name: model.name, category: model.category, label: model.label }
}

pub fn listed(id: Str, model: Model) -> ListedModel {
  // The overview's claims call this too, so they wouldn't notice a slip in it.
  claim result.id == id
    and result.details.brand == model.brand
    and result.details.name == model.name
    and result.details.category == model.category
    and result.details.label == model.label

  ListedModel { id, details: details_of(model) }
}

export query list(_: User, db: State) -> List<ListedModel> {
  access.models(db).map((id, model) => listed(id, model))
}

// Returns the new model's id.
export mutation add(_: Staff, edit db: State, edit tx: Tx, details: Details) -> Text {
  id = tx.new_id()
  save(edit db, id, tidied(details))
  id
}

export mutation correct(_: Staff, edit db: State, id: Text, change: Edit<Details>) -> Details {
  claim identical(db.fits, old db.fits)

  model = tidied(change.over(details_of(access.model(db, id))))
  save(edit db, id, model)
  details_of(model)
}

export mutation remove(_: Staff, edit db: State, seen: Seen<ListedModel>) {
  id = seen.value.id
  seen.check_unchanged(listed(id, access.model(db, id)))
  if access.has_fits(db, id) {
    fail calls.invalid(
      "Someone has reported their size in this model, so it can't be removed. Disabled accounts' fits keep a model listed too."
    )
  }

  db.models.remove(id)
}

// Saving a model answers every request for it.
pub fn save(edit db: State, id: Str, model: Model) {
  check_title_is_free(db, model, own_id: id)
  db.models.put(id, model)
  for request_id in db.requests.all_with_key(it => it.title, model.title_key()).keys() {
    db.requests.remove(request_id)
  }
}

pub fn check_title_is_free(db: State, model: Model, own_id: Str? = none) {
  (other_id, other) = db.models.find(it => it.title, model.title_key()) else return
  if own_id != other_id {
    fail calls.invalid("The {other.brand} {other.name} is already listed.", field: "name")
  }
}

pub fn tidied(details: Details) -> Model {
  brand = Brand.of(single_spaced(visible(details.brand)))
    else fail calls.invalid("Enter a brand.", field: "brand")
  name = ModelName.of(single_spaced(visible(details.name)))
    else fail calls.invalid("Enter a model.", field: "name")
  Model { brand, name, category: details.category, label: details.label }
}

// Pasted text may have characters that don't show, and that would make one title pass for two.
fn visible(text: Str) -> Text {
  var kept = ""
  for letter in text.chars {
    is_hidden = unicode.is_default_ignorable(letter) or unicode.category(letter) is :control
    if letter.is_space() or not is_hidden { kept.push_char(letter) }
  }

  kept
}

fn single_spaced(text: Str) -> Text { unicode.words(text).join(" ") }
