// Lists models, reports fits and reads them back, by calling the server. Sizes are in half sizes,
// so 19 is a 9½. A model's title is "Brooks Ghost", and its name is "Ghost".
import calls { Edit }
import server/scenarios { TestClient }
import ../../share/sizes { Label, PrintedSize, Scale, ShoeSize }
import ../fits
import ../models { Details, ListedModel }
import ../network
import ../requests
import ./accounts { invited, signed_in }

// ## Models

// Describes a road shoe whose brand is the first word of `title`.
pub fn road_shoe(title: Str) -> Details {
  (brand, name) = title.cut(' ')
  Details { brand, name: name else panic("a title has a brand and a name") }
}

// Returns the model's id.
pub fn list_model(moderator: TestClient, title: Str) -> Text {
  moderator.send(Server.models.add(road_shoe(title)))
}

// Lists these models, in this order, all under the brand "Acme".
pub fn list_models(names: [Str]) {
  admin = signed_in("admin")
  for name in names { _ = list_model(admin, "Acme {name}") }
}

// Returns the request's id.
pub fn ask_for(member: TestClient, title: Str) -> Text {
  member.send(Server.requests.ask(road_shoe(title)))
  copy (member.send(Server.requests.mine()).last() else panic("it wasn't saved")).id
}

fn model_named(member: TestClient, name: Str) -> ListedModel {
  listed = member.send(Server.models.list())
  copy (listed.first_where(model => model.details.name == name) else panic("not listed"))
}

pub fn model_id(member: TestClient, name: Str) -> Text { model_named(member, name).id }

pub fn set_label(moderator: TestClient, name: Str, label: Label?) {
  model = model_named(moderator, name)
  change = Edit.of(model.details, Details { ..model.details, label })
  _ = moderator.send(Server.models.correct(model.id, change))
}

// ## Fits

pub fn uk(number: ShoeSize) -> PrintedSize { PrintedSize(number, :uk) }
pub fn mens(number: ShoeSize) -> PrintedSize { PrintedSize(number, :us_men) }
pub fn womens(number: ShoeSize) -> PrintedSize { PrintedSize(number, :us_women) }

// Has a member choose their scale.
pub fn with_scale(take member: TestClient, scale: Scale) -> TestClient {
  member.send(Server.fits.choose_scale(scale))
  member
}

pub fn report(member: TestClient, name: Str, size: PrintedSize) {
  member.send(Server.fits.report(model_id(member, name), size))
}

// Returns a new member, who has chosen this scale and reported these fits in it.
pub fn runner(name: Str, worn: [(Str, ShoeSize)] = [], scale: Scale = :uk) -> TestClient {
  member = with_scale(invited(name), scale)
  for (model, number) in worn { report(member, model, PrintedSize(number, scale)) }
  member
}

// Adds several runners, who each report these same fits.
pub fn runners(name: Str, count: Int, worn: [(Str, ShoeSize)]) {
  for number in 0..count { _ = runner("{name}{number}", worn) }
}

// ## What a member is sent

// A member's fits, each as "Ghost UK 9½".
pub fn fits_of(member: TestClient) -> List<Text> {
  member.send(Server.fits.mine()).map(fit => "{fit.model.details.name} {fit.size.in_words()}")
}

// The name of the model that a member has marked.
pub fn best_fit_of(member: TestClient) -> Text? {
  id = try member.send(Server.fits.my_best_fit())
  listed = member.send(Server.models.list())
  Text((listed.first_where(model => model.id == id) else panic("not listed")).details.name)
}

// What a member is told about a model, in UK, as in "Ghost 9 > Pegasus 9½".
pub fn advice_for(member: TestClient, name: Str) -> Text {
  shoes = member.send(Server.network.overview()).shoes
  match (shoes.first_where(it => it.model.details.name == name) else panic("not listed")).advice {
    :owned(size) => "owned in {size.in_words()}"
    :unconnected => "unconnected"
    :suggested(why) => {
      expect why.size.uk == why.steps.last()?.uk_size
      later = why.steps.map(step => stop(step.model, step.uk_size))
      "{stop(why.start.model, ShoeSize.of(why.start.in_uk()))} > {later.join(" > ")}"
    }
  }
}

fn stop(model: ListedModel, size: ShoeSize?) -> Text {
  "{model.details.name} {size.map(it => sizes.text(it)) else "none"}"
}
