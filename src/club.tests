// A club for scenes, which is small enough to work out by hand.
//
//   Ghost --(+½)--> Pegasus --(-1)--> Clifton        Torin --(+1)--> Phantom        Cloud
//                      |                 |
//                     (+½)--> Boston <--(+1½)
import server/scenarios { TestClient }
import ../share/sizes { ShoeSize }
import ./fits { in_uk, uk }
import ./helpers/accounts { invited, signed_in }
import ./models { list_model }

const titles: [Str] = [
  "Brooks Ghost", "Nike Pegasus", "Hoka Clifton", "Adidas Boston", "Altra Torin", "Topo Phantom",
  "On Cloud",
]

// Returns Ann, whose only pair is the Ghost in size 9.
pub fn small_club() -> TestClient {
  admin = signed_in("admin")
  for title in titles { _ = list_model(admin, title) }
  _ = runner("bo", [("Ghost", 20), ("Pegasus", 21)])
  _ = runner("cy", [("Ghost", 16), ("Pegasus", 20)])  // Cy would pull a mean up to a whole size.
  _ = runner("di", [("Ghost", 14), ("Pegasus", 15)])
  _ = runner("ed", [("Pegasus", 22), ("Clifton", 20), ("Boston", 23)])
  _ = runner("flo", [("Torin", 12), ("Phantom", 14)])
  runner("ann", [("Ghost", 18)])
}

// Has someone join, choose UK and report these fits, each by its model's name and in half sizes.
pub fn runner(name: Str, worn: [(Str, ShoeSize)]) -> TestClient {
  member = in_uk(invited(name))
  for (model, size) in worn {
    member.send(Server.fits.report(model_id(member, model), uk(size)))
  }

  member
}

pub fn model_id(member: TestClient, name: Str) -> Text {
  listed = member.send(Server.models.list())
  copy (listed.first_where(model => model.details.name == name) else panic("not listed")).id
}

// Has several people join, who each report these same fits.
pub fn runners(name: Str, count: Int, worn: [(Str, ShoeSize)]) {
  for number in 0..count { _ = runner("{name}{number}", worn) }
}

// Lists these models, in this order, all under the brand "Acme".
pub fn list_models(names: [Str]) {
  admin = signed_in("admin")
  for name in names { _ = list_model(admin, "Acme {name}") }
}
