// Clubs that several files' scenes start from. Each is small enough to work out by hand.
import server/scenarios { TestClient }
import ./accounts { signed_in }
import ./shoes { list_model, list_models, runner, runners }

const titles: [Str] = [
  "Brooks Ghost", "Nike Pegasus", "Hoka Clifton", "Adidas Boston", "Altra Torin", "Topo Phantom",
  "On Cloud",
]

// Returns Ann, whose only pair is the Ghost in size 9.
//
//   Ghost --(+½)--> Pegasus --(-1)--> Clifton        Torin --(+1)--> Phantom        Cloud
//                      |                 |
//                     (+½)--> Boston <--(+1½)
pub fn small_club() -> TestClient {
  admin = signed_in("admin")
  for title in titles { _ = list_model(admin, title) }
  _ = runner("bo", [("Ghost", 20), ("Pegasus", 21)])
  _ = runner("cy", [("Ghost", 16), ("Pegasus", 20)])  // Cy would pull a mean up to a whole size.
  _ = runner("di", [("Ghost", 14), ("Pegasus", 15)])
  _ = runner("ed", [("Pegasus", 22), ("Clifton", 20), ("Boston", 23)])
  _ = runner("flo", [("Torin", 12), ("Phantom", 14)])
  runner("ann", [("Ghost", 18)])
}

// Returns Ann, who has just the Ghost. Only Zed links it straight to the Pegasus, and he's odd.
pub fn ann_and_zed() -> TestClient {
  list_models(["Ghost", "Clifton", "Pegasus", "Vomero", "Torin"])
  runners("clifton", 3, [("Ghost", 18), ("Clifton", 19)])
  runners("vomero", 3, [("Clifton", 19), ("Pegasus", 19), ("Vomero", 19)])
  _ = runner("zed", [("Ghost", 20), ("Pegasus", 17)])
  runners("torin", 4, [("Ghost", 18), ("Torin", 18)])
  runner("ann", [("Ghost", 18)])
}
