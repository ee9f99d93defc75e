// Marking a pair as the one that fits best.
import calls { Seen }
import server/scenarios { TestClient, kill, start }
import ./account { signed_in }
import ./club { model_id, runner }
import ./fits { fits_of }
import ./main { play }
import ./models { list_model }

// The name of the model that a member has marked.
pub fn best_fit_of(member: TestClient) -> Text? {
  id = try member.send(Server.fits.my_best_fit())
  listed = member.send(Server.models.list())
  Text((listed.first_where(model => model.id == id) else panic("not listed")).details.name)
}

pub fn mark(member: TestClient, name: Str) {
  member.send(Server.fits.mark_best_fit(model_id(member, name)))
}

fn clear(member: TestClient, name: Str) {
  member.send(Server.fits.clear_best_fit(model_id(member, name)))
}

fn remove(member: TestClient, name: Str) {
  for fit in member.send(Server.fits.mine()) {
    if fit.model.details.name == name { member.send(Server.fits.remove(Seen.of(fit))) }
  }
}

// Returns Ann. One runner links her Ghost to the Pegasus, and two link her roomy Clifton to it.
fn ann_with_two_pairs() -> TestClient {
  admin = signed_in("admin")
  for title in ["Brooks Ghost", "Nike Pegasus", "Hoka Clifton", "Adidas Boston", "On Cloud"] {
    _ = list_model(admin, title)
  }

  _ = runner("bo", [("Ghost", 18), ("Pegasus", 19)])
  _ = runner("cy", [("Clifton", 16), ("Pegasus", 17)])
  _ = runner("di", [("Clifton", 20), ("Pegasus", 21)])
  runner("ann", [("Ghost", 16), ("Clifton", 17)])
}

test "a member marks a pair, moves the mark and clears it, and no fit changes" with scenarios {
  play(() => {
    ann = ann_with_two_pairs()
    expect best_fit_of(ann) is none
    for name in ["Ghost", "Clifton"] {
      mark(ann, name)
      kill()
      start([])
      expect best_fit_of(ann) == name and best_fit_of(signed_in("bo")) is none
    }

    clear(ann, "Clifton")
    expect best_fit_of(ann) is none and fits_of(ann) == ["Ghost UK 8", "Clifton UK 8½"]
  })
}

test "clearing or removing another pair leaves the mark where it is" with scenarios {
  play(() => {
    ann = ann_with_two_pairs()
    mark(ann, "Ghost")
    clear(ann, "Clifton")
    remove(ann, "Clifton")
    clear(signed_in("bo"), "Ghost")
    remove(signed_in("bo"), "Ghost")
    expect best_fit_of(ann) == "Ghost"
  })
}
