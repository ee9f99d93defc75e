// Marking a pair as the one that fits best.
import calls { Edit, Seen }
import server/scenarios { TestClient, kill, start }
import ../share/sizes { InEachScale }
import ./account { signed_in }
import ./club { model_id, runner }
import ./conversions { womens }
import ./fits { fits_of, uk }
import ./main { play }
import ./models { list_model }
import ./network { advice_for }

// The name of the model that a member has marked.
pub fn best_fit_of(member: TestClient) -> Text? {
  id = try member.send(Server.fits.my_best_fit())
  listed = member.send(Server.models.list())
  Text((listed.first_where(model => model.id == id) else panic("not listed")).details.name)
}

pub fn mark(member: TestClient, name: Str) {
  member.send(Server.fits.mark_best_fit(model_id(member, name)))
}

fn clear(member: TestClient, name: Str) {
  member.send(Server.fits.clear_best_fit(model_id(member, name)))
}

fn remove(member: TestClient, name: Str) {
  for fit in member.send(Server.fits.mine()) {
    if fit.model.details.name == name { member.send(Server.fits.remove(Seen.of(fit))) }
  }
}

// Returns Ann. One runner links her Ghost to the Pegasus, and two link her roomy Clifton to it.
fn ann_with_two_pairs() -> TestClient {
  admin = signed_in("admin")
  for title in ["Brooks Ghost", "Nike Pegasus", "Hoka Clifton", "Adidas Boston", "On Cloud"] {
    _ = list_model(admin, title)
  }

  _ = runner("bo", [("Ghost", 18), ("Pegasus", 19)])
  _ = runner("cy", [("Clifton", 16), ("Pegasus", 17)])
  _ = runner("di", [("Clifton", 20), ("Pegasus", 21)])
  runner("ann", [("Ghost", 16), ("Clifton", 17)])
}

test "a member marks a pair, moves the mark and clears it, and no fit changes" with scenarios {
  play(() => {
    ann = ann_with_two_pairs()
    expect best_fit_of(ann) is none
    for name in ["Ghost", "Clifton"] {
      mark(ann, name)
      kill()
      start([])
      expect best_fit_of(ann) == name and best_fit_of(signed_in("bo")) is none
    }

    clear(ann, "Clifton")
    expect best_fit_of(ann) is none and fits_of(ann) == ["Ghost UK 8", "Clifton UK 8½"]
  })
}

test "clearing or removing another pair leaves the mark where it is" with scenarios {
  play(() => {
    ann = ann_with_two_pairs()
    mark(ann, "Ghost")
    clear(ann, "Clifton")
    remove(ann, "Clifton")
    clear(signed_in("bo"), "Ghost")
    remove(signed_in("bo"), "Ghost")
    expect best_fit_of(ann) == "Ghost"
  })
}

// ## Suggestions

const from_ghost = "Ghost 8 > Pegasus 8½"
const from_clifton = "Clifton 8½ > Pegasus 9"

fn ann_with_best_ghost() -> TestClient {
  ann = ann_with_two_pairs()
  mark(ann, "Ghost")
  ann
}

fn all_sent_to(member: TestClient) -> List<Text> {
  [
    member.post_call(Server.network.overview()).body,
    member.post_call(Server.models.list()).body,
    member.post_call(Server.fits.mine()).body,
    member.post_call(Server.fits.my_best_fit()).body,
  ]
}

test "a suggestion follows the mark, and nothing that others are sent changes" with scenarios {
  play(() => {
    ann = ann_with_two_pairs()
    others = [signed_in("bo"), signed_in("admin")]
    (hers, theirs) = (all_sent_to(ann), others.map(all_sent_to))
    expect advice_for(ann, "Pegasus") == from_clifton
    for (name, advice) in [("Ghost", from_ghost), ("Clifton", from_clifton)] {
      mark(ann, name)
      expect advice_for(ann, "Pegasus") == advice and others.map(all_sent_to) == theirs
    }

    clear(ann, "Clifton")
    expect all_sent_to(ann) == hers and others.map(all_sent_to) == theirs
  })
}

test "a longer way starts from the best fit too, and an unworn model has none" with scenarios {
  play(() => {
    ann = ann_with_best_ghost()
    _ = runner("ed", [("Pegasus", 14), ("Boston", 16)])
    expect advice_for(ann, "Boston") == "Ghost 8 > Pegasus 8½ > Boston 9½"
    expect advice_for(ann, "Cloud") == "unconnected"
    mark(ann, "Clifton")
    expect advice_for(ann, "Boston") == "Clifton 8½ > Pegasus 9 > Boston 10"
    expect advice_for(ann, "Cloud") == "unconnected"
  })
}

// This is the open question in NOTES.md.
test "a chain with fewer links is still followed, from whichever pair" with scenarios {
  play(() => {
    ann = ann_with_best_ghost()
    _ = runner("ed", [("Pegasus", 14), ("Boston", 16)])
    _ = runner("flo", [("Clifton", 14), ("Boston", 17)])
    expect advice_for(ann, "Boston") == "Clifton 8½ > Boston 10"
    expect advice_for(ann, "Pegasus") == from_ghost
  })
}

test "changing the pair's number and scale keeps the mark" with scenarios {
  play(() => {
    ann = ann_with_best_ghost()
    _ = ann.send(Server.fits.change(model_id(ann, "Ghost"), Edit.of(uk(16), womens(19))))
    expect best_fit_of(ann) == "Ghost"
    expect ann.send(Server.network.overview()).shoes[1].advice is :suggested(why)
      and why.size == InEachScale { uk: 16, us_men: 18, us_women: 20 }
  })
}

test "removing the pair clears the mark, and reporting it again doesn't bring it back"
    with scenarios {
  play(() => {
    ann = ann_with_best_ghost()
    remove(ann, "Ghost")
    expect best_fit_of(ann) is none and advice_for(ann, "Pegasus") == from_clifton
    ann.send(Server.fits.report(model_id(ann, "Ghost"), uk(16)))
    expect best_fit_of(ann) is none and advice_for(ann, "Pegasus") == from_clifton
  })
}

test "a model that isn't among their shoes can't be marked, and the mark stays" with scenarios {
  play(() => {
    (ann, bo) = (ann_with_best_ghost(), signed_in("bo"))
    for id in [model_id(ann, "Pegasus"), "unlisted", ""] {
      expect ann.send(Server.fits.mark_best_fit(id)) fails e
        and e.message == "That pair isn't among your shoes."
    }

    mark(bo, "Pegasus")
    expect best_fit_of(ann) == "Ghost" and best_fit_of(bo) == "Pegasus"
    expect advice_for(ann, "Pegasus") == from_ghost
  })
}
