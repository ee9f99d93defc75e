import calls { Edit, Seen }
import server/scenarios { TestClient, anonymous }
import ./account { signed_in }
import ./club { model_id, small_club }
import ./main { play }

// What a member is told about a model, as in "Ghost 9 > Pegasus 9½".
pub fn advice_for(member: TestClient, name: Str) -> Text {
  shoes = member.send(Server.network.overview()).shoes
  match (shoes.first_where(it => it.model.details.name == name) else panic("not listed")).advice {
    :owned(size) => "owned in {sizes.text(size)}"
    :unconnected => "unconnected"
    :suggested(why) => {
      expect why.size == why.steps.last()?.size
      later = why.steps.map(step => stop(step.model, step.size))
      "{stop(why.start.model, why.start.size)} > {later.join(" > ")}"
    }
  }
}

fn stop(model: ListedModel, size: ShoeSize?) -> Text {
  "{model.details.name} {size.map(it => sizes.text(it)) else "none"}"
}

test "a member gets a size and a chain for every connected model, and for no other" with scenarios {
  play(() => {
    ann = small_club()
    expect advice_for(ann, "Ghost") == "owned in 9"
    expect advice_for(ann, "Pegasus") == "Ghost 9 > Pegasus 9½"
    expect advice_for(ann, "Clifton") == "Ghost 9 > Pegasus 9½ > Clifton 8½"
    expect advice_for(signed_in("ed"), "Ghost") == "Pegasus 11 > Ghost 10½"
    expect advice_for(ann, "Torin") == "unconnected" and advice_for(ann, "Cloud") == "unconnected"
    expect advice_for(signed_in("admin"), "Ghost") == "unconnected"
    expect anonymous().send(Server.network.overview()) fails e and e.kind is :signed_out
  })
}

test "a new fit can shorten a chain, and removing it takes that link away" with scenarios {
  play(() => {
    (ann, flo) = (small_club(), signed_in("flo"))
    flo.send(Server.fits.report(model_id(flo, "Clifton"), 12))
    expect advice_for(ann, "Phantom") == "Ghost 9 > Pegasus 9½ > Clifton 8½ > Phantom 9½"
    flo.send(Server.fits.report(model_id(flo, "Ghost"), 11))
    expect advice_for(ann, "Phantom") == "Ghost 9 > Phantom 10½"
    for fit in flo.send(Server.fits.mine()) { flo.send(Server.fits.remove(Seen.of(fit))) }
    expect advice_for(ann, "Phantom") == "unconnected"
  })
}

test "a member counts once, however often they change or report a fit" with scenarios {
  play(() => {
    (ann, bo) = (small_club(), signed_in("bo"))
    (ghost, pegasus) = (model_id(bo, "Ghost"), model_id(bo, "Pegasus"))
    _ = bo.send(Server.fits.change(pegasus, Edit.of(21, 28)))
    _ = bo.send(Server.fits.change(pegasus, Edit.of(28, 22)))
    expect bo.send(Server.fits.report(pegasus, 30)) fails _
    expect ann.send(Server.network.overview()).comparisons.filter(it => it.from == ghost)
      == [Comparison { from: ghost, to: pegasus, difference: 2, runners: 3 }]
  })
}
