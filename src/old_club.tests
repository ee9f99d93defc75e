// Opens the data in old_club/, which a scene saved at commit db7b4fc, when anyone could join and
// invitations had no sender. Ann, Cy and Di joined by themselves. Ann has 10 in the Ghost, and the
// other two have 9 in the Ghost and 9½ in the Pegasus. Lee, an admin, has invited Bo as a member.
import calls { Edit, Seen }
import server/scenarios { day, kill, start, wait }
import ../share/sizes { Label, Scale }
import ./account { signed_in }
import ./club { model_id }
import ./fits { fits_of, uk }
import ./invitations { accepts, invite, waiting }
import ./labels { set_label }
import ./main { play_on }
import ./network { advice_for }
import ./people { id_of }
import ./models

const bo_link = "27913a13907ed9344dc33d96cbc0b4bn"

const state_0: [u8] = embed "old_club/state.0"
const state_1: [u8] = embed "old_club/state.1"
const state_end: [u8] = embed "old_club/state.end"
const state_repeats: [u8] = embed "old_club/state.repeats"

fn play_a_day_later(scene: fn()) {
  files: [(Str, [u8])] = [
    ("data/state.0", state_0),
    ("data/state.1", state_1),
    ("data/state.end", state_end),
    ("data/state.repeats", state_repeats),
  ]

  play_on(files, () => {
    // Each scene uses the same idempotency keys, and the saved ones have now expired.
    wait(day + 1h)
    scene()
  })
}

test "those who joined by themselves keep their accounts and fits" with scenarios {
  play_a_day_later(() => {
    expect advice_for(signed_in("ann"), "Pegasus") == "Ghost 10 > Pegasus 10½"
  })
}

test "old fits count as UK, until their member's first choice gives them its scale" with scenarios {
  play_a_day_later(() => {
    (admin, ann, cy, di) = (signed_in("admin"), signed_in("ann"), signed_in("cy"), signed_in("di"))
    for fit in di.send(Server.fits.mine()) { di.send(Server.fits.remove(Seen.of(fit))) }
    expect ann.send(Server.models.list()).map(it => it.details.label) == [none, none]
    expect fits_of(cy) == ["Ghost 9", "Pegasus 9½"]
    expect ann.send(Server.fits.report(model_id(ann, "Pegasus"), uk(21))) fails e
      and e.kind is :invalid
    expect ann.send(Server.fits.change(model_id(ann, "Ghost"), Edit.of(uk(20), uk(21)))) fails e
      and e.kind is :invalid

    set_label(admin, "Ghost", Label { men: 2, women: 4 })
    set_label(admin, "Pegasus", Label { men: 2, women: 5 })
    expect advice_for(ann, "Pegasus") == "Ghost 10 > Pegasus 10½"
    for scale in [Scale.us_women, Scale.uk] {
      cy.send(Server.fits.choose_scale(scale))
      expect fits_of(cy) == ["Ghost US women's 9", "Pegasus US women's 9½"]
      expect advice_for(ann, "Pegasus") == "Ghost 10 > Pegasus 10" and fits_of(ann) == ["Ghost 10"]
      kill()
      start([])
    }
  })
}

test "an old invitation belongs to nobody, and works even if its sender goes" with scenarios {
  play_a_day_later(() => {
    admin = signed_in("admin")
    if each(false, true) {
      admin.send(Server.people.set_disabled(id_of(admin, "lee"), true))
    }

    expect waiting() == ["bo by nobody"] and accepts(bo_link)
    expect signed_in("bo").send(Server.account.my_name()) == "bo"
  })
}

test "an old invitation passes to whoever sends it again or changes its role" with scenarios {
  play_a_day_later(() => {
    (admin, lee) = (signed_in("admin"), signed_in("lee"))
    is_sent_again = each(false, true)
    if is_sent_again {
      _ = invite(lee, "bo")
    } else {
      lee.send(Server.people.set_role(id_of(lee, "bo"), :moderator))
    }

    expect waiting() == ["bo by lee"]
    admin.send(Server.people.set_disabled(id_of(admin, "lee"), true))
    expect waiting().is_empty() and not accepts(bo_link)
  })
}
