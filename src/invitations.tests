// Whose a waiting invitation is, and when it ends.
import server/scenarios { TestClient, anonymous, checkpoint }
import ./account { mailed_code, signed_in }
import ./main { play }
import ./people { invited }
import ./reset
import ./roles { Role }

// Returns the code in their link.
fn invite(sender: TestClient, name: Str, role: Role = :member) -> Text {
  since = checkpoint()
  sender.send(Server.people.invite(name, "{name}@example.com", role))
  mailed_code(name, since)
}

// Uses a link, and returns whether it worked.
pub fn accepts(code: Str) -> Bool {
  anonymous().send(Server.reset.set_password(code, "a-password")) catch e {
    expect e.message == "This link has been used or has expired."
    return false
  }

  true
}

test "an admin who is removed can't come back by inviting a second address" with scenarios {
  play(() => {
    (admin, (lee, lee_id)) = (signed_in("admin"), invited("lee", :admin))
    link = invite(lee, "lee2", :admin)
    admin.send(
      each(
        Server.people.set_disabled(lee_id, true),
        Server.people.set_role(lee_id, :moderator),
        Server.people.set_role(lee_id, :member),
      )
    )
    expect not accepts(link)
  })
}
