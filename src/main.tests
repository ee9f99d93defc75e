// Scenes run the real main on a simulated network, disk and clock.
import server/scenarios
import ./helpers/accounts { invited, signed_in }  // so that stet eval has them

// Starts the server on an empty disk, and runs a scene.
pub fn play(scene: fn()) { play_on([], scene) }

// Put any settings that the server needs here, as in "LIMIT=5".
pub fn play_on(files: [(Str, [u8])], has_mail: Bool = true, scene: fn()) {
  var settings: List<Text> = [
    "ADMIN_EMAIL=admin@example.com",
    "ADMIN_PASSWORD=a-password",
    "SITE_URL=https://app.example",
  ]

  if has_mail {
    settings.push("SMTP={scenarios.mail_relay_address("smtp")}")
    settings.push("MAIL_FROM=app@example.com")
  }

  scenarios.run(main, settings: settings, files: files, scene)
}
