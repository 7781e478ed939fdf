// Scenes run the real main on a simulated network, disk and clock. crew.tests has a team for one to
// start from.
import server/scenarios
import ./account { new_user }  // so that stet eval has it
import ./crew { Crew }         // and this

// Starts the server and runs a scene. Put any settings that the server needs here, as in "LIMIT=5".
pub fn play(scene: fn()) { play_with_admin("admin@example.com", scene) }

pub fn play_with_admin(address: Str, scene: fn()) {
  settings: [Str] = [
    "ADMIN_EMAIL={address}",
    "ADMIN_PASSWORD=a-password",
    "SMTP={scenarios.mail_relay_address("smtp")}",
    "MAIL_FROM=app@example.com",
    "SITE_URL=https://app.example",
  ]

  scenarios.run(main, settings: settings, scene)
}
