// Scenes run the real main on a simulated network, disk and clock. `play` is here because only this
// file can see main, and every other helper that tests share is in helpers/.
import server/scenarios
import ./helpers/accounts { joined }  // so that stet eval has it

// Starts the server and runs a scene.
pub fn play(scene: fn()) { play_with(mail_from: "app@example.com", scene) }

pub fn play_with(mail_from: Str, scene: fn()) {
  settings: [Str] = [
    "ADMIN_EMAIL=admin@example.com",
    "ADMIN_PASSWORD=a-password",
    "SMTP={scenarios.mail_relay_address("smtp")}",
    "MAIL_FROM={mail_from}",
    "SITE_URL=https://app.example",
  ]

  scenarios.run(main, settings: settings, scene)
}
