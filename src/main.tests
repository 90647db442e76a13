// Scenes run the real main on a simulated network, disk and clock.
import server/scenarios
import ./account { joined }  // so that stet eval has it

pub const with_admin: List<Text> = ["ADMIN_EMAIL=admin@example.com", "ADMIN_PASSWORD=a-password"]

// Starts the server and runs a scene. Joining is open, so that every route can be reached.
pub fn play(scene: fn()) { play_with(with_admin + ["OPEN_JOINING=true"], scene) }

// The server gets these settings, and those for mail.
pub fn play_with(settings: [Text], scene: fn()) {
  for_mail: List<Text> = [
    "SMTP={scenarios.mail_relay_address("smtp")}",
    "MAIL_FROM=app@example.com",
    "SITE_URL=https://app.example",
  ]

  all = for_mail + settings
  scenarios.run(main, settings: all.map(setting => setting[..]), scene)
}
