// Scenes run the real main on a simulated network, disk and clock.
import server/scenarios

const admin_settings: List<Text> = ["ADMIN_EMAIL=admin@example.com", "ADMIN_PASSWORD=a-password"]

pub fn with_mail() -> List<Text> {
  [
    "SMTP={scenarios.mail_relay_address("smtp")}",
    "MAIL_FROM=app@example.com",
    "SITE_URL=https://app.example",
  ]
}

// Starts a server that has an admin and a mail relay, and runs a scene.
pub fn play(scene: fn()) {
  scenarios.run(main, settings: admin_settings + with_mail(), scene)
}

// The same, with no mail settings.
pub fn play_at_sea(scene: fn()) { scenarios.run(main, settings: admin_settings, scene) }
