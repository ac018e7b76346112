// Scenes run the real main on a simulated network, disk and clock. cast.tests supplies the parents.
import server/scenarios
import ./cast { parent }  // so that stet eval has it

// Starts the server and runs a scene.
pub fn play(scene: fn()) { scenarios.run(main, settings: scene_settings(), scene) }

// These add the admin, and send mail to a relay whose calls a scene can read.
pub fn scene_settings() -> List<Text> {
  [
    "ADMIN_EMAIL=admin@example.com",
    "ADMIN_PASSWORD=a-password",
    "SMTP={scenarios.mail_relay_address("smtp")}",
    "MAIL_FROM=app@example.com",
    "SITE_URL=https://app.example",
  ]
}
