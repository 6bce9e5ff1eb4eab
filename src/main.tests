// Scenes run the real main on a simulated network, disk and clock.
import server/scenarios
import ./helpers/accounts { joined }  // so that stet eval has it

// Starts the server and runs a scene. What scenes have in common is in helpers/.
pub fn play(scene: fn()) { play_on(main, scene) }

// The same, for a scene whose `serve` saves some data before it calls main.
pub fn play_on(serve: fn() -> u8, scene: fn()) {
  settings: [Str] = [
    "ADMIN_EMAIL=admin@example.com",
    "ADMIN_PASSWORD=a-password",
    "SMTP={scenarios.mail_relay_address("smtp")}",
    "MAIL_FROM=app@example.com",
    "SITE_URL=https://app.example",
  ]

  scenarios.run(serve, settings: settings, scene)
}
