// Scenes run the real main on a simulated network, disk and clock.
import server/scenarios
import ./helpers { joined, signed_in }  // so that stet eval has them

// Starts the server and runs a scene.
pub fn play(scene: fn()) {
  with_settings(settings => scenarios.run(main, settings: settings, scene))
}

// For a test that has a main of its own.
pub fn serve() -> u8 { main() }

// Gives `run` the settings that every scene starts the server with.
pub fn with_settings(run: fn([Str])) {
  settings: [Str] = [
    "ADMIN_EMAIL=admin@example.com",
    "ADMIN_PASSWORD=a-password",
    "SMTP={scenarios.mail_relay_address("smtp")}",
    "MAIL_FROM=app@example.com",
    "SITE_URL=https://app.example",
  ]

  run(settings)
}
