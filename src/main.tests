// Scenes run the real main on a simulated network, disk and clock.
import server/scenarios
import ./testing/accounts { signed_in }  // so that stet eval has it

// Starts the server and runs a scene. A scene starts on Monday 2027-03-01, just after 09:00 UTC.
pub fn play(scene: fn()) {
  settings: [Str] = [
    "ADMIN_EMAIL=office@example.com",
    "ADMIN_PASSWORD=a-password",
    "SMTP={scenarios.mail_relay_address("smtp")}",
    "MAIL_FROM=app@example.com",
    "SITE_URL=https://app.example",
  ]

  scenarios.run(main, settings: settings, scene)
}
