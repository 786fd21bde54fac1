// Scenes run the real main on a simulated network, disk and clock.
import time { Date }
import server/scenarios

import ./actions { joined, signed_in }  // so that stet eval has it
import ./showcase { showcase }          // so that stet eval has it

// Starts the server with an admin and a mail relay, and runs a scene.
pub fn play(scene: fn()) { play_with(admin_settings, scene) }

pub const admin_settings: List<Text> = [
  "ADMIN_EMAIL=admin@example.com", "ADMIN_PASSWORD=a-password",
]

pub fn play_with(more_settings: [Text], scene: fn()) {
  settings: List<Text> = [
    "SMTP={scenarios.mail_relay_address("smtp")}",
    "MAIL_FROM=app@example.com",
    "SITE_URL=https://app.example",
  ]

  scenarios.run(main, settings: settings + more_settings, scene)
}

pub fn day(text: Str) -> Date { Date.parse(text) else panic("that isn't a date") }
