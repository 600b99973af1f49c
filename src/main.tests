// Scenes run the real main on a simulated network, disk and clock.
import server/scenarios
import ./helpers/accounts { invited }  // so that stet eval has it

// Starts the server and runs a scene.
pub fn play(scene: fn()) { play_in("UTC0", scene) }

pub fn play_in(time_zone: Str, scene: fn()) { run_server(time_zone, [], 0s, scene) }

// `files` are on its disk before it starts.
pub fn run_server(time_zone: Str, files: [(Str, [u8])], starts_after: Duration, scene: fn()) {
  settings: [Str] = [
    "ADMIN_EMAIL=admin@example.com",
    "ADMIN_PASSWORD=a-password",
    "SMTP={scenarios.mail_relay_address("smtp")}",
    "TZ={time_zone}",
    "MAIL_FROM=app@example.com",
    "SITE_URL=https://app.example",
  ]

  scenarios.run(main, autostart: starts_after == 0s, settings: settings, files: files, () => {
    if starts_after > 0s {
      scenarios.wait(starts_after)
      scenarios.start([])
      scenarios.wait(10s)  // A new release tests the saved rows before it listens.
    }

    scene()
  })
}
