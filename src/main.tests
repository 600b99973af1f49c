// Scenes run the real main on a simulated network, disk and clock.
import server/scenarios
import ./people { invited }  // so that stet eval has it

// Starts the server and runs a scene.
pub fn play(scene: fn()) { play_in("UTC0", scene) }

pub fn play_in(time_zone: Str, scene: fn()) { run_server(time_zone, [], scene) }

fn run_server(time_zone: Str, files: [(Str, [u8])], scene: fn()) {
  settings: [Str] = [
    "ADMIN_EMAIL=admin@example.com",
    "ADMIN_PASSWORD=a-password",
    "SMTP={scenarios.mail_relay_address("smtp")}",
    "TZ={time_zone}",
    "MAIL_FROM=app@example.com",
    "SITE_URL=https://app.example",
  ]

  scenarios.run(main, settings: settings, files: files, scene)
}

// Starts the server on what the release before deadlines saved, in a scene on 1 March. Ann, Bo and
// Cy registered, March's draw sent Ann to Bo, and she logged a critical finding for pests and a
// minor one for dates. Bo reported the minor's fix as "Done".
pub fn play_on_old_data(scene: fn()) {
  run_server("UTC0", [("data/state.0", old_state_0), ("data/state.1", old_state_1)], scene)
}

const old_state_0: [u8] = embed "../test/before_deadlines/state.0"
const old_state_1: [u8] = embed "../test/before_deadlines/state.1"
