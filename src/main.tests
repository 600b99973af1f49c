// Scenes run the real main on a simulated network, disk and clock.
import server/scenarios
import ./helpers/accounts { invited }  // so that stet eval has it

// Starts the server and runs a scene.
pub fn play(scene: fn()) { play_in("UTC0", scene) }

pub fn play_in(time_zone: Str, scene: fn()) { run_server(time_zone, [], 0s, scene) }

fn run_server(time_zone: Str, files: [(Str, [u8])], starts_after: Duration, scene: fn()) {
  settings: [Str] = [
    "ADMIN_EMAIL=admin@example.com",
    "ADMIN_PASSWORD=a-password",
    "SMTP={scenarios.mail_relay_address("smtp")}",
    "TZ={time_zone}",
    "MAIL_FROM=app@example.com",
    "SITE_URL=https://app.example",
  ]

  scenarios.run(main, autostart: starts_after == 0s, settings: settings, files: files, () => {
    if starts_after > 0s {
      scenarios.wait(starts_after)
      scenarios.start([])
      scenarios.wait(10s)  // A new release tests the saved rows before it listens.
    }

    scene()
  })
}

// Starts the server on what the release before deadlines saved, in a scene on 1 March. Ann, Bo and
// Cy registered, March's draw sent Ann to Bo, and she logged a critical finding for pests and a
// minor one for dates. Bo reported the minor's fix as "Done".
pub fn play_on_old_data(scene: fn()) {
  run_server("UTC0", [("data/state.0", old_state_0), ("data/state.1", old_state_1)], 0s, scene)
}

const old_state_0: [u8] = embed "../test/before_deadlines/state.0"
const old_state_1: [u8] = embed "../test/before_deadlines/state.1"

// Starts the server at noon on 5 April, on what was saved before rounds kept who was left out.
// Ann, Bo, Cy, Di, Ed and Flo registered on 1 March. Di was disabled just for March's draw and for
// April's, and Ed for good between them. April's draw sent Ann to Bo and Flo to Ann, and their
// mails were given up in an outage. On 5 April Flo was disabled, and Gus registered and was
// disabled.
pub fn play_before_absences(scene: fn()) {
  files: [(Str, [u8])] = [("data/state.0", before_absences_0), ("data/state.1", before_absences_1)]
  run_server("UTC0", files, 24h * 35 + 3h, scene)
}

const before_absences_0: [u8] = embed "../test/before_absences/state.0"
const before_absences_1: [u8] = embed "../test/before_absences/state.1"

// Starts the server at 10:00 on 1 March, on what the first release saved. Ann, Bo and Cy
// registered, and March's draw sent Ann to Cy. Di then registered, and got that visit when Ann and
// Bo withdrew, though she has been in no drum.
pub fn play_on_first_release(scene: fn()) {
  files: [(Str, [u8])] = [("data/state.0", first_release_0), ("data/state.1", first_release_1)]
  run_server("UTC0", files, 1h, scene)
}

const first_release_0: [u8] = embed "../test/first_release/state.0"
const first_release_1: [u8] = embed "../test/first_release/state.1"
