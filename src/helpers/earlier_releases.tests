// Each of these starts the server on what an earlier release saved in a scene. They're in the order
// of the releases.
import ../main { run_server }
import ./cast { Chef, chefs_named, march }
import ./story { Story }

// At 10:00 on 1 March. Ann, Bo and Cy registered, and March's draw sent Ann to Cy. Di then
// registered, and got that visit when Ann and Bo withdrew, though she has been in no drum.
pub fn play_on_first_release(scene: fn(List<Chef>)) {
  play_on(first_release, 1h, () => scene(chefs_named(["Ann", "Bo", "Cy", "Di"])))
}

// At 10:00 on 1 March, on data from before findings had deadlines. Ann, Bo and Cy registered,
// March's draw sent Ann to Bo, and she logged a critical finding for pests and a minor one for
// dates. Bo reported the minor's fix as "Done".
pub fn play_before_deadlines(scene: fn(edit Story)) {
  play_on(before_deadlines, 1h, () => {
    var story = Story.of(chefs_named(["Ann", "Bo", "Cy"]), march.first_day())
    scene(edit story)
  })
}

// At noon on 5 April, on data from before rounds kept who was left out. Ann, Bo, Cy, Di, Ed and Flo
// registered on 1 March. Di was disabled just for March's draw and for April's, and Ed for good
// between them. April's draw sent Ann to Bo and Flo to Ann, and their mails were given up in an
// outage. On 5 April Flo was disabled, and Gus registered and was disabled.
pub fn play_before_absences(scene: fn()) { play_on(before_absences, 24h * 35 + 3h, scene) }

// At 10:00 on 3 March, on data from when mail about a visit had a queue of its own. On 1 March Ann,
// Bo, Cy and Di registered, and Di became a coordinator. The relay then went down, so the mail for
// the rest is still waiting. The draw sent Ann to Bo and Cy to Ann, Cy couldn't get in, and Di
// disabled Ann.
pub fn play_before_one_queue(scene: fn()) { play_on(before_one_queue, 49h, scene) }

const first_release = embed "../../test/first_release/"
const before_deadlines = embed "../../test/before_deadlines/"
const before_absences = embed "../../test/before_absences/"
const before_one_queue = embed "../../test/before_one_queue/"

fn play_on(saved: [(Str, [u8])], starts_after: Duration, scene: fn()) {
  paths = saved.map(((name, _)) => "data/{name}")
  var files = List<(Str, [u8])>()
  for i, (_, contents) in saved { files.push((paths[i], contents)) }
  run_server("UTC0", files, starts_after, scene)
}
