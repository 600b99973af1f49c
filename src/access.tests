import server/access_test { Customer }
import server/scenarios { anonymous }
import server/two_worlds
import ./account { signed_in }
import ./kitchens { KitchenDetails }
import ./main { play }
import ./people { invited }

// This fails if a user can see or change what's another's, or use what's only for staff. It finds
// each export by itself, so keep it when you replace the example. If the app is meant to share
// something, list that here.
test "each route keeps users apart" with scenarios {
  set_time_limit(5m)
  access_test.run(play, set_up_users, [
    :shared("/_calls/reset/*"),
    :shared_reply("/_calls/directory/list"),
    :shared_reply("/_calls/rounds/*"),
    :shared("/_calls/archive/*"),
    :shared_reply("/_calls/odds/mine"),                  // It has the total of everyone's lots.
    :shared_input("/_calls/conflicts/*", "kitchen_id"),  // A member may name any kitchen.
  ])
}

// The test above lets a `:shared` route send anything. This one plays a scene twice, changing only
// a secret, and fails if any route then sends an outsider something different. Copy it for each
// thing that your app hides, such as a private title or a bid.
test "only a coordinator can tell what a member's email address is" with scenarios {
  set_time_limit(5m)
  two_worlds.run(play, worlds => {
    (admin, (bo, _)) = (signed_in("admin"), invited("bo"))
    _ = worlds.secretly_either(
      owner: admin,
      outsiders: [bo, anonymous()],
      () => admin.post_call(Server.people.invite("Ann", "ann@example.com")),
      () => admin.post_call(Server.people.invite("Ann", "amy@example.com")),
    )
  })
}

const members_only =
  "/_calls/* except /_calls/account/sign_in /_calls/reset/* /_calls/session /_calls/sign_out"

// This is called for each of two users, on one server. If the test can't make an export work, it
// prints a line to add here, and a release waits for that.
fn set_up_users(name: Str) -> Customer {
  ((user, _), admin) = (invited(name), signed_in("admin"))
  (signed_out, _) = invited("old-{name}")
  expect signed_out.post("/_calls/sign_out", "").status() == 204
  (deposed, deposed_id) = invited("deposed-{name}", :coordinator)
  admin.send(Server.people.set_disabled(deposed_id, true))
  (leaver, leaver_id) = invited("left-{name}")
  details = KitchenDetails { name, address: "{name} Lane" }
  user.send(Server.kitchens.register(details))
  leaver.send(Server.kitchens.register(KitchenDetails { name: "left-{name}", address: "Far away" }))
  Customer {
    people: [user],
    staff: [copy admin],
    staff_only: ["/_calls/people/*", "/_calls/draw/*"],
    refused: [(signed_out, "/_calls/account/me"), (deposed, members_only)],
    leavers: [(leaver, admin.new_call(Server.people.set_disabled(leaver_id, true)))],
  }
}
