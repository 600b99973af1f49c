import calls { Edit }
import server/access_test { Customer }
import server/scenarios { TestClient, anonymous, wait }
import server/two_worlds
import ./account { signed_in }
import ./cast { Chef, Pair, april, bystander, chef, chefs, inspection, march, pairs, run_draw }
import ./conflicts
import ./draw
import ./findings { FindingId }
import ./kitchens { KitchenDetails }
import ./logbook
import ./main { play }
import ./people { invited }
import ./visits

// This fails if a user can see or change what's another's, or use what's only for staff. It finds
// each export by itself, and the list has what the app is meant to share.
test "each route keeps users apart" with scenarios {
  set_time_limit(5m)
  access_test.run(play, set_up_users, [
    :shared("/_calls/reset/*"),
    :shared_reply("/_calls/directory/list"),
    :shared_reply("/_calls/rounds/*"),
    :shared("/_calls/archive/*"),
    :shared_reply("/_calls/odds/mine"),                  // It has the total of everyone's lots.
    :shared_input("/_calls/conflicts/*", "kitchen_id"),  // A member may name any kitchen.

    // These need a round, which can't be drawn once for each user. The scenes below, and those in
    // each route's own tests, try them as the kitchen, a bystander and the coordinator.
    :untested("/_calls/visits/*"),
    :untested("/_calls/logbook/*"),
    :untested("/_calls/findings/*"),
  ])
}

// The test above lets a `:shared` route send anything. Each of these plays a scene twice, changing
// only a secret, and fails if any route then sends an outsider something different.
test "only a coordinator can tell what a member's email address is" with scenarios {
  set_time_limit(5m)
  two_worlds.run(play, worlds => {
    (admin, (bo, _)) = (signed_in("admin"), invited("bo"))
    _ = worlds.secretly_either(
      owner: admin,
      outsiders: [bo, anonymous()],
      () => admin.post_call(Server.people.invite("Ann", "ann@example.com")),
      () => admin.post_call(Server.people.invite("Ann", "amy@example.com")),
    )

    try_hard_writes([bo, anonymous()], "nobody")
  })
}

test "only its declarer can tell why there's a conflict" with scenarios {
  set_time_limit(5m)
  two_worlds.run(play, worlds => {
    (ann, bo, admin) = (chef("Ann"), chef("Bo"), signed_in("admin"))
    _ = worlds.secretly_either(
      owner: ann.client,
      outsiders: [copy bo.client, copy admin],
      () => ann.client.post_call(Server.conflicts.declare(bo.id, :dispute, "Unpaid")),
      () => ann.client.post_call(Server.conflicts.declare(bo.id, :personal, "Cousin")),
    )

    try_hard_writes([copy bo.client, admin], ann.id)
  })
}

test "a bystander can't tell what was found in a kitchen" with scenarios {
  set_time_limit(5m)
  two_worlds.run(play, worlds => {
    group = chefs(3)
    run_draw(march)
    Pair { visitor, host, .. } = copy pairs(group)[0]
    outsider = bystander(group, Pair { month: march, visitor, host }).client
    _ = worlds.secretly_either(
      owner: host.client,
      outsiders: [copy outsider],
      () => visitor.client.post_call(Server.logbook.log_inspection(march, host.id, inspection([
        (:pests, :major),
      ]))),
      () => visitor.client.post_call(Server.logbook.log_inspection(march, host.id, inspection([
        (:dates, :major),
      ]))),
    )

    try_hard_writes([outsider], host.id)
  })
}

// two_worlds can't make up the arguments for these by itself.
pub fn try_hard_writes(outsiders: [TestClient], kitchen_id: Str) {
  finding = FindingId { month: march, kitchen_id, question: :pests }
  for outsider in outsiders {
    _ = outsider.post_call(Server.logbook.log_inspection(march, kitchen_id, inspection([])))
    _ = outsider.post_call(Server.findings.report_fix(finding, "Done"))
    _ = outsider.post_call(Server.draw.this_month(march))
    _ = outsider.post_call(Server.account.rename(Edit.of("Nobody", "Somebody")))
  }
}

test "a member who has left can't use what they had as a visitor" with scenarios {
  play(() => {
    group = chefs(4)
    run_draw(march)
    pair = copy pairs(group)[0]
    signed_in("admin").send(Server.people.set_disabled(pair.visitor.id, true))
    briefing = Server.visits.briefing(march, pair.host.id)
    expect pair.visitor.client.send(briefing) fails e and e.kind is :signed_out

    wait(24h * 31)
    run_draw(april)
    signed_in("admin").send(Server.people.set_disabled(pair.visitor.id, false))
    expect signed_in(pair.visitor.name).send(briefing) fails e and e.kind is :not_found
  })
}

const members_only =
  "/_calls/* except /_calls/account/sign_in /_calls/reset/* /_calls/session /_calls/sign_out"

// This is called for each of two users, on one server. If the test can't make an export work, it
// prints a line to add here, and a release waits for that.
fn set_up_users(name: Str) -> Customer {
  ((user, _), admin) = (invited(name), signed_in("admin"))
  (signed_out, _) = invited("old-{name}")
  expect signed_out.post("/_calls/sign_out", "").status() == 204
  (deposed, deposed_id) = invited("deposed-{name}", :coordinator)
  admin.send(Server.people.set_disabled(deposed_id, true))
  (leaver, leaver_id) = invited("left-{name}")
  details = KitchenDetails { name, address: "{name} Lane" }
  user.send(Server.kitchens.register(details))
  leaver.send(Server.kitchens.register(KitchenDetails { name: "left-{name}", address: "Far away" }))
  Customer {
    people: [user],
    staff: [copy admin],
    staff_only: ["/_calls/people/*", "/_calls/draw/*"],
    refused: [(signed_out, "/_calls/account/me"), (deposed, members_only)],
    leavers: [(leaver, admin.new_call(Server.people.set_disabled(leaver_id, true)))],
  }
}
