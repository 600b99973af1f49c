import calls { Seen }
import server/access_test { Customer }
import server/scenarios { anonymous, move_clock, wait }
import server/two_worlds
import ../share/checklist { Grade, Question }
import ./conflicts
import ./findings { Case, FindingId }
import ./kitchens { KitchenDetails }
import ./logbook { Inspection }
import ./main { play }
import ./people
import ./state { Answer }
import ./visits
import ./helpers/accounts { invited, signed_in }
import ./helpers/cast {
  Chef, Pair, april, bystander, chef, chefs, inspection, march, may, pairs, run_draw, set_disabled,
  withdraw_from,
}
import ./helpers/snooping { try_hard_writes }

// This fails if a user can see or change what's another's, or use what's only for staff. It finds
// each export by itself, and the list has what the app is meant to share.
test "each route keeps users apart" with scenarios {
  set_time_limit(5m)
  access_test.run(play_with_open_rounds, set_up_users, [
    :shared("/_calls/reset/*"),
    :shared_reply("/_calls/directory/list"),
    :shared_reply("/_calls/rounds/*"),
    :shared("/_calls/archive/*"),
    :shared_reply("/_calls/odds/mine"),                  // It has the total of everyone's lots.
    :shared_input("/_calls/conflicts/*", "kitchen_id"),  // A member may name any kitchen.
  ])
}

// The test above lets a `:shared` route send anything. Each of these plays a scene twice, changing
// only a secret, and fails if any route then sends an outsider something different.
test "only a coordinator can tell what a member's email address is" with scenarios {
  set_time_limit(5m)
  two_worlds.run(play, worlds => {
    (admin, (bo, _)) = (signed_in("admin"), invited("bo"))
    _ = worlds.secretly_either(
      owner: admin,
      outsiders: [bo, anonymous()],
      () => admin.post_call(Server.people.invite("Ann", "ann@example.com")),
      () => admin.post_call(Server.people.invite("Ann", "amy@example.com")),
    )

    try_hard_writes([bo, anonymous()], "nobody")
  })
}

test "only its declarer can tell why there's a conflict" with scenarios {
  set_time_limit(5m)
  two_worlds.run(play, worlds => {
    (ann, bo, admin) = (chef("Ann"), chef("Bo"), signed_in("admin"))
    _ = chef("Cy")  // so that a round can be drawn
    _ = worlds.secretly_either(
      owner: ann.client,
      outsiders: [copy bo.client, copy admin],
      () => ann.client.post_call(Server.conflicts.declare(bo.id, :dispute, "Unpaid")),
      () => ann.client.post_call(Server.conflicts.declare(bo.id, :personal, "Cousin")),
    )

    try_hard_writes([copy bo.client, admin], ann.id)
  })
}

test "a bystander can't tell what was found in a kitchen" with scenarios {
  set_time_limit(5m)
  two_worlds.run(play, worlds => {
    group = chefs(3)
    run_draw(march)
    Pair { visitor, host, .. } = copy pairs(group)[0]
    outsider = bystander(group, Pair { month: march, visitor, host }).client
    _ = worlds.secretly_either(
      owner: host.client,
      outsiders: [copy outsider],
      () => visitor.client.post_call(Server.logbook.log_inspection(march, host.id, inspection([
        (:pests, :major),
      ]))),
      () => visitor.client.post_call(Server.logbook.log_inspection(march, host.id, inspection([
        (:dates, :major),
      ]))),
    )

    try_hard_writes([outsider], host.id)
  })
}

test "a member who has left can't use what they had as a visitor" with scenarios {
  play(() => {
    group = chefs(4)
    run_draw(march)
    pair = copy pairs(group)[0]
    set_disabled(pair.visitor, true)
    briefing = Server.visits.briefing(march, pair.host.id)
    expect pair.visitor.client.send(briefing) fails e and e.kind is :signed_out

    wait(24h * 31)
    run_draw(april)
    set_disabled(pair.visitor, false)
    expect signed_in(pair.visitor.name).send(briefing) fails e and e.kind is :not_found
  })
}

const members_only =
  "/_calls/* except /_calls/account/sign_in /_calls/reset/* /_calls/session /_calls/sign_out"

// A round can't be drawn once for each customer, so the rounds are drawn before either is set up.
// Each customer is a circle of three chefs, whose conflicts keep their visits within the circle.
fn play_with_open_rounds(scene: fn()) {
  play(() => {
    circles = access_test.names.map(name => [1, 2, 3].map(number => join_circle(name, number)))
    for one in circles[0] {
      for other in circles[1] {
        one.client.send(Server.conflicts.declare(other.id, :other, ""))
      }
    }

    var month = march
    run_draw(month)
    while access_test.names.any(name => pairs(circle(name)).size < 3) {
      move_clock(24h * 31)
      month = month.plus_months(1) else never
      run_draw(month)
    }

    scene()
  })
}

// A kitchen's name is public, so it doesn't have the customer's in it, and its address does.
fn join_circle(name: Str, number: Int) -> Chef {
  (client, id) = invited("{name}{number}")
  client.send(Server.kitchens.register(KitchenDetails {
    name: "Kitchen {id}",
    address: "{name} Row",
  }))

  Chef { name: "{name}{number}", id, client }
}

fn circle(name: Str) -> List<Chef> {
  signed_in("admin")
    .send(Server.people.list())
    .filter(it => it.name.starts_with(name) and it.name != name)
    .map(it => Chef { name: it.name, id: it.id, client: signed_in(it.name) })
}

// Sends each request that needs a visit or a finding, and leaves one of each to be found. It
// returns the inspection.
fn audit_within(name: Str, group: [Chef]) -> Pair {
  [inspected, shut_out, declined, ..] = pairs(group) else never
  (month, host, visitor) = (inspected.month, inspected.host, inspected.visitor.client)
  sheet = inspection(Question.all.map(question => (question, Grade.minor)))
  answers = sheet.answers.map(answer => Answer { ..answer, note: "Seen by {name}" })
  today = visitor.send(Server.visits.briefing(month, host.id)).today
  visitor.send(Server.logbook.log_inspection(month, host.id, Inspection {
    visited_on: today,
    answers,
    summary: name,
  }))

  shut_out.visitor.client.send(
    Server.logbook.log_no_entry(shut_out.month, shut_out.host.id, today, "{name} was shut")
  )
  withdraw_from(declined)

  for question in [Question.pests, :dates, :staff] {
    id = FindingId { month, kitchen_id: host.id, question }
    host.client.send(Server.findings.report_fix(id, "Fixed by {name}"))
    seen = Seen.of(Case { id, progress: :reported("Fixed by {name}") })
    if question is :pests { visitor.send(Server.findings.sign_off(seen)) }
    if question is :dates {
      visitor.send(Server.findings.send_back(seen, "Not by {name}"))
    }
  }

  inspected
}

// This is called for each of two users, on one server. If the test can't make an export work, it
// prints a line to add here, and a release waits for that.
fn set_up_users(name: Str) -> Customer {
  ((user, _), admin) = (invited(name), signed_in("admin"))
  (signed_out, _) = invited("old-{name}")
  expect signed_out.post("/_calls/sign_out", "").status() == 204
  (deposed, deposed_id) = invited("deposed-{name}", :coordinator)
  admin.send(Server.people.set_disabled(deposed_id, true))
  admin.send(Server.people.invite("asked-{name}", "asked-{name}@example.com"))
  group = circle(name)
  inspected = audit_within(name, group)
  user.send(Server.kitchens.register(KitchenDetails { name, address: "{name} Lane" }))

  // The test reads as the first of these, so that's the one who has a report and findings.
  leaver = inspected.visitor
  others = group.filter(it => it.id != inspected.host.id).map(it => copy it.client)
  Customer {
    people: [copy inspected.host.client] + others + [user],
    staff: [copy admin],
    staff_only: ["/_calls/people/*", "/_calls/draw/*"],
    refused: [(signed_out, "/_calls/account/me"), (deposed, members_only)],
    leavers: [(copy leaver.client, admin.new_call(Server.people.set_disabled(leaver.id, true)))],
  }
}
