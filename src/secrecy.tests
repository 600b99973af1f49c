// Until its visit is logged, a drawn kitchen sees nothing that an undrawn one wouldn't.
import server/scenarios { anonymous, served_routes }
import server/two_worlds
import ./access { try_hard_writes }
import ./archive
import ./conflicts
import ./logbook
import ./main { play }
import ./people
import ./visits
import ./helpers/accounts { signed_in }
import ./helpers/cast { Chef, chefs, day, inspection, march, pairs, run_draw }

with scenarios

// These would end the session or send mail, and twins.tests has the one that waits for changes.
const skipped_routes: [Str] = ["/_calls/sign_out", "/_calls/live", "/_calls/reset/"]

// Everything that `curious` can get out of the server. They try every route, including any that's
// added later, on every kitchen. Then they declare each conflict, take it back, and look again.
fn snoop(curious: Chef, group: [Chef]) -> List<Text> {
  var heard = call_everything(curious, group)
  for other in group {
    writes = [
      curious.client.new_call(Server.logbook.log_inspection(march, other.id, inspection([]))),
      curious.client.new_call(
        Server.logbook.log_no_entry(march, other.id, day("2027-03-01"), "No")
      ),
      curious.client.new_call(Server.conflicts.declare(other.id, :other, "")),
      curious.client.new_call(Server.conflicts.take_back(other.id)),
    ]

    for write in writes { heard.push(write.send().body) }
    heard.append(call_everything(curious, group))
  }

  heard
}

fn call_everything(curious: Chef, group: [Chef]) -> List<Text> {
  var bodies: List<Text> = [`{}`, `{"month":"2027-03"}`]
  for other in group {
    bodies.push("\{\"kitchen_id\":\"{other.id}\"}")
    bodies.push("\{\"month\":\"2027-03\",\"kitchen_id\":\"{other.id}\"}")
  }

  var heard = List<Text>()
  for (method, path) in served_routes() {
    if method != "POST" or skipped_routes.any(prefix => path.starts_with(prefix)) { continue }
    for body in bodies {
      reply = curious.client.post(path, body)
      heard.push("{path} {reply.status()} {reply.body}")
    }
  }

  heard
}

// Ids and the seal are random, so they differ between any two servers.
fn without_randomness(heard: Str, group: [Chef], admin_id: Str, seal: Str) -> Text {
  var plain = heard.replace(seal, "SEAL").replace(admin_id, "ADMIN")
  for chef in group { plain = plain.replace(chef.id, chef.name) }
  plain
}

// Draws a round on a new server. Unless Ann is to visit, this gives whether her kitchen was drawn,
// and all that she can find out.
fn anns_world(is_coordinator: Bool) -> (Bool, List<Text>)? {
  var outcome: (Bool, List<Text>)? = none
  play(() => {
    var group = chefs(3)
    admin = signed_in("admin")
    if is_coordinator {
      admin.send(Server.people.set_role(group[0].id, :coordinator))
    }

    group[0].client = signed_in("Ann")
    run_draw(march)
    pair = copy pairs(group)[0]
    if pair.visitor.name == "Ann" { return }

    seal = admin.send(Server.archive.record(march)).summary.seal
    admin_id = copy admin.send(Server.people.list())[0].id
    heard = snoop(group[0], group).map(it => without_randomness(it, group, admin_id, seal))
    outcome = (pair.host.name == "Ann", heard)
  })

  outcome
}

test "every reply to a kitchen is the same whether or not it was drawn, even to a coordinator's" {
  set_time_limit(3m)
  is_coordinator = each(false, true)
  var heard_if_drawn = Map<Bool, List<Text>>()
  while heard_if_drawn.size < 2 {
    if anns_world(is_coordinator) is some((is_drawn, heard)) { heard_if_drawn[is_drawn] = heard }
  }

  (drawn, undrawn) = (heard_if_drawn.get(true) else never, heard_if_drawn.get(false) else never)
  expect drawn.any(reply => reply.starts_with("/_calls/odds/mine 200"))
  expect drawn.any(reply => reply.starts_with("/_calls/history/of_kitchen 200"))
  expect drawn.size == undrawn.size
  for i, reply in drawn { expect reply == undrawn[i] }
}

test "neither the kitchen nor the coordinator can tell that its visitor has withdrawn" {
  set_time_limit(5m)
  two_worlds.run(play, worlds => {
    group = chefs(3)
    run_draw(march)
    pair = copy pairs(group)[0]
    outsiders = [copy pair.host.client, signed_in("admin"), anonymous()]
    _ = worlds.secretly(owner: pair.visitor.client, outsiders: outsiders, () => {
      pair.visitor.client.post_call(Server.visits.withdraw(march, pair.host.id))
    })

    try_hard_writes(outsiders, pair.host.id)
  })
}
