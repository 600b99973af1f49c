// Until its visit is logged, a drawn kitchen sees nothing that an undrawn one wouldn't.
import server/scenarios { anonymous }
import server/two_worlds
import ./conflicts
import ./logbook
import ./main { play }
import ./people
import ./visits
import ./helpers/accounts { signed_in }
import ./helpers/cast { Chef, chefs, day, inspection, march, pairs, run_draw }
import ./helpers/snooping { call_everything, try_hard_writes, without_randomness }

with scenarios

// Everything that `curious` can get out of the server. They try every route on every kitchen. Then
// they declare each conflict, take it back, and look again.
fn snoop(curious: Chef, group: [Chef]) -> List<Text> {
  var heard = call_everything(curious, group)
  for other in group {
    writes = [
      curious.client.new_call(Server.logbook.log_inspection(march, other.id, inspection([]))),
      curious.client.new_call(
        Server.logbook.log_no_entry(march, other.id, day("2027-03-01"), "No")
      ),
      curious.client.new_call(Server.conflicts.declare(other.id, :other, "")),
      curious.client.new_call(Server.conflicts.take_back(other.id)),
    ]

    for write in writes { heard.push(write.send().body) }
    heard.append(call_everything(curious, group))
  }

  heard
}

// Draws a round on a new server. Unless Ann is to visit, this gives whether her kitchen was drawn,
// and all that she can find out.
fn anns_world(is_coordinator: Bool) -> (Bool, List<Text>)? {
  var outcome: (Bool, List<Text>)? = none
  play(() => {
    var group = chefs(3)
    if is_coordinator {
      signed_in("admin").send(Server.people.set_role(group[0].id, :coordinator))
    }

    group[0].client = signed_in("Ann")
    run_draw(march)
    pair = copy pairs(group)[0]
    if pair.visitor.name == "Ann" { return }

    outcome = (pair.host.name == "Ann", without_randomness(snoop(group[0], group)))
  })

  outcome
}

test "every reply to a kitchen is the same whether or not it was drawn, even to a coordinator's" {
  set_time_limit(3m)
  is_coordinator = each(false, true)
  var heard_if_drawn = Map<Bool, List<Text>>()
  while heard_if_drawn.size < 2 {
    if anns_world(is_coordinator) is some((is_drawn, heard)) { heard_if_drawn[is_drawn] = heard }
  }

  (drawn, undrawn) = (heard_if_drawn.get(true) else never, heard_if_drawn.get(false) else never)
  expect drawn.any(reply => reply.starts_with("/_calls/odds/mine HTTP/1.1 200"))
  expect drawn.any(reply => reply.starts_with("/_calls/history/of_kitchen HTTP/1.1 200"))
  expect drawn.size == undrawn.size
  for i, reply in drawn { expect reply == undrawn[i] }
}

test "neither the kitchen nor the coordinator can tell that its visitor has withdrawn" {
  set_time_limit(5m)
  two_worlds.run(play, worlds => {
    group = chefs(3)
    run_draw(march)
    pair = copy pairs(group)[0]
    outsiders = [copy pair.host.client, signed_in("admin"), anonymous()]
    _ = worlds.secretly(owner: pair.visitor.client, outsiders: outsiders, () => {
      pair.visitor.client.post_call(Server.visits.withdraw(march, pair.host.id))
    })

    try_hard_writes(outsiders, pair.host.id)
  })
}
