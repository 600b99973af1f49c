// A coordinator decides who has an account, but can't use that to choose or see a sealed visit.
// "Puppet" is a second account of their own.
import server/scenarios
import ./account { signed_in }
import ./archive
import ./cast { Chef, Pair, bystander, chef, chefs, march, pairs, run_draw, withdraw_from }
import ./conflicts
import ./main { play }
import ./people
import ./visits

with scenarios

fn set_disabled(group: [Chef], is_disabled: Bool) {
  admin = signed_in("admin")
  for member in group {
    admin.send(Server.people.set_disabled(member.id, is_disabled))
  }
}

fn who_visits_whom(group: [Chef]) -> List<Text> {
  pairs(group.map(member => Chef { ..member, client: signed_in(member.name) }))
    .map(pair => "{pair.visitor.name} to {pair.host.name}")
}

test "a coordinator gains no visits by disabling the other chefs" {
  play(() => {
    group = chefs(3)
    run_draw(march)
    pair = copy pairs(group)[0]
    third = bystander(group, pair)
    signed_in("admin").send(Server.people.set_role(third.id, :coordinator))
    coordinator = signed_in(third.name)
    coordinator.send(Server.people.set_disabled(pair.visitor.id, true))
    expect coordinator.send(Server.visits.mine()).is_empty()

    coordinator.send(Server.people.set_disabled(pair.visitor.id, false))
    expect signed_in(pair.visitor.name).send(Server.visits.mine()).size == 1
  })
}

test "nor does a second account, whether it joined before the draw or after" {
  play(() => {
    group = chefs(9)
    early = if each(true, false) { some(chef("Puppet")) } else { none }
    run_draw(march)
    puppet = (copy early) else chef("Puppet")
    before = who_visits_whom(group + [copy puppet])
    expect before.size == if early is none { 3 } else { 4 }

    held = puppet.client.send(Server.visits.mine())
    set_disabled(group, true)
    expect puppet.client.send(Server.visits.mine()).map(it => copy it.kitchen_id)
      == held.map(it => copy it.kitchen_id)
    set_disabled(group, false)
    expect who_visits_whom(group + [puppet]) == before
  })
}

test "a drawn coordinator can't steer their own visit to a new account by shedding every chef" {
  play(() => {
    group = chefs(3)
    run_draw(march)
    host = copy pairs(group)[0].host
    signed_in("admin").send(Server.people.set_role(host.id, :coordinator))
    puppet = chef("Puppet")
    for other in group.filter(it => it.id != host.id) {
      signed_in(host.name).send(Server.conflicts.declare(other.id, :other, ""))
    }

    expect puppet.client.send(Server.visits.mine()).is_empty()
  })
}

test "a coordinator can't choose a replacement by disabling the other candidates" {
  play(() => {
    group = chefs(3)
    run_draw(march)
    pair = copy pairs(group)[0]
    (third, puppet) = (bystander(group, pair), chef("Puppet"))
    set_disabled([copy third], true)
    withdraw_from(pair)
    set_disabled([copy third], false)
    expect who_visits_whom(group + [puppet]) == ["{third.name} to {pair.host.name}"]
  })
}

test "a kitchen that's disabled just for the draw is missing from the round, for all to see" {
  play(() => {
    group = chefs(4)
    set_disabled(group[..1], true)
    run_draw(march)
    set_disabled(group[..1], false)
    expect signed_in("Ann").send(Server.archive.record(march)).kitchens
      == ["Bo's Kitchen", "Cy's Kitchen", "Di's Kitchen"]
  })
}
