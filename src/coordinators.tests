// A coordinator decides who has an account, but can't use that to choose or see a sealed visit.
// "Puppet" is a second account of their own.
import test_tabs { css }
import server/scenarios
import ./archive
import ./conflicts
import ./logbook
import ./main { play }
import ./people
import ./visits
import ./helpers/accounts { signed_in }
import ./helpers/cast {
  Chef, april, bystander, chef, chefs, chefs_named, day, days_later, march, may, pairs, rig_draw,
  rig_visits, run_draw, set_disabled, signed_in_again, visits_in, withdraw_from,
}
import ./helpers/earlier_releases { play_before_one_queue }

with scenarios

fn who_visits_whom(group: [Chef]) -> List<Text> {
  pairs(signed_in_again(group)).map(pair => "{pair.visitor.name} to {pair.host.name}")
}

test "a coordinator gains no visits by disabling the other chefs" {
  play(() => {
    group = chefs(3)
    run_draw(march)
    pair = copy pairs(group)[0]
    third = bystander(group, pair)
    signed_in("admin").send(Server.people.set_role(third.id, :coordinator))
    coordinator = signed_in(third.name)
    coordinator.send(Server.people.set_disabled(pair.visitor.id, true))
    expect coordinator.send(Server.visits.mine()).is_empty()

    coordinator.send(Server.people.set_disabled(pair.visitor.id, false))
    expect signed_in(pair.visitor.name).send(Server.visits.mine()).size == 1
  })
}

test "nor does a second account, whether it joined before the draw or after" {
  play(() => {
    group = chefs(9)
    early = if each(true, false) { some(chef("Puppet")) } else { none }
    run_draw(march)
    puppet = (copy early) else chef("Puppet")
    before = who_visits_whom(group + [copy puppet])
    expect before.size == if early is none { 3 } else { 4 }

    held = puppet.client.send(Server.visits.mine())
    for member in group { set_disabled(member, true) }
    expect puppet.client.send(Server.visits.mine()).map(it => copy it.kitchen_id)
      == held.map(it => copy it.kitchen_id)
    for member in group { set_disabled(member, false) }
    expect who_visits_whom(group + [puppet]) == before
  })
}

test "a drawn coordinator can't steer their own visit to a new account by ruling out every chef" {
  play(() => {
    group = chefs(3)
    run_draw(march)
    pair = copy pairs(group)[0]
    host = pair.host
    signed_in("admin").send(Server.people.set_role(host.id, :coordinator))
    puppet = chef("Puppet")
    for other in group.filter(it => it.id != host.id) {
      signed_in(host.name).send(Server.conflicts.declare(other.id, :other, ""))
    }

    withdraw_from(pair)
    expect puppet.client.send(Server.visits.mine()).is_empty()
  })
}

test "a coordinator can't choose a replacement by disabling the other candidates" {
  play(() => {
    group = chefs(3)
    run_draw(march)
    pair = copy pairs(group)[0]
    (third, puppet) = (bystander(group, pair), chef("Puppet"))
    set_disabled(third, true)
    withdraw_from(pair)
    set_disabled(third, false)
    expect who_visits_whom(group + [puppet]) == ["{third.name} to {pair.host.name}"]
  })
}

test "a kitchen that's disabled just for the draw is missing from the round, for all to see" {
  play(() => {
    group = chefs(4)
    set_disabled(group[0], true)
    run_draw(march)
    set_disabled(group[0], false)
    expect signed_in("Ann").send(Server.archive.record(march)).kitchens
      == ["Bo's Kitchen", "Cy's Kitchen", "Di's Kitchen"]
  })
}

// ## Across a draw

test "three spare accounts get none of the sealed visits by being all that's left at a draw"
    with test_tabs {
  play(() => {
    nine = days_later(30, chefs(9))
    run_draw(march)
    joined = [chef("Puppet1"), chef("Puppet2"), chef("Puppet3")]
    for member in nine { set_disabled(member, true) }
    puppets = days_later(1, joined)
    run_draw(april)
    for is_declaring in [true, false] {
      for puppet in puppets {
        for other in (nine + puppets).filter(it => it.id != puppet.id) {
          expect puppets.all(
            it => it.client.send(Server.visits.mine()).all(held => held.month == april)
          )
          declaring = Server.conflicts.declare(other.id, :other, "")
          puppet.client.send(
            if is_declaring { declaring } else { Server.conflicts.take_back(other.id) }
          )
        }
      }
    }

    expect visits_in(march, puppets).is_empty()
    (nine_names, puppet_names) =
      (nine.map(it => "{it.name}'s Kitchen"), puppets.map(it => "{it.name}'s Kitchen"))
    tab = puppets[0].client.open_tab("/rounds/2027-04")
    expect tab.texts(css(".stamp")) == ["Sealed"]
    expect tab.texts(css("#came-in li")) == puppet_names
      and tab.texts(css("#left-out li")) == nine_names
    tab.close()

    for member in nine { set_disabled(member, false) }
    everyone = days_later(30, nine + puppets)
    run_draw(may)
    expect visits_in(march, everyone).size == 3
    in_may = everyone[0].client.open_tab("/rounds/2027-05")
    expect in_may.texts(css("#came-in li")) == nine_names and in_may.count(css("#left-out li")) == 0
  })
}

test "a left-out visitor's visit goes neither to a newcomer nor to whoever disabled them" {
  play(() => {
    // If March is drawn on the 1st, Ann is also late.
    first = days_later(each(30, 0), chefs(4))
    signed_in("admin").send(Server.people.set_role(first[3].id, :coordinator))
    rig_visits(march, first, [("Cy", "Ann"), ("Ann", "Bo")])
    today = first[2].client.send(Server.visits.briefing(march, first[0].id)).today
    first[2].client.send(Server.logbook.log_no_entry(march, first[0].id, today, "Shut"))
    signed_in("Di").send(Server.people.set_disabled(first[0].id, true))

    var group = days_later(32 - today.day, first[1..] + [chef("Ed")])
    rig_draw(april, group, ["Di", "Ed"])
    expect visits_in(march, group) == ["Cy to Bo"]
    group[1].client.send(Server.visits.withdraw(march, group[0].id))
    expect visits_in(march, group).is_empty()

    // At the following draw it's open to them both.
    group = days_later(30, group)
    (free, barred) = each((2, 3), (3, 2))
    group[barred].client.send(Server.conflicts.declare(group[0].id, :other, ""))
    for pair in pairs(group) {
      pair.visitor.client.send(
        Server.logbook.log_no_entry(april, pair.host.id, day("2027-04-01"), "Shut")
      )
    }

    run_draw(may)
    expect visits_in(march, group) == ["{group[free].name} to Bo"]
  })
}

test "a kitchen that an earlier release disabled still remembers by whom, and when" {
  play_before_one_queue(() => {
    group = days_later(29, chefs_named(["Bo", "Cy", "Di"]))
    [bo, cy, _] = group else never
    cy.client.send(Server.conflicts.declare(bo.id, :other, ""))
    rig_draw(april, group, ["Cy"])
    expect bo.client.send(Server.archive.record(april)).changes.left_out == ["Ann's Kitchen"]

    // Di is all that's left for Ann's visit to Bo, and she disabled Ann.
    expect visits_in(march, group).is_empty()
    cy.client.send(Server.conflicts.take_back(bo.id))
    expect visits_in(march, group) == ["Cy to Bo"]
  })
}
