import tasks
import test_tabs { css }
import server/scenarios
import ../share/handovers { Handover }
import ./conflicts
import ./logbook { Inspection }
import ./main { play }
import ./archive
import ./helpers/accounts { signed_in }
import ./helpers/cast {
  Pair, april, bystander, chef, chefs, day, days_later, inspection, march, pairs, rig_draw,
  rig_visits, run_draw, set_disabled, visits_in, withdraw_from,
}
import ./helpers/story { Story }

with scenarios

fn names(sent: [Pair]) -> List<Text> { sent.map(pair => "{pair.visitor.name} to {pair.host.name}") }

test "a withdrawal replaces that visitor, and nothing else" {
  play(() => {
    group = chefs(7)
    run_draw(march)
    before = pairs(group)
    withdraw_from(before[0])
    after = pairs(group)
    expect after[0].host == before[0].host and after[0].visitor != before[0].visitor
    expect after[1..] == before[1..]
    expect withdraw_from(before[0]) fails e and e.kind is :not_found
  })
}

test "every visitor withdraws at once, and the same kitchens are still to be visited" {
  play(() => {
    group = chefs(7)
    run_draw(march)
    before = pairs(group)
    simulate(only: [], () => { _ = tasks.map_index(3, i => withdraw_from(before[i])) })
    after = pairs(group)
    expect after.size == 3
    for i, pair in after {
      expect pair.host == before[i].host and pair.visitor != before[i].visitor
    }
  })
}

test "only its visitor can withdraw from a visit" {
  play(() => {
    group = chefs(3)
    run_draw(march)
    pair = copy pairs(group)[0]
    for other in [copy pair.host.client, bystander(group, pair).client, signed_in("admin")] {
      expect other.send(Server.visits.withdraw(march, pair.host.id)) fails e
        and e.kind is :not_found
    }

    expect pairs(group) == [pair]
  })
}

test "a visitor is replaced when they declare a conflict, and not when the kitchen does" {
  play(() => {
    group = chefs(3)
    run_draw(march)
    pair = copy pairs(group)[0]
    Pair { visitor, host, .. } = pair
    if each(true, false) {
      host.client.send(Server.conflicts.declare(visitor.id, :other, ""))
      expect pairs(group) == [pair]
    }

    visitor.client.send(Server.conflicts.declare(host.id, :other, ""))
    expect pairs(group) == [Pair { month: march, visitor: bystander(group, pair), host }]
  })
}

test "a visit that its visitor gives up isn't passed on across the kitchen's conflict" {
  play(() => {
    group = chefs(3)
    rig_visits(march, group, [("Ann", "Bo")])
    [ann, bo, cy] = group else never
    bo.client.send(Server.conflicts.declare(cy.id, :other, ""))
    ann.client.send(Server.conflicts.declare(bo.id, :other, ""))
    expect pairs(group).is_empty()
    bo.client.send(Server.conflicts.take_back(cy.id))
    expect visits_in(march, group) == ["Cy to Bo"]
  })
}

test "a late visitor isn't given the visit afresh across the kitchen's conflict" {
  play(() => {
    var group = chefs(3)
    rig_visits(march, group, [("Ann", "Bo")])
    is_opposed = each(false, true)
    for other in group.filter(it => it.name == "Cy" or (it.name == "Ann" and is_opposed)) {
      group[1].client.send(Server.conflicts.declare(other.id, :other, ""))
    }

    group = days_later(31, group)
    expect visits_in(march, group) == ["Ann to Bo"]
    rig_draw(april, group, ["Cy"])
    expect visits_in(march, group) == if is_opposed { [] } else { ["Ann to Bo"] }
  })
}

test "a visitor who has left is replaced at the next draw, even if the visit isn't due yet" {
  play(() => {
    var group = days_later(20, chefs(4))
    run_draw(march)
    before = pairs(group)
    leaver = copy before[0].visitor
    set_disabled(leaver, true)
    staying = days_later(11, group.filter(it => it.id != leaver.id))
    run_draw(april)
    hosts = staying
      .flat_map(member => member.client.send(Server.visits.mine()))
      .filter(it => it.month == march)
      .map(it => copy it.kitchen_id)
    expect hosts.sorted() == before.map(pair => copy pair.host.id).sorted()
  })
}

test "a round says that a left-out visitor left the group, unless they had run out of time" {
  (drawn_after, why) = each((20, Handover.left_group), (0, Handover.overdue))
  play(() => {
    first = days_later(drawn_after, chefs(3))
    rig_visits(march, first, [("Ann", "Bo")])
    set_disabled(first[0], true)
    group = days_later(31 - drawn_after, first[1..] + [chef("Di")])
    rig_draw(april, group, ["Di"])
    [bo, cy, _] = group else never
    cy.client.send(Server.logbook.log_no_entry(march, bo.id, day("2027-04-01"), "Shut"))
    opened = cy.client.send(Server.archive.record(march)).opened else never
    expect opened.visits[0].handovers == [why]
  })
}

test "a visit that nobody can make waits, and goes to a new kitchen once that's been in a draw" {
  play(() => {
    var group = chefs(3)
    run_draw(march)
    host = copy pairs(group)[0].host
    for _ in 0..2 { withdraw_from(pairs(group)[0]) }
    group.push(chef("Di"))
    expect pairs(group).is_empty()

    // Otherwise those who withdrew would be asked again.
    for other in group.filter(it => it.id != host.id and it.name != "Di") {
      other.client.send(Server.conflicts.declare(host.id, :other, ""))
    }

    group = days_later(31, group)
    run_draw(april)
    expect names(pairs(group).filter(it => it.month == march)) == ["Di to {host.name}"]
  })
}

test "a visit that waits on a swap gets its visitor as soon as the other is logged" {
  play(() => {
    var group = days_later(19, chefs(3))
    rig_visits(march, group, [("Ann", "Bo")])
    group[0].client.send(Server.conflicts.declare(group[2].id, :other, ""))
    group = days_later(12, group)
    rig_draw(april, group, ["Ann"])
    expect names(pairs(group)) == ["Ann to Bo"]

    (today, bo_id) = (day("2027-04-01"), copy group[1].id)
    group[0].client.send(
      each(
        Server.logbook.log_inspection(march, bo_id, Inspection {
          ..inspection([]),
          visited_on: today,
        }),
        Server.logbook.log_no_entry(march, bo_id, today, "Shut"),
      )
    )

    expect visits_in(april, group) == ["Bo to Ann"]
  })
}

test "a visit that everyone has declined is offered again at the next draw" {
  play(() => {
    group = chefs(3)
    run_draw(march)
    host = copy pairs(group)[0].host
    for _ in 0..2 { withdraw_from(pairs(group)[0]) }
    in_april = days_later(31, group)
    run_draw(april)
    expect pairs(in_april).filter(it => it.month == march).map(it => copy it.host.id) == [host.id]
  })
}

test "a visit is due in 21 days, and passes to another chef if it's overdue at the next draw" {
  play(() => {
    var group = chefs(3)
    run_draw(march)
    first = copy pairs(group)[0]
    group = days_later(21, group)
    on_time = copy pairs(group)[0].visitor.client.send(Server.visits.mine())[0]
    expect "{on_time.due_on}" == "2027-03-22" and not on_time.is_overdue
    group = days_later(1, group)
    expect pairs(group)[0].visitor.client.send(Server.visits.mine())[0].is_overdue

    group = days_later(9, group)
    run_draw(april)
    expect names(pairs(group).filter(it => it.month == march))
      == ["{bystander(group, first).name} to {first.host.name}"]
  })
}

test "a visit stays with its visitor through a draw on the day that it's due" {
  play(() => {
    var group = days_later(10, chefs(3))
    run_draw(march)
    before = names(pairs(group))
    group = days_later(21, group)
    run_draw(april)
    expect names(pairs(group).filter(it => it.month == march)) == before
  })
}

test "disabling a drawn kitchen's member doesn't get it off its visit" {
  play(() => {
    group = chefs(3)
    run_draw(march)
    pair = copy pairs(group)[0]
    set_disabled(pair.host, true)
    expect pair.visitor.client.send(Server.visits.mine()).map(it => it.has_left) == [true]
  })
}

// ## Through the page

// The badge on Ann's home page, and then her sheet's label for the due day, and its note.
fn directions(story: Story) -> List<Text> {
  tab = story.ann.client.open_tab("/")
  badge = tab.texts(css(".assignment .badge"))
  tab.click("Open the sheet for Bo's Kitchen")
  shown = badge + tab.texts(css(".facts dt"))[2..] + tab.texts(css(".note"))
  tab.close()
  shown
}

test "a visitor is told when a visit is late, unless its kitchen has left" with test_tabs {
  play(() => {
    var story = Story()
    story.go_to("2027-03-22")
    expect directions(story) == [
      "Due Mar 22",
      "Go by",
      "Don't ring ahead. They don't know that you're coming, and nor does the coordinator.",
    ]

    story.go_to("2027-03-23")
    expect directions(story) == [
      "Was due Mar 22",
      "Was due by",
      "This visit is late. Unless you log it before the next draw, it will pass to another chef.",
    ]

    set_disabled(story.bo, true)
    expect directions(story) == [
      "Was due Mar 22",
      "Was due by",
      "This kitchen has left the group since the draw. If there's nothing to inspect, log that you couldn't get in, so that the round can finish.",
    ]
  })
}
