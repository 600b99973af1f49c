// What becomes of a visit that the first release gave to a chef who has been in no drum.
import test_tabs { css }
import server/scenarios
import ./archive
import ./conflicts
import ./helpers/cast { Chef, april, days_later, inspect, march, pairs, rig_draw, visits_in }
import ./helpers/earlier_releases { play_on_first_release }

with scenarios

fn declare(member: Chef, other: Chef) {
  member.client.send(Server.conflicts.declare(other.id, :other, ""))
}

test "Di keeps her visit through other people's conflicts, and logs it" with test_tabs {
  play_on_first_release(group => {
    [ann, bo, cy, di] = group else never
    declare(ann, bo)
    expect visits_in(march, group) == ["Di to Cy"]
    declare(cy, di)
    expect visits_in(march, group) == ["Di to Cy"]

    inspect(pairs(group)[0], [(:pests, :critical)])
    tab = cy.client.open_tab("/findings/2027-03/{cy.id}")
    expect tab.texts(css(".finding .badge")) == ["Critical"]
    expect tab.is_visible("The kitchen had declared a conflict with its visitor.")
  })
}

test "Di loses it by her own conflict, and isn't given it again until she's been in a draw" {
  play_on_first_release(chefs => {
    var group = copy chefs
    [ann, bo, cy, di] = chefs else never
    declare(di, cy)
    expect pairs(group).is_empty()
    expect ann.client.send(Server.archive.record(march)).opened is none
    di.client.send(Server.conflicts.take_back(cy.id))
    expect pairs(group).is_empty()

    group = days_later(31, group)
    rig_draw(april, group, [copy ann.name, copy bo.name])
    expect visits_in(march, group) == ["Di to Cy"]
    inspect(pairs(group).first_where(it => it.month == march) else never, [])
    opened = group[0].client.send(Server.archive.record(march)).opened else never
    expect opened.visits[0].handovers == [:withdrew, :withdrew, :visitor_declared]
  })
}
