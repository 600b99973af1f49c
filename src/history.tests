import server/scenarios { TestClient, anonymous }
import ../share/checklist { Grade, Question }
import ./account { signed_in }
import ./cast {
  Chef, Pair, Story, april, chef, chefs, day, days_later, inspect, inspection, march, may, pairs,
  rig_draw, rig_visits,
}
import ./logbook { Inspection }
import ./main { play, play_on_old_data }
import ./old_data { old_story }
import ./people
import ./visits

with scenarios

// Whoever holds that round's visit to the host makes it today, and logs it.
fn visit_today(month: YearMonth, host: Chef, group: [Chef], faults: [(Question, Grade)]) {
  pair = pairs(group).first_where(it => it.month == month and it.host.id == host.id) else never
  visitor = pair.visitor.client
  visited_on = visitor.send(Server.visits.briefing(month, host.id)).today
  sheet = Inspection { ..inspection(faults), visited_on }
  visitor.send(Server.logbook.log_inspection(month, host.id, sheet))
}

// March and May draw Bo, and in April Cy's visitor can't get in. It's now 5 May.
fn after_three_rounds() -> Story {
  var story = Story()
  story.go_to("2027-03-05")
  story.log_march([(:cooking, :minor)])
  story.go_to("2027-04-01")
  rig_visits(april, story.group(), [("Ann", "Cy")], lots: [1, 2, 1])
  story.go_to("2027-04-06")
  story.ann.client.send(Server.logbook.log_no_entry(april, story.cy.id, story.today, "Shut"))
  story.go_to("2027-05-01")
  rig_draw(may, story.group(), ["Bo"], lots: [2, 4, 2])
  story.go_to("2027-05-04")
  visit_today(may, story.bo, story.group(), [])
  story.go_to("2027-05-05")
  story
}

fn own(member: Chef) -> History { member.client.send(Server.history.of_kitchen(member.id)) }

fn turnouts(member: Chef) -> List<Turnout> { own(member).lines.map(line => line.turnout) }

fn figures(history: History) -> List<Text> {
  history.lines.map(it => "{it.month}: {it.lots} of {it.total}, {it.chance.to_fixed(4)}")
}

fn tally(history: History) -> (Int, Int, Text) {
  (history.tally.times_drawn, history.tally.rounds, history.tally.expected.to_fixed(4))
}

test "a record keeps each draw's figures, whatever has happened since" {
  play(() => {
    var story = after_three_rounds()
    before = own(story.bo)
    expect figures(before)
      == ["2027-05: 4 of 8, 0.5000", "2027-04: 2 of 4, 0.5000", "2027-03: 1 of 3, 0.3333"]
    expect turnouts(story.bo)
      == [:inspected(day("2027-05-04"), 0), :not_drawn, :inspected(day("2027-03-05"), 1)]
    expect tally(before) == (2, 3, "1.3333")

    story.go_to("2027-05-06")
    story.report_fix(:cooking)
    story.sign_off(:cooking)
    _ = chef("Ed")
    story.go_to("2027-05-07")
    story.coordinator.send(Server.people.set_disabled(story.bo.id, true))
    expect story.coordinator.send(Server.history.of_kitchen(story.bo.id)) == before
  })
}

test "only its kitchen and the coordinators get a record, and not its visitor" {
  play(() => {
    story = Story.with_three_findings()
    asking = Server.history.of_kitchen(story.bo.id)
    expect story.coordinator.send(asking) == own(story.bo)
    expect anonymous().send(asking) fails e and e.kind is :signed_out
    for other in [copy story.ann, copy story.cy] {
      expect other.client.send(asking) fails e and e.kind is :not_found
    }

    expect story.coordinator.send(Server.history.of_kitchen("nobody")) fails e
      and e.kind is :not_found
    story.coordinator.send(Server.people.set_role(story.cy.id, :coordinator))
    expect story.cy.client.send(asking) == own(story.bo)
    story.coordinator.send(Server.people.set_role(story.cy.id, :member))
    expect story.cy.client.send(asking) fails e and e.kind is :not_found
  })
}

test "a line is sealed, and isn't counted, until its own visit or the round's last is logged" {
  play(() => {
    group = chefs(4)
    [ann, _, cy, di] = group else never
    rig_draw(march, group, ["Cy", "Di"])
    for member in group {
      expect turnouts(member) == [:sealed] and tally(own(member)) == (0, 0, "0.0000")
      expect figures(own(member)) == ["2027-03: 1 of 4, 0.5000"]
    }

    visit_today(march, cy, group, [(:pests, :major), (:staff, :not_applicable)])
    expect turnouts(cy) == [:inspected(day("2027-03-01"), 1)] and tally(own(cy)) == (1, 1, "0.5000")
    expect turnouts(ann) == [:sealed] and turnouts(di) == [:sealed]

    visit_today(march, di, group, [])
    expect turnouts(ann) == [:not_drawn] and tally(own(ann)) == (0, 1, "0.5000")
  })
}

test "an old round stays sealed while a later one finishes" {
  play(() => {
    var story = Story()
    story.go_to("2027-04-01")
    rig_draw(april, story.group(), ["Bo"])
    visit_today(april, story.bo, story.group(), [])
    expect turnouts(story.bo) == [:inspected(day("2027-04-01"), 0), :sealed]
    expect turnouts(story.cy) == [:not_drawn, :sealed]
    expect tally(own(story.bo)) == (1, 1, "0.3333") and tally(own(story.cy)) == (0, 1, "0.3333")
  })
}

test "a kitchen has no line for a round that it was left out of" {
  play(() => {
    var group = chefs(4)
    signed_in("admin").send(Server.people.set_disabled(group[3].id, true))
    rig_draw(march, group[..3], ["Bo"])
    signed_in("admin").send(Server.people.set_disabled(group[3].id, false))
    group = days_later(31, group)
    rig_draw(april, group, ["Ann", "Cy"])
    expect figures(own(group[3])) == ["2027-04: 1 of 4, 0.5000"]
    expect figures(own(group[0])) == ["2027-04: 1 of 4, 0.5000", "2027-03: 1 of 3, 0.3333"]
  })
}

test "a record covers the rounds that an earlier release saved" {
  play_on_old_data(() => {
    story = old_story()
    expect figures(own(story.bo)) == ["2027-03: 1 of 3, 0.3333"]
    expect turnouts(story.bo) == [:inspected(day("2027-03-01"), 2)]
    expect turnouts(story.cy) == [:not_drawn]
  })
}
