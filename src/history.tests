import test_tabs { BrowserTab, css }
import server/scenarios { anonymous, becomes_true, move_clock }
import ../share/checklist { Grade, Question }
import ./logbook { Inspection }
import ./main { play }
import ./people
import ./visits
import ./directory
import ./helpers/accounts { signed_in }
import ./helpers/cast {
  Chef, april, chef, chefs, day, days_later, inspection, march, may, pairs, rig_draw, rig_visits,
  run_draw, set_disabled,
}
import ./helpers/earlier_releases { play_before_deadlines }
import ./helpers/story { Story }

with scenarios

// Whoever holds that round's visit to the host makes it today, and logs it.
fn visit_today(month: YearMonth, host: Chef, group: [Chef], found: [(Question, Grade)]) {
  pair = pairs(group).first_where(it => it.month == month and it.host.id == host.id) else never
  visitor = pair.visitor.client
  visited_on = visitor.send(Server.visits.briefing(month, host.id)).today
  sheet = Inspection { ..inspection(found), visited_on }
  visitor.send(Server.logbook.log_inspection(month, host.id, sheet))
}

// March and May draw Bo, and in April Cy's visitor can't get in. It's now 5 May.
fn after_three_rounds() -> Story {
  var story = Story()
  story.go_to("2027-03-05")
  story.log_march([(:cooking, :minor)])
  story.go_to("2027-04-01")
  rig_visits(april, story.group(), [("Ann", "Cy")], lots: [1, 2, 1])
  story.go_to("2027-04-06")
  story.ann.client.send(Server.logbook.log_no_entry(april, story.cy.id, story.today, "Shut"))
  story.go_to("2027-05-01")
  rig_draw(may, story.group(), ["Bo"], lots: [2, 4, 2])
  story.go_to("2027-05-04")
  visit_today(may, story.bo, story.group(), [])
  story.go_to("2027-05-05")
  story
}

fn own(member: Chef) -> History { member.client.send(Server.history.of_kitchen(member.id)) }

fn turnouts(member: Chef) -> List<Turnout> { own(member).lines.map(line => line.turnout) }

fn figures(history: History) -> List<Text> {
  history.lines.map(it => "{it.month}: {it.lots} of {it.total}, {it.chance.to_fixed(4)}")
}

fn tally(history: History) -> (Int, Int, Text) {
  (history.tally.times_drawn, history.tally.rounds, history.tally.expected.to_fixed(4))
}

test "a record keeps each draw's figures, whatever has happened since" {
  play(() => {
    var story = after_three_rounds()
    before = own(story.bo)
    expect figures(before)
      == ["2027-05: 4 of 8, 0.5000", "2027-04: 2 of 4, 0.5000", "2027-03: 1 of 3, 0.3333"]
    expect turnouts(story.bo)
      == [:inspected(day("2027-05-04"), 0), :not_drawn, :inspected(day("2027-03-05"), 1)]
    expect tally(before) == (2, 3, "1.3333")

    story.go_to("2027-05-06")
    story.report_fix(:cooking)
    story.sign_off(:cooking)
    _ = chef("Ed")
    story.go_to("2027-05-07")
    set_disabled(story.bo, true)
    expect story.coordinator.send(Server.history.of_kitchen(story.bo.id)) == before
  })
}

test "only its kitchen and the coordinators get a record, and not its visitor" {
  play(() => {
    story = Story.with_three_findings()
    asking = Server.history.of_kitchen(story.bo.id)
    expect story.coordinator.send(asking) == own(story.bo)
    expect anonymous().send(asking) fails e and e.kind is :signed_out
    for other in [copy story.ann, copy story.cy] {
      expect other.client.send(asking) fails e and e.kind is :not_found
    }

    expect story.coordinator.send(Server.history.of_kitchen("nobody")) fails e
      and e.kind is :not_found
    story.coordinator.send(Server.people.set_role(story.cy.id, :coordinator))
    expect story.cy.client.send(asking) == own(story.bo)
    story.coordinator.send(Server.people.set_role(story.cy.id, :member))
    expect story.cy.client.send(asking) fails e and e.kind is :not_found
  })
}

test "a line is sealed, and isn't counted, until its own visit or the round's last is logged" {
  play(() => {
    group = chefs(4)
    [ann, _, cy, di] = group else never
    rig_draw(march, group, ["Cy", "Di"])
    for member in group {
      expect turnouts(member) == [:sealed] and tally(own(member)) == (0, 0, "0.0000")
      expect figures(own(member)) == ["2027-03: 1 of 4, 0.5000"]
    }

    visit_today(march, cy, group, [(:pests, :major), (:staff, :not_applicable)])
    expect turnouts(cy) == [:inspected(day("2027-03-01"), 1)] and tally(own(cy)) == (1, 1, "0.5000")
    expect turnouts(ann) == [:sealed] and turnouts(di) == [:sealed]

    visit_today(march, di, group, [])
    expect turnouts(ann) == [:not_drawn] and tally(own(ann)) == (0, 1, "0.5000")
  })
}

test "an old round stays sealed while a later one finishes" {
  play(() => {
    var story = Story()
    story.go_to("2027-04-01")
    rig_draw(april, story.group(), ["Bo"])
    visit_today(april, story.bo, story.group(), [])
    expect turnouts(story.bo) == [:inspected(day("2027-04-01"), 0), :sealed]
    expect turnouts(story.cy) == [:not_drawn, :sealed]
    expect tally(own(story.bo)) == (1, 1, "0.3333") and tally(own(story.cy)) == (0, 1, "0.3333")
  })
}

test "a kitchen has no line for a round that it was left out of" {
  play(() => {
    var group = chefs(4)
    set_disabled(group[3], true)
    rig_draw(march, group[..3], ["Bo"])
    set_disabled(group[3], false)
    group = days_later(31, group)
    rig_draw(april, group, ["Ann", "Cy"])
    expect figures(own(group[3])) == ["2027-04: 1 of 4, 0.5000"]
    expect figures(own(group[0])) == ["2027-04: 1 of 4, 0.5000", "2027-03: 1 of 3, 0.3333"]
  })
}

test "a record covers the rounds that an earlier release saved" {
  play_before_deadlines(story => {
    expect figures(own(story.bo)) == ["2027-03: 1 of 3, 0.3333"]
    expect turnouts(story.bo) == [:inspected(day("2027-03-01"), 2)]
    expect turnouts(story.cy) == [:not_drawn]
  })
}

// ## Through the page

fn open_from_odds(member: Chef) -> BrowserTab {
  tab = member.client.open_tab("/odds", browser: member.name)
  tab.click("Your record of draws")
  tab
}

// The tally, and then each line.
fn shown(tab: BrowserTab) -> List<Text> {
  tab.texts(css("#tally p")) + tab.texts(css("tbody td")).chunks(4).map(row => row.join(" | "))
}

const bos_three_rounds: List<Text> = [
  "Drawn 2 times in 3 rounds. The odds gave 1.3.",
  "May 2027 | 4 of 8 | 50.0% | Inspected on May 4, 2027, no findings",
  "April 2027 | 2 of 4 | 50.0% | Not drawn",
  "March 2027 | 1 of 3 | 33.3% | Inspected on Mar 5, 2027, 1 finding",
]

test "each member opens their own record from Odds, with links to its rounds and reports"
    with test_tabs {
  play(() => {
    story = after_three_rounds()
    expect shown(open_from_odds(story.bo)) == bos_three_rounds
    expect shown(open_from_odds(story.ann))[0] == "Drawn in none of 3 rounds. The odds gave 0.8."
    tab = open_from_odds(story.cy)
    expect tab.texts(css("h1")) == ["Cy's Kitchen"]
    expect shown(tab) == [
      "Drawn once in 3 rounds. The odds gave 0.8.",
      "May 2027 | 2 of 8 | 25.0% | Not drawn",
      "April 2027 | 1 of 4 | 25.0% | The visitor couldn't get in on Apr 6, 2027",
      "March 2027 | 1 of 3 | 33.3% | Not drawn",
    ]

    tab.click("The visitor couldn't get in on Apr 6, 2027")
    expect tab.address() == "/findings/2027-04/{story.cy.id}" and tab.is_visible("Shut")
    tab.back()
    tab.click("March 2027")
    expect tab.address() == "/rounds/2027-03"
  })
}

test "a coordinator opens any record from Members, even a leaver's, and nobody else can"
    with test_tabs {
  play(() => {
    var story = after_three_rounds()
    story.go_to("2027-05-06")
    story.report_fix(:cooking)
    story.sign_off(:cooking)
    story.go_to("2027-05-07")
    office = story.coordinator.open_tab("/members", browser: "Di's")
    expect office.count(css("#leavers")) == 0
    office.click("Cy's Kitchen")
    expect shown(office) == shown(open_from_odds(story.cy))

    set_disabled(story.bo, true)
    office.click("Members")
    expect office.texts(css("#leavers a")) == ["Bo's Kitchen"]
    office.click("Bo's Kitchen")
    expect shown(office) == bos_three_rounds

    anns = story.ann.client.open_tab("/members", browser: "Ann's")
    expect anns.texts(css("tbody a")) == ["Ann's Kitchen"]
    expect story.ann.client.send(Server.directory.leavers()).is_empty()
    anns.visit(office.address())
    expect anns.is_visible("There's no such record for you to read.") and shown(anns).is_empty()
    strangers = anonymous().open_tab(office.address(), browser: "stranger's")
    expect strangers.is_visible("Sign in") and shown(strangers).is_empty()
  })
}

test "a newcomer's record starts at their first round, and a missed month has no line"
    with test_tabs {
  play(() => {
    var story = after_three_rounds()
    story.go_to("2027-05-10")
    var group = story.group() + [chef("Ed")]
    early = open_from_odds(group[3])
    expect early.is_visible("This kitchen hasn't been in a round yet.") and shown(early).is_empty()
    early.close()

    july = YearMonth { year: 2027, month: 7 }
    group = days_later(52, group)
    rig_draw(july, group, ["Ann", "Ed"], lots: [4, 4, 4, 2])
    group = days_later(2, group)
    for host in [copy group[0], copy group[3]] { visit_today(july, host, group, []) }
    group = days_later(1, group)
    expect shown(open_from_odds(group[3])) == [
      "Drawn once in 1 round. The odds gave 0.3.",
      "July 2027 | 2 of 14 | 31.4% | Inspected on Jul 3, 2027, no findings",
    ]

    expect shown(open_from_odds(group[0])) == [
      "Drawn once in 4 rounds. The odds gave 1.4.",
      "July 2027 | 4 of 14 | 56.2% | Inspected on Jul 3, 2027, no findings",
      "May 2027 | 2 of 8 | 25.0% | Not drawn",
      "April 2027 | 1 of 4 | 25.0% | Not drawn",
      "March 2027 | 1 of 3 | 33.3% | Not drawn",
    ]
  })
}

test "a late visit stays on its own round's line" with test_tabs {
  play(() => {
    var story = Story()
    story.go_to("2027-04-01")
    rig_draw(april, story.group(), ["Bo"])
    story.go_to("2027-04-08")
    visit_today(april, story.bo, story.group(), [])
    story.go_to("2027-04-12")
    visit_today(march, story.bo, story.group(), [(:pests, :minor), (:dates, :major)])
    story.go_to("2027-04-13")
    tab = open_from_odds(story.bo)
    expect shown(tab) == [
      "Drawn 2 times in 2 rounds. The odds gave 0.7.",
      "April 2027 | 1 of 3 | 33.3% | Inspected on Apr 8, 2027, no findings",
      "March 2027 | 1 of 3 | 33.3% | Inspected on Apr 12, 2027, 2 findings",
    ]

    expect tab.attribute(css("a", text: "Inspected on Apr 8, 2027, no findings"), "href")
      == "/findings/2027-04/{story.bo.id}"
    expect tab.attribute(css("a", text: "Inspected on Apr 12, 2027, 2 findings"), "href")
      == "/findings/2027-03/{story.bo.id}"
  })
}

const one_is_sealed = "1 round is still sealed, and isn't counted yet. Until a visit is logged, this page reads the same whether or not the kitchen was drawn."

test "a sealed round reads the same to the drawn and the undrawn, and is counted once it's over"
    with test_tabs {
  play(() => {
    var story = Story()
    for member in story.group() {
      tab = open_from_odds(member)
      expect shown(tab) == [one_is_sealed, "March 2027 | 1 of 3 | 33.3% | Still sealed"]
      tab.close()
    }

    story.go_to("2027-03-05")
    story.log_march([(:cooking, :minor)])
    story.go_to("2027-04-01")
    rig_draw(april, story.group(), ["Bo"], lots: [1, 2, 1])
    tab = open_from_odds(story.cy)
    expect shown(tab) == [
      "Not drawn in 1 round. The odds gave 0.3.",
      one_is_sealed,
      "April 2027 | 1 of 4 | 25.0% | Still sealed",
      "March 2027 | 1 of 3 | 33.3% | Not drawn",
    ]

    visit_today(april, story.bo, story.group(), [])
    expect becomes_true(5s, () => {
      tab.texts(css("#tally p")) == ["Drawn in none of 2 rounds. The odds gave 0.6."]
    })
  })
}

test "a sum that's exactly a half rounds up" with test_tabs {
  play(() => {
    // In May Ann holds 2 lots, and two who have just joined hold 1 each.
    group = days_later(61, chefs(1)) + [chef("Bo"), chef("Cy")]
    rig_draw(may, group, ["Ann"], lots: [2, 1, 1])
    visit_today(may, group[0], group, [])
    expect shown(open_from_odds(group[1]))
      == ["Not drawn in 1 round. The odds gave 0.3.", "May 2027 | 1 of 4 | 25.0% | Not drawn"]
  })
}

test "every line of a long record is on its one page" with test_tabs {
  play(() => {
    var member = copy chefs(3)[0], month = march
    for _ in 0..40 {
      run_draw(month)
      move_clock(24h * month.last_day().day)
      month = month.plus_months(1) else never
    }

    member.client = signed_in(member.name)
    lines = shown(open_from_odds(member))
    expect lines[0].starts_with("40 rounds are still sealed, and aren't counted yet.")
    expect lines.size == 41 and lines[40] == "March 2027 | 1 of 3 | 33.3% | Still sealed"
  })
}
