import json
import tasks
import test_tabs { css }
import server/scenarios { TestClient, becomes_true, wait }
import ./conflicts
import ./logbook
import ./main { play, play_in }
import ./odds
import ./visits
import ./people
import ./helpers/accounts { id_of, signed_in }
import ./helpers/cast {
  Chef, Pair, april, bystander, chefs, day, days_later, inspect, inspection, march, pairs,
  rig_visits, run_draw, set_disabled,
}
import ./helpers/story { Story }

with scenarios

// Draws a round of three kitchens, whose visitor finds pests and a dirty van.
fn after_a_bad_visit() -> (Pair, TestClient) {
  group = chefs(3)
  run_draw(march)
  pair = copy pairs(group)[0]
  inspect(pair, [(:pests, :critical), (:transport, :minor), (:cooking, :not_applicable)])
  third = bystander(group, pair).client
  (pair, third)
}

fn pests(pair: Pair) -> FindingId {
  FindingId { month: march, kitchen_id: pair.host.id, question: :pests }
}

fn report_traps(pair: Pair) {
  pair.host.client.send(Server.findings.report_fix(pests(pair), "Traps"))
}

fn traps(pair: Pair) -> Seen<Case> {
  Seen.of(Case { id: pests(pair), progress: :reported("Traps") })
}

fn unfixed(pair: Pair) -> List<Question> {
  pair.host.client.send(Server.findings.to_do()).own.map(it => it.case.id.question)
}

test "a finding stays unfixed until its visitor or a coordinator signs off the fix" {
  play(() => {
    (pair, _) = after_a_bad_visit()
    reviewer = if each(true, false) { copy pair.visitor.client } else { signed_in("admin") }
    expect reviewer.send(Server.findings.to_do()).to_review.is_empty()
    report_traps(pair)
    expect unfixed(pair) == [:pests, :transport]
    expect reviewer.send(Server.findings.to_do()).to_review.map(it => it.case.id) == [pests(pair)]

    reviewer.send(Server.findings.sign_off(traps(pair)))
    expect unfixed(pair) == [:transport]
    expect report_traps(pair) fails e and e.message == "That fix has already been signed off."
  })
}

test "a fix that's sent back is reported again, and an old screen can't sign off the new one" {
  play(() => {
    (pair, _) = after_a_bad_visit()
    report_traps(pair)
    expect report_traps(pair) fails e and e.message.contains("already reported")
    pair.visitor.client.send(Server.findings.send_back(traps(pair), "Call someone in"))
    expect pair.host.client.send(Server.findings.to_do()).own[0].case.progress
      == :sent_back("Traps", pair.visitor.name, "Call someone in")

    pair.host.client.send(Server.findings.report_fix(pests(pair), "Got a cat"))
    expect signed_in("admin").send(Server.findings.sign_off(traps(pair))) fails e
      and e.code == "changed_elsewhere"
  })
}

test "nobody signs off a fix in their own kitchen, even as a coordinator" {
  play(() => {
    (pair, _) = after_a_bad_visit()
    report_traps(pair)
    if each(true, false) {
      signed_in("admin").send(Server.people.set_role(pair.host.id, :coordinator))
    }

    host = signed_in(pair.host.name)
    expect host.send(Server.findings.to_do()).to_review.is_empty()
    expect host.send(Server.findings.sign_off(traps(pair))) fails e
      and e.message == "Someone else has to sign off a fix in your own kitchen."
  })
}

test "a bystander can't touch a finding, and a visitor can't report its fix" {
  play(() => {
    (pair, third) = after_a_bad_visit()
    reporting = Server.findings.report_fix(pests(pair), "Traps")
    expect third.send(reporting) fails e and e.kind is :not_found
    expect pair.visitor.client.send(reporting) fails e and e.kind is :forbidden

    too_soon = Seen.of(Case { id: pests(pair), progress: :unfixed })
    expect pair.visitor.client.send(Server.findings.sign_off(too_soon)) fails e
      and e.message == "The kitchen hasn't reported a fix yet."

    report_traps(pair)
    expect third.send(Server.findings.to_do()) == ToDo { own: [], to_review: [] }
    expect third.send(Server.findings.sign_off(traps(pair))) fails e and e.kind is :not_found
  })
}

test "a visitor who has since got a conflict with the kitchen leaves the sign-off to a coordinator" {
  play(() => {
    (pair, _) = after_a_bad_visit()
    report_traps(pair)
    pair.visitor.client.send(Server.conflicts.declare(pair.host.id, :business, ""))
    expect pair.visitor.client.send(Server.findings.sign_off(traps(pair))) fails e
      and e.kind is :forbidden
    signed_in("admin").send(Server.findings.sign_off(traps(pair)))
  })
}

test "a visitor who has left can't read their report, or review its fixes" {
  play(() => {
    (pair, _) = after_a_bad_visit()
    report_traps(pair)
    set_disabled(pair.visitor, true)
    leaver = pair.visitor.client
    expect leaver.send(Server.logbook.report(march, pair.host.id)) fails e and e.kind is :signed_out
    reviewing =
      each(Server.findings.sign_off(traps(pair)), Server.findings.send_back(traps(pair), "No"))
    expect leaver.send(reviewing) fails e and e.kind is :signed_out
    expect pair.host.client.send(Server.findings.to_do()).own[0].case.progress == :reported("Traps")
  })
}

test "when two reviewers decide at once, one decision stands" {
  play(() => {
    (pair, _) = after_a_bad_visit()
    report_traps(pair)
    decisions = [
      pair.visitor.client.new_call(Server.findings.sign_off(traps(pair))),
      signed_in("admin").new_call(Server.findings.send_back(traps(pair), "Not enough")),
    ]

    simulate(only: [], () => {
      saved = tasks.map_index(2, i => decisions[i].send().status() == 200)
      expect saved[0] != saved[1] and unfixed(pair).has(:pests) == saved[1]
    })
  })
}

// ## Through the page

test "a kitchen reports a fix, has it sent back, and then has it signed off" with test_tabs {
  play(() => {
    (pair, _) = after_a_bad_visit()
    host = pair.host.client.open_tab("/findings", browser: "host's")
    visitor = pair.visitor.client.open_tab("/findings", browser: "visitor's")
    expect host.texts(css("#own h3")) == ["Pests and waste", "Transport"]
    expect host.texts(css("#own .cost")) == ["+4 lots", "+1 lot"]
    expect visitor.is_visible("There's nothing to fix.")

    host.type("Pests and waste: what have you done about it?", "Traps")
    host.click("Report the fix for Pests and waste")
    expect host.is_visible("Waiting to be signed off") and not host.is_visible("Sign off")
    visitor.visit("/")
    expect visitor.texts(css(".stats dd"))[4..] == ["1", "They count until you do"]
    visitor.click("Fixes for you to sign off")
    visitor.click("Send back Pests and waste")
    visitor.type("What's still wrong?", "Block the hole")
    visitor.click("Send it back")
    expect becomes_true(
      5s,
      () => host.is_visible("Sent back by {pair.visitor.name}: Block the hole"),
    )

    host.type("Pests and waste: what have you done about it?", "Blocked")
    host.click("Report the fix for Pests and waste")
    wait(2s)
    visitor.click("Sign off Pests and waste")
    expect becomes_true(5s, () => host.texts(css("#own h3")) == ["Transport"])
    expect host.texts(css("tbody td"))
      == ["{pair.host.name}'s Kitchen", "Mar 1, 2027", pair.visitor.name, "2", "1"]
  })
}

test "a report shows every answer, and which findings are fixed" with test_tabs {
  play(() => {
    (pair, third) = after_a_bad_visit()
    report_traps(pair)
    pair.visitor.client.send(Server.findings.sign_off(traps(pair)))
    office = signed_in("admin").open_tab("/findings")
    office.click("{pair.host.name}'s Kitchen")
    expect office.texts(css(".cost")) == ["Fixed", "+1 lot"]
    expect office.texts(css(".answers .badge"))
      == ["Pass", "N/A", "Pass", "Pass", "Pass", "Pass", "Pass", "Critical", "Pass", "Minor"]

    outsider = third.open_tab(office.address(), browser: "bystander's")
    expect outsider.is_visible("There's no such report for you to read.")
    outsider.visit("/findings")
    expect outsider.is_visible("Reports by you or about you will be listed here.")
  })
}

// ## A fix that nobody may review

test "a fix that nobody may sign off says that it needs another coordinator, until there is one"
    with test_tabs {
  play(() => {
    group = chefs(4)
    [ann, bo, _, di] = group else never
    rig_visits(march, group, [("Bo", "Cy"), ("Ann", "Di")])
    pair = copy pairs(group)[1]
    inspect(pair, [(:pests, :major)])
    signed_in("admin").send(Server.people.set_role(di.id, :coordinator))
    for id in [copy ann.id, id_of(di.client, "admin")] {
      di.client.send(Server.people.set_disabled(id, true))
    }

    tab = di.client.open_tab("/findings")
    expect tab.count(css(".alert")) == 0
    tab.type("Pests and waste: what have you done about it?", "Traps")
    tab.click("Report the fix for Pests and waste")
    expect tab.texts(css(".alert")) == [
      "Di's Kitchen: the fix for Pests and waste, found on Mar 1, 2027, needs another coordinator. Nobody who can sign in may sign it off, and the finding counts until someone does.",
    ]
    expect tab.texts(css("#own .cost")) == ["+2 lots"]
    expect di.client.send(Server.odds.mine())?.next.lots == 3

    di.client.send(Server.people.set_role(bo.id, :coordinator))
    expect becomes_true(5s, () => tab.count(css(".alert")) == 0)
    bo.client.send(Server.findings.sign_off(traps(pair)))
    expect unfixed(pair).is_empty()
  })
}

// What may keep someone from reviewing a kitchen's fix.
type Obstacle = nothing | declared | named | disabled

fn put_in_the_way(obstacle: Obstacle, reviewer: Chef, host: Chef) {
  match obstacle {
    :nothing => {}
    :declared => reviewer.client.send(Server.conflicts.declare(host.id, :other, ""))
    :named => host.client.send(Server.conflicts.declare(reviewer.id, :other, ""))
    :disabled => set_disabled(reviewer, true)
  }
}

fn is_warned(client: TestClient) -> Bool {
  tab = client.open_tab("/findings")
  expect tab.is_visible("Reports that you can read")
  tab.screen().contains("needs another coordinator")
}

test "a reported fix is on someone's list, or else just its kitchen and the coordinators are told"
    with test_tabs {
  set_time_limit(3m)
  (for_finder, for_third) =
    (Obstacle.all[each(0..Obstacle.all.size)], Obstacle.all[each(0..Obstacle.all.size)])
  is_third_coordinator = for_third is not :nothing or each(true, false)
  play(() => {
    group = chefs(3)
    run_draw(march)
    pair = copy pairs(group)[0]
    (third, admin) = (bystander(group, pair), signed_in("admin"))
    inspect(pair, [(:pests, :minor)])
    report_traps(pair)

    // Neither the first coordinator nor one who has only been invited can help.
    admin.send(Server.conflicts.declare(pair.host.id, :other, ""))
    admin.send(Server.people.invite("Ruth", "Ruth@example.com"))
    admin.send(Server.people.set_role(id_of(admin, "Ruth"), :coordinator))
    if is_third_coordinator { admin.send(Server.people.set_role(third.id, :coordinator)) }
    put_in_the_way(for_finder, pair.visitor, pair.host)
    put_in_the_way(for_third, third, pair.host)

    // Each of those who can sign in, and whether they're the kitchen or a coordinator.
    var people: List<(TestClient, Bool)> = [(pair.host.client, true), (admin, true)]
    if for_finder is not :disabled { people.push((pair.visitor.client, false)) }
    if for_third is not :disabled { people.push((third.client, is_third_coordinator)) }

    is_listed =
      people.any(((client, _)) => not client.send(Server.findings.to_do()).to_review.is_empty())
    expect is_listed == (for_finder is :nothing or (for_third is :nothing and is_third_coordinator))
    for (client, is_concerned) in people {
      expect is_warned(client) == (is_concerned and not is_listed)
    }
  })
}

test "only a fix that's waiting for a review needs another coordinator" {
  play(() => {
    (pair, _) = after_a_bad_visit()
    (host, admin) = (pair.host.client, signed_in("admin"))
    for question in [Question.pests, :transport] {
      host.send(Server.findings.report_fix(FindingId { ..pests(pair), question }, "Traps"))
    }

    admin.send(
      each(Server.findings.sign_off(traps(pair)), Server.findings.send_back(traps(pair), "No"))
    )
    for reviewer in [copy admin, copy pair.visitor.client] {
      reviewer.send(Server.conflicts.declare(pair.host.id, :other, ""))
    }

    for told in [copy host, admin] {
      expect told.send(Server.findings.stuck()).map(it => it.case.id.question) == [:transport]
    }
  })
}

// ## Deadlines

test "a report lists the most severe first, each due from the day that it was logged"
    with test_tabs {
  play(() => {
    var story = Story.with_three_findings()
    story.go_to("2027-03-12")
    tab = story.bo.client.open_tab("/findings/2027-03/{story.bo.id}")
    expect tab.texts(css(".finding .badge")) == ["Critical", "Major", "Minor"]
    expect tab.texts(css(".deadline"))
      == ["Due Mar 12, 2027", "Due Mar 24, 2027", "Due Apr 7, 2027"]
    tab.close()

    story.go_to("2027-03-13")
    story.report_fix(:cooking)
    story.sign_off(:cooking)
    expect story.bo.client.open_tab("/findings/2027-03/{story.bo.id}").texts(css(".deadline"))
      == ["Overdue: was due Mar 12, 2027", "Due Mar 24, 2027"]
  })
}

test "only a fix that was reported in time holds off a deadline, and only while it waits" {
  play(() => {
    var story = Story.with_three_findings()
    story.go_to("2027-03-12")
    story.report_fix(:pests)
    story.go_to("2027-03-25")
    story.report_fix(:dates)
    story.go_to("2027-03-26")
    expect story.overdue() == [:major] and story.lots() == 10

    story.go_to("2027-03-27")
    story.send_back(:pests)
    expect story.overdue() == [:critical, :major] and story.lots() == 14
    story.go_to("2027-03-28")
    story.report_fix(:pests)
    expect story.overdue() == [:critical, :major] and story.lots() == 14

    story.go_to("2027-03-29")
    for question in [Question.pests, :dates] { story.sign_off(question) }
    expect story.overdue().is_empty() and story.lots() == 2
  })
}

test "a fix that's sent back early leaves the kitchen the rest of its time" {
  play(() => {
    var story = Story.with_three_findings()
    story.report_fix(:pests)
    story.send_back(:pests)
    story.go_to("2027-03-12")
    expect story.overdue().is_empty()
    tries_again = each(true, false)
    if tries_again { story.report_fix(:pests) }
    story.go_to("2027-03-13")
    expect story.overdue() == if tries_again { [] } else { [:critical] }
  })
}

test "a deadline goes by the group's days" {
  // A scene starts at 09:00 UTC, which is 22:00 here.
  play_in("NZDT-13", () => {
    story = Story()
    wait(3h)
    inspect(pairs(story.group())[0], [(:pests, :critical), (:staff, :critical)])
    expect story.bo.client.send(Server.findings.to_do()).own[0].urgency.value.due_on
      == day("2027-03-04")
    wait(70h)
    story.report_fix(:pests)
    expect story.overdue().is_empty()
    wait(2h)
    story.report_fix(:staff)
    expect story.overdue() == [:critical]
  })
}

// ## The coordinators' list

test "a coordinator sees the overdue findings first, and their home page counts them"
    with test_tabs {
  play(() => {
    var story = Story.with_three_findings()
    story.go_to("2027-03-12")
    story.report_fix(:pests)
    story.go_to("2027-03-25")
    story.report_fix(:dates)
    story.go_to("2027-03-26")
    tab = story.coordinator.open_tab("/")
    expect tab.texts(css("#overdue dd")) == ["1", "In the whole group"]
    tab.click("Overdue findings")
    expect tab.texts(css("#open tbody td")).chunks(6).map(row => row.join(" | ")) == [
      "Labels and dates | Bo's Kitchen | Major | Mar 5, 2027 | Overdue: was due Mar 24, 2027 | Waiting for review",
      "Pests and waste | Bo's Kitchen | Critical | Mar 5, 2027 | Due Mar 12, 2027 | Waiting for review",
      "Cooking and cooling | Bo's Kitchen | Minor | Mar 5, 2027 | Due Apr 7, 2027 | To be done",
    ]

    for member in story.group() {
      expect member.client.send(Server.findings.all_open()) is none
      expect member.client.send(Server.findings.to_do()).overdue is none
    }

    story.report_fix(:cooking)
    for question in [Question.pests, :dates, :cooking] { story.sign_off(question) }
    expect becomes_true(5s, () => tab.is_visible("No kitchen has an open finding."))
  })
}

test "among equals the oldest visit's finding is first, even if its kitchen has left" {
  play(() => {
    var group = chefs(4)
    rig_visits(march, group, [("Bo", "Cy"), ("Ann", "Di")])
    group = days_later(9, group)
    older = each(0, 1)
    for i, pair in pairs(group) {
      visited_on = day(if i == older { "2027-03-04" } else { "2027-03-05" })
      sheet = logbook.Inspection {
        ..inspection([(:cooking, :minor), (:pests, :major)]),
        visited_on,
      }

      pair.visitor.client.send(Server.logbook.log_inspection(march, pair.host.id, sheet))
    }

    admin = signed_in("admin")
    set_disabled(group[2], true)
    lines = admin.send(Server.findings.all_open()) else never
    expect lines.map(it => "{it.urgency.value.severity.name} {it.urgency.value.found_on.day}")
      == ["major 4", "major 5", "minor 4", "minor 5"]
  })
}

// ## A kitchen's own lists

// A visit to Bo on 10 March finds a minor, a major and a critical fault. It's now the 12th.
fn two_days_after_a_visit() -> Story {
  var story = Story()
  story.go_to("2027-03-10")
  found = inspection([(:cooking, :minor), (:dates, :major), (:pests, :critical)])
  sheet = logbook.Inspection { ..found, visited_on: story.today }
  story.ann.client.send(Server.logbook.log_inspection(march, story.bo.id, sheet))
  story.go_to("2027-03-12")
  story
}

fn expect_on_both_pages(story: Story, severities: List<Text>) {
  tab = story.bo.client.open_tab("/findings")
  expect tab.texts(css("#own .finding .badge")) == severities
  tab.visit("/odds")
  expect tab.texts(css(".procedure > li:nth-child(3) .badge")) == severities
  tab.close()
}

test "a kitchen's pages and its recheck list the overdue first, and then the most severe"
    with test_tabs {
  play(() => {
    var story = two_days_after_a_visit()
    expect_on_both_pages(story, ["Critical", "Major", "Minor"])
    story.report_fix(:pests)
    story.go_to("2027-03-26")
    expect_on_both_pages(story, ["Major", "Critical", "Minor"])

    story.go_to("2027-04-01")
    rig_visits(april, story.group(), [("Cy", "Bo")], lots: [1, 10, 1])
    story.go_to("2027-04-05")
    sheet = story.cy.client.open_tab("/visits/2027-04/{story.bo.id}", browser: "Cy's")
    expect sheet.value("Day of the visit") == "2027-04-05"
    expect sheet.texts(css("#recheck .badge")) == ["Major", "Critical", "Minor"]
  })
}

test "the fixes to sign off are in that order too" {
  play(() => {
    var story = two_days_after_a_visit()
    story.report_fix(:pests)
    story.go_to("2027-03-26")
    for question in [Question.cooking, :dates] { story.report_fix(question) }
    expect story.ann.client.send(Server.findings.to_do()).to_review
        .map(it => it.urgency.value.severity)
      == [:major, :critical, :minor]
  })
}

test "among a kitchen's equals the oldest visit's finding is first, even from a later round" {
  play(() => {
    story = Story.with_two_visitors()
    sheet = logbook.Inspection { ..inspection([(:staff, :major)]), visited_on: day("2027-04-02") }
    story.cy.client.send(Server.logbook.log_inspection(april, story.bo.id, sheet))
    bo = story.bo.client
    expect bo.send(Server.findings.to_do()).own.map(it => it.urgency.value.found_on.day) == [2, 3]
    expect (bo.send(Server.odds.mine()) else never).unfixed.map(it => it.urgency.value.found_on.day)
      == [2, 3]
  })
}

test "equal findings from one visit are in the checklist's order, on every list" with test_tabs {
  play(() => {
    var story = Story()
    story.go_to("2027-03-10")
    story.log_march([(:transport, :major), (:allergens, :major), (:cooking, :major)])
    titles: List<Text> = ["Cooking and cooling", "Allergens", "Transport"]
    tab = story.bo.client.open_tab("/findings/2027-03/{story.bo.id}")
    expect tab.texts(css(".finding h3")) == titles
    tab.visit("/findings")
    expect tab.texts(css("#own h3")) == titles
    tab.visit("/odds")
    expect tab.texts(css(".procedure > li:nth-child(3) .counted-finding > span:not(.badge)"))
      == titles.map(title => "{title}, Mar 5, 2027 Due Mar 24, 2027")
    tab.close()
    office = story.coordinator.open_tab("/findings", browser: "office")
    expect office.texts(css("#open tbody a")) == titles
    office.close()

    story.go_to("2027-04-01")
    rig_visits(april, story.group(), [("Cy", "Bo")], lots: [1, 13, 1])
    sheet = story.cy.client.open_tab("/visits/2027-04/{story.bo.id}", browser: "Cy's")
    expect sheet.texts(css("#recheck .finding-summary")).map(text => Text(text.cut(':').0))
      == titles
  })
}

fn home_gauge(member: Chef) -> List<Text> {
  tab = member.client.open_tab("/", browser: member.name)
  texts = tab.texts(css("#unfixed dd"))
  tab.close()
  texts
}

test "a member's home page counts their own overdue findings, if any are" with test_tabs {
  play(() => {
    var story = two_days_after_a_visit()
    expect home_gauge(story.bo) == ["3", "Adding 13 lots"]
    story.report_fix(:pests)
    story.go_to("2027-03-26")
    expect home_gauge(story.bo) == ["3", "Adding 9 lots", "1 is overdue"]

    // Ann found these and Cy may now read them, but they're in neither's kitchen.
    story.coordinator.send(Server.people.set_role(story.cy.id, :coordinator))
    for other in [copy story.ann, copy story.cy] {
      expect home_gauge(other) == ["0", "Adding 0 lots"]
    }
  })
}

// ## What each reader is sent

fn field_names(finding: json.Node) -> Text {
  finding.entries().map(entry => Text(entry.name)).sorted().join(" ")
}

test "each list of findings is sent its own fields, and no more" {
  play(() => {
    story = Story.before_the_recheck()
    (bo, cy) = (story.bo.client, story.cy.client)
    to_do = json.parse(bo.post_call(Server.findings.to_do()).body)
    expect field_names(to_do.at("own").item(0))
      == "case doubles_in due_on found_by found_on is_overdue kitchen may_report_fix may_review note severity"
    all_open = json.parse(story.coordinator.post_call(Server.findings.all_open()).body)
    expect field_names(all_open.root().item(0))
      == "due_on found_on has_fix_waiting is_overdue kitchen kitchen_id month question severity"
    briefing = json.parse(cy.post_call(Server.visits.briefing(april, story.bo.id)).body)
    expect field_names(briefing.at("unfixed").item(0))
      == "due_on found_on is_overdue month note question severity"
    worksheet = json.parse(bo.post_call(Server.odds.mine()).body)
    expect field_names(worksheet.at("unfixed").item(0))
      == "due_on found_on is_doubled is_overdue question severity"
  })
}
