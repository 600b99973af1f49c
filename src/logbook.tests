import tasks
import test_tabs { BrowserTab, css }
import server/scenarios { becomes_true, kill, move_clock, start }
import ../share/checklist { Grade, Question }
import ./conflicts
import ./main { play }
import ./odds
import ./visits
import ./helpers/accounts { signed_in }
import ./helpers/cast {
  Pair, april, bystander, chefs, day, days_later, inspect, inspection, march, may, pairs, run_draw,
  withdraw_from,
}
import ./helpers/postbag { Postbag }
import ./helpers/story { Story }

with scenarios

test "a report is read by its kitchen, its visitor and the coordinator, and only once it's logged" {
  play(() => {
    group = chefs(3)
    run_draw(march)
    pair = copy pairs(group)[0]
    reading = Server.logbook.report(march, pair.host.id)
    readers = [copy pair.host.client, copy pair.visitor.client, signed_in("admin")]
    for reader in readers { expect reader.send(reading) fails e and e.kind is :not_found }

    inspect(pair, [(:pests, :major)])
    expect pairs(group).is_empty()
    for reader in readers { expect reader.send(reading).visitor == pair.visitor.name }
    expect bystander(group, pair).client.send(reading) fails e and e.kind is :not_found
  })
}

test "a visit is logged once, and only by its visitor" {
  play(() => {
    group = chefs(3)
    run_draw(march)
    pair = copy pairs(group)[0]
    logging = Server.logbook.log_inspection(march, pair.host.id, inspection([]))
    giving_up = Server.logbook.log_no_entry(march, pair.host.id, day("2027-03-01"), "Locked")
    for other in [copy pair.host.client, bystander(group, pair).client, signed_in("admin")] {
      expect other.send(logging) fails e and e.kind is :not_found
      expect other.send(giving_up) fails e and e.kind is :not_found
    }

    pair.visitor.client.send(logging)
    expect pair.visitor.client.send(each(logging, giving_up)) fails e and e.kind is :not_found
    expect pair.visitor.client.send(Server.visits.withdraw(march, pair.host.id)) fails _
  })
}

test "a visitor who has been replaced can't log the visit" {
  play(() => {
    group = chefs(3)
    run_draw(march)
    pair = copy pairs(group)[0]
    pair.visitor.client.send(Server.conflicts.declare(pair.host.id, :dispute, ""))
    expect inspect(pair, []) fails e and e.message.contains("logged or passed on")
  })
}

test "a report notes the kitchen's conflict only if it stood when the visit was logged" {
  play(() => {
    group = chefs(3)
    run_draw(march)
    Pair { visitor, host, .. } = copy pairs(group)[0]
    (declaring, taking_back) =
      (Server.conflicts.declare(visitor.id, :other, ""), Server.conflicts.take_back(visitor.id))
    stands = each(true, false)
    host.client.send(declaring)
    if not stands { host.client.send(taking_back) }
    visitor.client.send(
      each(
        Server.logbook.log_inspection(march, host.id, inspection([])),
        Server.logbook.log_no_entry(march, host.id, day("2027-03-01"), "Locked"),
      )
    )

    host.client.send(if stands { taking_back } else { declaring })
    expect host.client.send(Server.logbook.report(march, host.id)).was_opposed == stands
  })
}

test "a sheet is logged, whether it or the kitchen's conflict arrives first" {
  play(() => {
    group = chefs(3)
    run_draw(march)
    Pair { visitor, host, .. } = copy pairs(group)[0]
    racing = [
      host.client.new_call(Server.conflicts.declare(visitor.id, :other, "")),
      visitor.client.new_call(Server.logbook.log_inspection(march, host.id, inspection([]))),
    ]

    simulate(only: [], () => {
      expect tasks.map_index(2, i => racing[i].send().status()) == [200, 200]
    })
  })
}

test "a visit is dated between the draw and today, and can be logged late" {
  play(() => {
    group = days_later(4, chefs(3))
    run_draw(march)
    pair = copy pairs(days_later(28, group))[0]
    for (date, refusal) in [
      ("2027-03-04", "before this round"), ("2027-04-03", "hasn't come yet"),
    ] {
      logging = Server.logbook.log_no_entry(march, pair.host.id, day(date), "Locked")
      expect pair.visitor.client.send(logging) fails e and e.message.contains(refusal)
    }

    date = day(each("2027-03-05", "2027-04-02"))
    pair.visitor.client.send(Server.logbook.log_no_entry(march, pair.host.id, date, "Locked"))
  })
}

test "a report has what its visitor entered, and the kitchen's lots go by the day of the visit" {
  play(() => {
    var group = days_later(19, chefs(3))
    run_draw(march)
    group = days_later(13, group)
    Pair { visitor, host, .. } = copy pairs(group)[0]
    sheet = Inspection {
      visited_on: day("2027-03-30"),
      answers: inspection([(:staff, :minor)]).answers,
      summary: "Busy service",
    }

    visitor.client.send(Server.logbook.log_inspection(march, host.id, sheet))
    report = host.client.send(Server.logbook.report(march, host.id))
    expect report.visited_on == day("2027-03-30") and report.summary == "Busy service"
    expect report.outcome == :inspected(sheet.answers)
    expect report.findings.map(it => (it.urgency.value.severity, copy it.note))
      == [(:minor, "Fault in staff")]

    // Its lots are the one that everyone has, one for April, and two for the overdue finding.
    move_clock(24h * 29)
    run_draw(may)
    odds = signed_in(host.name).send(Server.odds.mine()) else never
    expect odds.this_month?.lots == 4 and odds.last_inspected_on == day("2027-03-30")
  })
}

test "a chef who has been audited isn't then sent to audit their visitor in the same round" {
  play(() => {
    group = chefs(4)
    run_draw(march)
    (first, second) = (copy pairs(group)[0].host, copy pairs(group)[1].host)

    // Visitors withdraw until one drawn kitchen's chef is sent to the other.
    for _ in 0..2 {
      pair = copy pairs(group)[0]
      if pair.visitor.id != second.id and pairs(group)[1].visitor.id != first.id {
        withdraw_from(pair)
      }
    }

    crossing =
      pairs(group).first_where(it => it.visitor.id == first.id or it.visitor.id == second.id)
    inspect(crossing else panic("one of the three candidates is the other drawn chef"), [])
    for _ in 0..2 { withdraw_from(pairs(group)[0]) }
    expect pairs(group).is_empty()
  })
}

test "the server refuses a checklist with a question left out, or a finding with no note" {
  play(() => {
    group = chefs(3)
    run_draw(march)
    pair = copy pairs(group)[0]
    whole = pair.visitor.client.new_call(
      Server.logbook.log_inspection(march, pair.host.id, inspection([(:pests, :major)]))
    )

    (from, to) = each((`"cooking"`, `"pests"`), (`"Fault in pests"`, `" "`))
    expect whole.body.contains(from)
    expect pair.visitor.client.post(whole.path, whole.body.replace(from, to)).status() == 400
    expect pair.visitor.client.post(whole.path, whole.body).status() == 200
  })
}

// ## Through the page

fn open_sheet(pair: Pair) -> BrowserTab {
  tab = pair.visitor.client.open_tab("/")
  tab.click("Open the sheet for {pair.host.name}'s Kitchen")
  tab
}

fn pass_everything(tab: BrowserTab) {
  for question in Question.all { tab.click("{question.title}: Pass") }
}

test "a visitor fills in the sheet, through a reload, and logs it" with test_tabs {
  play(() => {
    group = chefs(3)
    run_draw(march)
    pair = copy pairs(group)[0]
    tab = open_sheet(pair)
    expect tab.texts(css(".facts dd"))
      == ["1 {pair.host.name} Street", pair.host.name, "March 22, 2027"]
    tab.click("Allergens: Major")
    tab.type("Allergens: what did you find?", "Second thoughts")
    pass_everything(tab)
    tab.click("Pests and waste: Critical")
    tab.type("Pests and waste: what did you find?", "Fault in pests")
    tab.reload()
    expect tab.has_text(css("output"), "10 of 10 answered, with 1 finding.")
    tab.click("Log this visit")

    expect tab.address() == "/" and tab.count(css(".assignment")) == 0
    expect pair.host.client.send(Server.logbook.report(march, pair.host.id)).outcome
      == :inspected(inspection([(:pests, :critical)]).answers)
  })
}

test "a sheet isn't logged with a gap, a bare finding or a day that hasn't come" with test_tabs {
  play(() => {
    group = chefs(3)
    run_draw(march)
    tab = open_sheet(pairs(group)[0])
    tab.click("Staff: Pass")
    tab.click("Cold storage: N/A")
    expect tab.is_visible("2 of 10 answered, with 0 findings. Next: Cooking and cooling.")
    expect tab.is_disabled("Log this visit")

    pass_everything(tab)
    tab.click("Staff: Minor")
    tab.type("Staff: what did you find?", " ")
    tab.click("Log this visit")
    expect tab.is_visible("Say what you found, so that it can be fixed.")

    tab.type("Staff: what did you find?", "No apron")
    tab.type("Day of the visit", "2027-03-02")
    tab.click("Log this visit")
    expect tab.is_visible("That day hasn't come yet.") and pairs(group).size == 1
  })
}

test "a visitor logs that they were turned away" with test_tabs {
  play(() => {
    group = chefs(3)
    run_draw(march)
    pair = copy pairs(group)[0]
    tab = open_sheet(pair)
    tab.click("I couldn't get in")
    tab.type("What happened", "Turned away")
    tab.click("Log it")
    sheet = pair.host.client.send(Server.logbook.report(march, pair.host.id))
    expect sheet.outcome is :no_entry and sheet.summary == "Turned away"
  })
}

test "a kitchen that turned its visitor away is listed with no entry, and reads why"
    with test_tabs {
  play(() => {
    var story = Story()
    story.go_to("2027-03-10")
    story.ann.client.send(Server.logbook.log_no_entry(march, story.bo.id, story.today, "Shut"))
    tab = story.bo.client.open_tab("/findings")
    expect tab.texts(css("thead th"))[3..] == ["Findings", "Unfixed"]
    expect tab.texts(css("tbody td")) == ["Bo's Kitchen", "Mar 10, 2027", "Ann", "No entry", "0"]
    tab.click("Bo's Kitchen")
    expect tab.texts(css("blockquote, .note"))
      == ["Shut", "The kitchen couldn't be inspected, so it still counts as unvisited."]
  })
}

test "a visitor withdraws, and their other screen closes the sheet" with test_tabs {
  play(() => {
    group = chefs(3)
    run_draw(march)
    pair = copy pairs(group)[0]
    (tab, other_screen) = (open_sheet(pair), open_sheet(pair))
    tab.click("Withdraw from visit")
    tab.click("Withdraw")
    expect tab.address() == "/" and pairs(group)[0].visitor == bystander(group, pair)
    expect becomes_true(5s, () => other_screen.has_text(css("body"), "You don't have that visit."))
  })
}

test "a sheet whose reply is lost is logged once, and survives a restart" with test_tabs {
  play(() => {
    group = chefs(3)
    run_draw(march)
    pair = copy pairs(group)[0]
    tab = open_sheet(pair)
    pass_everything(tab)
    tab.set_network(each(:lost_request(1), :lost_reply(1)))
    tab.click("Log this visit")
    expect becomes_true(45s, () => tab.address() == "/")
    kill()
    start([])
    expect pair.host.client.send(Server.logbook.reports()).size == 1
  })
}

test "a visitor is shown what's still unfixed from an earlier visit" with test_tabs {
  play(() => {
    // With 40 lots or so to the others' 1 each, the same kitchen soon comes out again.
    var group = chefs(3)
    run_draw(march)
    first = copy pairs(group)[0]
    inspect(first, Question.all.map(question => (question, Grade.critical)))
    for later in 1..=6 {
      group = days_later(31, group)
      run_draw(march.plus_months(later) else never)
      pair = copy pairs(group)[0]
      if pair.host.id != first.host.id {
        inspect(pair, [])
        continue
      }

      expect open_sheet(pair).texts(css(".list li > div")).first()
        == "Cold storage: Fault in cold_storage Found on Mar 1, 2027 · Overdue: was due Mar 3, 2027"
      return
    }

    panic("the kitchen with ten critical findings was never drawn")
  })
}

const pests_note = "Pests and waste: what did you find?"

fn sheet_with_a_finding(pair: Pair) -> BrowserTab {
  tab = open_sheet(pair)
  tab.click("Pests and waste: Critical")
  tab.type(pests_note, "Rats in the larder")
  tab
}

test "however a visit ends elsewhere, an unsent sheet can still be read, even after a reload"
    with test_tabs {
  play(() => {
    group = days_later(5, chefs(3))
    run_draw(march)
    pair = copy pairs(group)[0]
    (tab, visitor) = (sheet_with_a_finding(pair), pair.visitor.client)
    match each(0..4) {
      0 => withdraw_from(pair)
      1 => visitor.send(Server.conflicts.declare(pair.host.id, :other, ""))
      2 => visitor.send(Server.logbook.log_no_entry(march, pair.host.id, day("2027-03-06"), "Shut"))
      else => {
        move_clock(24h * 26)
        run_draw(april)
      }
    }

    tab.reload()
    expect tab.has_text(css("main"), "You don't have that visit.")
    expect becomes_true(5s, () => tab.has_text(css("main"), "Rats in the larder"))
  })
}

test "a finding's note survives a slip onto N/A" with test_tabs {
  play(() => {
    group = chefs(3)
    run_draw(march)
    tab = sheet_with_a_finding(pairs(group)[0])
    tab.click("Pests and waste: N/A")
    tab.click("Pests and waste: Critical")
    expect tab.value(pests_note) == "Rats in the larder"
  })
}

test "no change of grade loses a note, and a report has it only if it's still a finding"
    with test_tabs {
  set_time_limit(3m)
  (detour, grade) = (Grade.all[each(0..Grade.all.size)], each(Grade.minor, :pass, :not_applicable))
  play(() => {
    group = chefs(3)
    run_draw(march)
    pair = copy pairs(group)[0]
    tab = open_sheet(pair)
    pass_everything(tab)
    tab.click("Pests and waste: Critical")
    tab.type(pests_note, "Fault in pests")
    tab.click("Pests and waste: {detour.label}")
    tab.click("Pests and waste: {grade.label}")
    tab.click("Log this visit")
    expect pairs(group).is_empty()
    sheet = pair.host.client.send(Server.logbook.report(march, pair.host.id))
    note: Remark = if grade is :minor { "Fault in pests" } else { "" }
    expect sheet.outcome is :inspected(answers)
      and answers.has(Answer { question: :pests, grade, note })
  })
}

test "a note that's too long isn't hidden by a pass" with test_tabs {
  play(() => {
    group = chefs(3)
    run_draw(march)
    tab = sheet_with_a_finding(pairs(group)[0])
    tab.type(pests_note, "x".repeat(1_001))
    pass_everything(tab)
    tab.click("Log this visit")
    expect tab.is_visible("Keep this to 1,000 characters.")
    tab.type(pests_note, "")
    tab.click("Log this visit")
    expect pairs(group).is_empty()
  })
}

// ## Enter

const transport_note = "Transport: what did you find?"

test "Enter in a note, on a grade or in the day logs nothing, and on the button logs the sheet"
    with test_tabs {
  play(() => {
    var story = Story()
    story.go_to("2027-03-10")
    tab = open_sheet(pairs(story.group())[0])
    var post = Postbag()
    pass_everything(tab)
    tab.click("Transport: Major")
    tab.type(transport_note, "Fault in transport")
    for field in [transport_note, "Transport: Major", "Day of the visit"] {
      tab.press_in(field, "enter")
      expect story.bo.client.send(Server.logbook.reports()).is_empty() and post.empty().is_empty()
      expect tab.has_text(css("output"), "10 of 10 answered, with 1 finding.")
      expect tab.value(transport_note) == "Fault in transport"
    }

    tab.type("Day of the visit", "2027-03-09")
    tab.type("Anything else to say", "A warm van")
    tab.press_in("Log this visit", "enter")
    expect story.bo.client.send(Server.logbook.reports()).size == 1
    report = story.bo.client.send(Server.logbook.report(march, story.bo.id))
    expect report.visited_on == day("2027-03-09") and report.summary == "A warm van"
    expect report.outcome == :inspected(inspection([(:transport, :major)]).answers)
  })
}

// Presses each kind of Enter in each of `fields`, which have to be all that the form has.
fn press_enter_in(tab: BrowserTab, form: Str, fields: [Text]) {
  expect tab.count(css("{form} :is(input, textarea, select)")) == fields.size
  for field in fields {
    for key in ["enter", "shift+enter", "ctrl+enter"] {
      tab.press_in(field, key)
      expect tab.address().starts_with("/visits/")
    }
  }
}

// A browser has another rule for a form with just one line of text, so this tries it with no note.
test "no Enter in any field of a finished sheet logs it, or loses any of it" with test_tabs {
  set_time_limit(2m)
  found: List<(Question, Grade)> = each([], [(:pests, :critical), (:transport, :minor)])
  play(() => {
    group = chefs(3)
    run_draw(march)
    pair = copy pairs(group)[0]
    tab = open_sheet(pair)
    var fields: List<Text> = ["Day of the visit", "Anything else to say"]
    for answer in inspection(found).answers {
      title = answer.question.title
      tab.click("{title}: {answer.grade.label}")
      fields.append(Grade.all.map(grade => "{title}: {grade.label}"))
      if answer.grade is :pass { continue }
      tab.type("{title}: what did you find?", answer.note)
      fields.push("{title}: what did you find?")
    }

    press_enter_in(tab, ".sheet", fields)
    expect pairs(group) == [pair]
    tab.reload()
    tab.click("Log this visit")
    expect pair.host.client.send(Server.logbook.report(march, pair.host.id)).outcome
      == :inspected(inspection(found).answers)
  })
}

test "no Enter in any field logs that a visitor couldn't get in" with test_tabs {
  play(() => {
    group = chefs(3)
    run_draw(march)
    pair = copy pairs(group)[0]
    tab = open_sheet(pair)
    tab.click("I couldn't get in")
    tab.type("What happened", "Turned away")
    press_enter_in(tab, "dialog form", ["Day that you called", "What happened"])
    expect pairs(group) == [pair]
    tab.press_in("Log it", "enter")
    expect pair.host.client.send(Server.logbook.report(march, pair.host.id)).summary.trim()
      == "Turned away"
  })
}

test "the button logs the sheet once, whether it's tapped, double-clicked or pressed with Space"
    with test_tabs {
  play(() => {
    group = chefs(3)
    run_draw(march)
    pair = copy pairs(group)[0]
    tab = open_sheet(pair)
    pass_everything(tab)
    tab.press_in("Day of the visit", "enter")
    match each(0..3) {
      0 => tab.tap("Log this visit")
      1 => tab.double_click("Log this visit")
      else => tab.press_in("Log this visit", "space")
    }

    expect tab.address() == "/" and pair.host.client.send(Server.logbook.reports()).size == 1
  })
}
