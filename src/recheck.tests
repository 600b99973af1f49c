import tasks
import test_tabs { BrowserTab, css }
import server/scenarios { becomes_true, stored_rows }
import ../share/checklist { Question, Verdict }
import ./conflicts
import ./findings
import ./logbook { Inspection }
import ./main { play }
import ./helpers/cast { april, day, inspection, march }
import ./helpers/story { Story, marked_sheet, sent_back_by_cy }

with scenarios

test "marks sign off and send back in the visitor's name, and give them no later right" {
  play(() => {
    var story = Story.before_the_recheck()
    story.go_to("2027-04-05")
    story.log_april("2027-04-05", [(:pests, :put_right), (:dates, :still_there)])
    expect story.progress() == [:signed_off(none, "Cy"), sent_back_by_cy, :unfixed]
    expect story.overdue() == [:major] and story.lots() == 7

    cy = story.cy.client
    expect cy.send(Server.logbook.report(april, story.bo.id)).findings.is_empty()
    expect cy.send(Server.logbook.report(march, story.bo.id)) fails e and e.kind is :not_found
    story.report_fix(:cooking)
    expect cy.send(Server.findings.to_do()).to_review.is_empty()
    fix = story.waiting_fix(:cooking)
    expect cy.send(
      each(Server.findings.sign_off(fix), Server.findings.send_back(fix, "No"))
    ) fails e and e.kind is :not_found
    expect story.report_fix(:pests) fails e and e.message.contains("already been signed off")
  })
}

test "while the kitchen's conflict with its visitor stands, the marks are kept and change nothing" {
  play(() => {
    var story = Story.before_the_recheck()
    story.go_to("2027-04-04")
    story.bo.client.send(Server.conflicts.declare(story.cy.id, :other, ""))
    story.go_to("2027-04-05")
    marks: List<(Question, Verdict)> = [(:pests, :put_right), (:dates, :still_there)]
    story.log_april("2027-04-05", marks)
    story.bo.client.send(Server.conflicts.take_back(story.cy.id))

    report = story.bo.client.send(Server.logbook.report(april, story.bo.id))
    expect report.was_opposed and report.marks == marked_sheet("2027-04-05", marks).marks
    expect story.progress() == [:unfixed, :reported("Done"), :unfixed] and story.lots() == 13
  })
}

test "a sheet that's logged late undoes nothing that was done since the visit" {
  play(() => {
    var story = Story.before_the_recheck()
    story.go_to("2027-04-06")
    story.sign_off(:dates)
    story.go_to("2027-04-07")
    story.report_fix(:cooking)
    story.go_to("2027-04-09")
    on_major = each(Verdict.still_there, :put_right)
    story.log_april("2027-04-05", [
      (:pests, :put_right),
      (:dates, on_major),
      (:cooking, :still_there),
    ])
    expect story.progress()
      == [:signed_off(none, "Cy"), :signed_off("Done", "Ann"), :reported("Done")]
    expect story.overdue().is_empty() and story.lots() == 2
    expect story.cy.client.send(Server.logbook.report(april, story.bo.id)).marks.size == 3
  })
}

test "still there sends back only a fix from before the day of the visit" {
  play(() => {
    var story = Story.before_the_recheck()
    story.go_to("2027-04-04")
    story.report_fix(:pests)
    story.go_to("2027-04-05")
    story.report_fix(:cooking)
    story.send_back(:dates)
    story.log_april(
      "2027-04-05",
      [Question.pests, :dates, :cooking].map(it => (it, Verdict.still_there)),
    )
    expect story.progress()
      == [sent_back_by_cy, :sent_back("Done", "Ann", "Not enough"), :reported("Done")]
  })
}

test "put right signs off a fix that's waiting or was sent back, and keeps its note" {
  play(() => {
    story = Story.before_the_recheck()
    if each(true, false) { story.send_back(:dates) }
    story.log_april("2027-04-01", [(:dates, :put_right)])
    expect story.progress() == [:unfixed, :signed_off("Done", "Cy"), :unfixed]
  })
}

test "a fault that's graded again is a second finding, with a deadline of its own" {
  play(() => {
    story = Story.before_the_recheck()
    graded = Inspection {
      ..marked_sheet("2027-04-01", [(:pests, :still_there)]),
      answers: inspection([(:pests, :critical)]).answers,
    }

    story.cy.client.send(Server.logbook.log_inspection(april, story.bo.id, graded))
    own = story.bo.client.send(Server.findings.to_do()).own
    expect own
        .filter(it => it.urgency.value.severity is :critical)
        .filter_map(it => it.urgency.value.due_on)
      == [day("2027-03-12"), day("2027-04-03")]
  })
}

test "a visitor who couldn't get in changes no finding" {
  play(() => {
    story = Story.before_the_recheck()
    story.cy.client.send(Server.logbook.log_no_entry(april, story.bo.id, story.today, "Shut"))
    expect story.progress() == [:unfixed, :reported("Done"), :unfixed]
    expect story.cy.client.send(Server.logbook.report(april, story.bo.id)).marks.is_empty()
  })
}

test "only a finding from a visit dated before this one is rechecked" {
  (visited_on, counts) = each(("2027-04-02", false), ("2027-04-03", false), ("2027-04-04", true))
  play(() => {
    story = Story.with_two_visitors()
    story.log_april(visited_on, [(:pests, :put_right)])
    expect story.progress() == if counts { [:signed_off(none, "Cy")] } else { [:unfixed] }
    expect story.cy.client.send(Server.logbook.report(april, story.bo.id)).marks.is_empty()
      != counts
  })
}

test "marks can't tell a visitor what was once found, or fix what wasn't" {
  play(() => {
    story = Story.before_the_recheck()
    story.sign_off(:dates)
    marks: List<(Question, Verdict)> = [(:dates, :put_right), (:staff, :put_right)]
    story.log_april("2027-04-01", marks)
    expect story.cy.client.send(Server.logbook.report(april, story.bo.id)).marks
      == marked_sheet("2027-04-01", marks).marks
    expect stored_rows("fixes").size == 1
  })
}

test "the server refuses two marks on one finding, or one that's not from another round" {
  play(() => {
    story = Story.before_the_recheck()
    marked = marked_sheet("2027-04-01", [(:pests, :put_right), (:dates, :still_there)])
    whole = story.cy.client.new_call(Server.logbook.log_inspection(april, story.bo.id, marked))
    (from, to) = each(
      (`"question":"dates","verdict"`, `"question":"pests","verdict"`),
      (`"2027-03"`, `"2027-04"`),
      (`"2027-03"`, `"2027-02"`),
    )

    expect whole.body.contains(from)
    expect story.cy.client.post(whole.path, whole.body.replace(from, to)).status() == 400
    expect story.progress()[0] == :unfixed and whole.send().status() == 200
  })
}

test "when a mark and a sign-off arrive together, the sheet is logged and one decision stands" {
  play(() => {
    story = Story.before_the_recheck()
    marked = marked_sheet("2027-04-01", [(:dates, :still_there)])
    racing = [
      story.cy.client.new_call(Server.logbook.log_inspection(april, story.bo.id, marked)),
      story.ann.client.new_call(Server.findings.sign_off(story.waiting_fix(:dates))),
    ]

    simulate(only: [], () => {
      saved = tasks.map_index(2, i => racing[i].send().status() == 200)
      expect saved[0]
      expect story.progress()[1]
        == if saved[1] { :signed_off("Done", "Ann") } else { sent_back_by_cy }
    })
  })
}

// ## Through the page

fn open_sheet(story: Story) -> BrowserTab {
  tab = story.cy.client.open_tab("/visits/2027-04/{story.bo.id}")
  for question in Question.all { tab.click("{question.title}: Pass") }
  tab
}

test "a visitor marks earlier findings, through a reload, and the report keeps the marks"
    with test_tabs {
  is_opposed = each(false, true)
  play(() => {
    var story = Story.before_the_recheck()
    if is_opposed {
      story.bo.client.send(Server.conflicts.declare(story.cy.id, :other, ""))
    }

    story.go_to("2027-04-05")
    tab = open_sheet(story)
    expect tab.texts(css("#recheck .finding-summary")) == [
      "Pests and waste: Fault in pests Found on Mar 5, 2027 · Overdue: was due Mar 12, 2027",
      "Labels and dates: Fault in dates Found on Mar 5, 2027 · Due Mar 24, 2027",
      "Cooking and cooling: Fault in cooking Found on Mar 5, 2027 · Due Apr 7, 2027",
    ]

    tab.click("Cooking and cooling, Mar 5, 2027: Put right")
    tab.click("Pests and waste, Mar 5, 2027: Still there")
    tab.click("Pests and waste, Mar 5, 2027: Put right")
    tab.click("Labels and dates, Mar 5, 2027: Still there")
    tab.click("Cooking and cooling, Mar 5, 2027: Unchecked")
    tab.reload()
    expect tab.texts(css("#recheck [aria-pressed=true]"))
      == ["Put right", "Still there", "Unchecked"]
    expect story.progress() == [:unfixed, :reported("Done"), :unfixed]
    tab.click("Log this visit")

    tab.visit("/findings/2027-04/{story.bo.id}")
    expect tab.texts(css("#marks li")) == [
      "Pests and waste From the March 2027 round Put right",
      "Labels and dates From the March 2027 round Still there",
    ]
    expect tab.is_visible("Nothing new was found wrong.")
    expect tab.screen().contains("These marks changed nothing") == is_opposed
    earlier = story.bo.client.open_tab("/findings/2027-03/{story.bo.id}", browser: "Bo's")
    expect earlier.texts(css(".finding blockquote"))
      == if is_opposed {
        ["Done Waiting to be signed off"]
      } else {
        [
          "It was found put right at a later visit. Signed off by Cy",
          "Done Sent back by Cy: It was still there at a later visit.",
        ]
      }
  })
}

test "an open sheet keeps its marks when one of its findings is signed off" with test_tabs {
  play(() => {
    story = Story.before_the_recheck()
    tab = open_sheet(story)
    tab.click("Labels and dates, Mar 5, 2027: Still there")
    tab.click("Pests and waste, Mar 5, 2027: Put right")
    story.sign_off(:dates)
    expect becomes_true(5s, () => tab.count(css("#recheck li")) == 2)
    tab.reload()
    expect tab.texts(css("#recheck [aria-pressed=true]")) == ["Put right", "Unchecked"]
    tab.click("Log this visit")
    expect story.progress() == [:signed_off(none, "Cy"), :signed_off("Done", "Ann"), :unfixed]
  })
}

test "the findings to recheck follow the day of the visit" with test_tabs {
  play(() => {
    story = Story.with_two_visitors()
    tab = open_sheet(story)
    tab.click("Pests and waste, Apr 3, 2027: Put right")
    tab.type("Day of the visit", "2027-04-03")
    expect tab.count(css("#recheck")) == 0 and tab.count(css("#too-recent li")) == 1
    tab.click("Log this visit")
    expect tab.address() == "/" and story.progress() == [:unfixed]
  })
}
