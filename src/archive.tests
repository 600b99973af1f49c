import test_tabs { css }
import server/scenarios { becomes_true }
import ../share/checklist { Grade, Question, Verdict }
import ../share/drum
import ./conflicts
import ./logbook
import ./main { play }
import ./state { Answer, Answers, Mark, Marks }
import ./helpers/accounts { signed_in }
import ./helpers/cast {
  april, bystander, chef, chefs, day, days_later, inspect, inspection, march, may, pairs, run_draw,
  set_disabled,
}
import ./helpers/story { Story }

with scenarios, test_tabs

test "a round shows no lots, seed or visit until its last visit is logged" {
  play(() => {
    group = chefs(4)
    run_draw(march)
    inspect(pairs(group)[0], [])
    tab = group[0].client.open_tab("/rounds")
    tab.click("March 2027")
    expect tab.texts(css(".names li"))
      == ["Ann's Kitchen", "Bo's Kitchen", "Cy's Kitchen", "Di's Kitchen"]
    expect group[0].client.send(Server.archive.record(march)).opened is none

    inspect(pairs(group)[0], [])
    expect becomes_true(5s, () => tab.has_text(css("main"), "The seed fits the seal"))
    expect tab.count(css(".procedure > li")) == 2
  })
}

test "a finished round shows the drum as it stood, and the pull that its seed gives" {
  play(() => {
    // In June, Bo and Cy hold 3 lots each, and Ann, who has just joined, holds 1.
    var group = days_later(95, [chef("Bo"), chef("Cy")])
    group.push(chef("Ann"))
    june = YearMonth { year: 2027, month: 6 }
    group[0].client.send(Server.conflicts.declare(group[1].id, :other, ""))
    run_draw(june)
    group[0].client.send(Server.conflicts.take_back(group[1].id))
    pair = copy pairs(group)[0]
    sheet = logbook.Inspection {
      ..inspection([(:pests, :major), (:staff, :minor)]),
      visited_on: day("2027-06-04"),
    }

    pair.visitor.client.send(Server.logbook.log_inspection(june, pair.host.id, sheet))

    reader = bystander(group, pair).client
    tab = reader.open_tab("/rounds/2027-06")
    expect tab.texts(css("tbody td")) == [
      "Ann's Kitchen", "1", "1", "0", "Bo's Kitchen", "3", "2–4", "1", "Cy's Kitchen", "3", "5–7",
      "0",
    ]

    seed = copy (reader.send(Server.archive.record(june)).opened else never).seed
    expect tab.texts(css(".ticket")) == ["Lot {drum.draw(seed, [1, 3, 3])[0].lot} of 7"]
    expect tab.texts(css(".facts code")) == [drum.seal(seed, [1, 3, 3])]
    expect tab.texts(css(".procedure h3")) == ["{pair.host.name}'s Kitchen"]
    expect tab.texts(css(".procedure p"))
      == ["{pair.visitor.name} called on Jun 4, and recorded 2 findings."]
    expect pair.host.client.open_tab("/rounds/2027-06", browser: "host's")
      .is_visible("Read the report")
  })
}

test "ten passes find nothing wrong, and the finished round says how to check it by hand" {
  play(() => {
    var story = Story()
    story.go_to("2027-03-10")
    story.log_march([])
    tab = story.bo.client.open_tab("/findings/2027-03/{story.bo.id}")
    expect tab.is_visible("Nothing was found wrong.")

    tab.visit("/rounds/2027-03")
    tab.click("Check it without this app")
    seed = copy (story.bo.client.send(Server.archive.record(march)).opened else never).seed
    expect tab.texts(css("details code")) == ["{seed} 1,1,1", "{seed} 1"]
  })
}

// What Ann reads in April's round, once Cy has logged this visit to Bo on the 2nd. March's visit
// found a critical fault in pests.
fn told_of_april(answers: Answers, marks: Marks) -> List<Text> {
  var told = List<Text>()
  play(() => {
    var story = Story.before_the_recheck()
    story.go_to("2027-04-02")
    sheet = logbook.Inspection { visited_on: story.today, answers, marks }
    story.cy.client.send(Server.logbook.log_inspection(april, story.bo.id, sheet))
    told = story.ann.client.open_tab("/rounds/2027-04").texts(css(".procedure p"))
  })

  told
}

test "a round doesn't say that nothing was wrong when a critical fault was still there" {
  answers = Question.all.map(question => Answer {
    question,
    grade: if question is :pests { :not_applicable } else { :pass },
  })

  expect told_of_april(answers, [Mark { month: march, question: :pests, verdict: :still_there }])
    == ["Cy called on Apr 2, and recorded no new findings."]
}

test "whatever its other answers and its marks, a round only counts a sheet's own findings" {
  set_time_limit(3m)
  sheets: List<(List<Grade>, Grade, Text)> = [
    ([], :pass, "no new findings"),
    ([], :not_applicable, "no new findings"),
    ([:minor], :pass, "1 finding"),
    ([:critical, :major], :not_applicable, "2 findings"),
  ]

  (found, rest, counted) = copy sheets[each(0..sheets.size)]
  verdicts: List<Verdict> = each([], [:still_there], [:put_right])
  answers = Question.all.map(question => {
    Answer { question, grade: found.get(Int(question)) else rest, note: "Seen" }
  })

  marks = verdicts.map(verdict => Mark { month: march, question: :pests, verdict })
  expect told_of_april(answers, marks) == ["Cy called on Apr 2, and recorded {counted}."]
}

test "everyone can see that a visit was passed on, and that the kitchen didn't let the next chef in" {
  play(() => {
    group = chefs(3)
    run_draw(march)
    first = copy pairs(group)[0]
    first.visitor.client.send(Server.conflicts.declare(first.host.id, :other, ""))
    second = copy pairs(group)[0].visitor
    second.client.send(Server.logbook.log_no_entry(march, first.host.id, day("2027-03-01"), "Shut"))
    expect first.visitor.client.open_tab("/rounds/2027-03").texts(css(".procedure p")) == [
      "{second.name} called on Mar 1, and couldn't get in.",
      "A visitor declared a conflict, so the visit was passed on.",
    ]
  })
}

test "the list has the newest round first, and an older one can still be sealed" {
  play(() => {
    var group = chefs(3)
    expect group[0].client.send(Server.archive.record(march)) fails e
      and e.message == "That round hasn't been drawn."
    run_draw(march)
    group = days_later(31, group)
    run_draw(april)
    inspect(pairs(group).first_where(it => it.month == april) else never, [])
    tab = group[0].client.open_tab("/rounds")
    expect tab.texts(css(".round h2")) == ["April 2027", "March 2027"]
    expect tab.texts(css(".stamp")) == ["Finished", "Sealed"]
    expect group[0].client.send(Server.archive.record(march)).opened is none
    tab.visit("/rounds/2027-04")
    expect tab.is_visible("No kitchen came in or was left out since March 2027.")
  })
}

test "a round names who came in and who was left out since the one before, sealed or finished" {
  play(() => {
    var group = chefs(4)
    run_draw(march)
    for pair in pairs(group) { inspect(pair, []) }
    first = group[0].client.open_tab("/rounds/2027-03", browser: "in March")
    expect not first.screen().contains(" since ")
    first.close()

    // April is skipped. Ed's leaving after May's draw doesn't change what it shows.
    admin = signed_in("admin")
    set_disabled(group[1], true)
    group = days_later(61, group.filter(it => it.name != "Bo") + [chef("Ed")])
    run_draw(may)
    is_finished = each(false, true)
    if is_finished {
      for pair in pairs(group) { inspect(pair, []) }
    }

    set_disabled(group[3], true)
    tab = group[0].client.open_tab("/rounds/2027-05")
    expect tab.texts(css(".stamp")) == [if is_finished { "Finished" } else { "Sealed" }]
    expect tab.texts(css("#came-in :is(h2, li)")) == ["Came in since March 2027", "Ed's Kitchen"]
    expect tab.texts(css("#left-out :is(h2, li)")) == ["Left out since March 2027", "Bo's Kitchen"]
  })
}
