import server/private_rows { Private }
import ./state { Fix, Mark, Reason, Report, Review }
import ./helpers/cast { april, march }
import ./helpers/rows { report_by }

test "nobody logs an audit of their own kitchen, or of their visitor in that round" {
  var before = State {}
  before.reports.insert((march, "ann"), report_by("bo"))
  (month, visitor_id, is_impartial) =
    each((march, "bo", false), (march, "ann", false), (march, "cy", true), (april, "ann", true))

  var after = copy before
  after.reports.insert((month, "bo"), report_by(visitor_id))
  expect audits_are_impartial(before, after) == is_impartial
}

test "a later visitor reviews a fix only by a mark on it, as they log the visit" {
  var before = State {}
  before.reports.insert((march, "ann"), report_by("bo"))
  mark = Mark { month: march, question: :pests, verdict: :put_right }
  var report = Report { ..report_by("cy"), visited_on: april.first_day(), marks: [mark] }
  var kitchen_id = "ann", review: Review = :signed_off("cy")
  slip = each(0..8)
  match slip {
    1 => report.marks[0].question = :dates
    2 => report.marks[0].month = april
    3 => review = :sent_back("cy", "No")
    4 => report.visited_on = march.first_day()
    5 => kitchen_id = "di"
    6 => before.reports.insert((april, "ann"), report)
    7 => before.conflicts.insert(("ann", "cy"), Private("ann", Reason { tie: :other, note: "" }))
    else => {}
  }

  var after = copy before
  if slip != 6 { after.reports.insert((april, kitchen_id), report) }
  after.fixes.insert((march, "ann", "pests"), Fix { note: "Done", review })
  expect reviewers_are_entitled(before, after, "cy", false) == (slip == 0)
}
