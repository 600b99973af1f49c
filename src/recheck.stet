// What a visitor's marks do to the findings from a kitchen's earlier visits.
import calls
import time { Date, YearMonth }
import ./access
import ./standing
import ./standing { Finding }
import ./state { Fix, Mark, Report, State }

// The marks that a report keeps. If the visit's date is moved back, the sheet only hides the marks
// on findings that are no longer earlier, so those are left out here.
//
// A mark on a finding that's signed off is treated like one on a finding that never was, or a
// visitor could learn from the refusals what had once been found.
pub fn marks_to_keep(
  db: State,
  month: YearMonth,
  kitchen_id: Str,
  visited_on: Date,
  marks: [Mark],
) -> List<Mark> {
  if marks.any(mark => mark.month == month or not db.rounds.has(mark.month)) {
    fail calls.invalid("Only a finding from another round's visit can be marked.")
  }

  marks.filter(mark => match open_finding(db, kitchen_id, mark) {
    some(finding) => finding.found_on < visited_on
    none => true
  })
}

// Returns whether any fix was sent back.
pub fn apply_marks(edit db: State, kitchen_id: Str, report: Report) -> Bool {
  if not access.may_recheck(db, report.visitor_id, kitchen_id) { return false }
  var has_sent_back = false
  for mark in report.marks {
    finding = open_finding(db, kitchen_id, mark) else continue
    if marked_fix(finding, mark, report) is some(fix) {
      db.fixes.put((mark.month, kitchen_id, mark.question.name), fix)
      if mark.verdict is :still_there { has_sent_back = true }
    }
  }

  has_sent_back
}

// It's none if the mark changes nothing.
fn marked_fix(finding: Finding, mark: Mark, report: Report) -> Fix? {
  if finding.found_on >= report.visited_on { return none }
  match (mark.verdict, finding.fix) {
    (:put_right, none) => Fix { note: none, review: :signed_off(report.visitor_id) }
    (:put_right, some(fix)) => Fix { ..fix, review: :signed_off(report.visitor_id) }
    (:still_there, some(fix)) if fix.was_waiting_before(report.visited_on) => Fix {
      ..fix,
      review: :sent_back(report.visitor_id, "It was still there at a later visit."),
    }
    (:still_there, _) => none
  }
}

fn open_finding(db: State, kitchen_id: Str, mark: Mark) -> Finding? {
  earlier = try db.reports.get((mark.month, kitchen_id))
  standing.findings_in(db, mark.month, kitchen_id, earlier)
    .first_where(it => it.question == mark.question and not it.is_fixed())
}
