// What a visitor's marks do to the findings from a kitchen's earlier visits. These are given the
// kitchen's open findings and not the whole State, so nothing sealed can bear on them.
import time { Date }
import server/store
import ./standing { Finding }
import ./state { FindingKey, Fix, Mark, Report, State }

// The marks that a report keeps. If the visit's date is moved back, the sheet only hides the marks
// on findings that are no longer earlier, so those are left out here.
//
// A mark on a finding that's signed off is treated like one on a finding that never was, or a
// visitor could learn from the refusals what had once been found.
pub fn marks_to_keep(marks: [Mark], unfixed: [Finding], visited_on: Date) -> List<Mark> {
  marks.filter(mark => not unfixed.any(it => is_on(mark, it) and it.found_on >= visited_on))
}

// Returns the findings that the marks change, each with its new fix.
pub fn outcomes(report: Report, unfixed: [Finding], may_recheck: Bool) -> List<Finding> {
  if not may_recheck { return [] }
  unfixed.filter_map(finding => {
    mark = try report.marks.first_where(it => is_on(it, finding))
    Finding { ..finding, fix: try marked_fix(finding, mark, report) }
  })
}

pub fn save(edit fixes: store.Table<FindingKey, Fix>, findings: [Finding]) {
  claim every key: FindingKey {
    fixes.row(key) == (old fixes).row(key)
      or any it in findings { it.key() == key and it.fix == fixes.row(key) }
  }

  for finding in findings {
    if finding.fix is some(fix) { fixes.put(finding.key(), fix) }
  }
}

fn is_on(mark: Mark, finding: Finding) -> Bool {
  mark.month == finding.month and mark.question == finding.question
}

// It's none if the mark changes nothing.
fn marked_fix(finding: Finding, mark: Mark, report: Report) -> Fix? {
  if finding.found_on >= report.visited_on { return none }
  match (mark.verdict, finding.fix) {
    (:put_right, none) => Fix { note: none, review: :signed_off(report.visitor_id) }
    (:put_right, some(fix)) => Fix { ..fix, review: :signed_off(report.visitor_id) }
    (:still_there, some(fix))
      if fix.is_waiting() and fix.was_reported_before(report.visited_on) => Fix {
        ..fix,
        review: :sent_back(report.visitor_id, "It was still there at a later visit."),
      }
    (:still_there, _) => none
  }
}

// One of the report's marks gives this fix to that finding. This restates NOTES.md from the saved
// rows, so don't merge it with the code above.
pub spec fn is_by_mark(
  was: State,
  kitchen_id: Str,
  report: Report,
  key: FindingKey,
  fix: Fix,
) -> Bool {
  key.1 == kitchen_id
    and report.visitor_id != kitchen_id
    and was.conflicts.row((kitchen_id, report.visitor_id)) is none
    and was.conflicts.row((report.visitor_id, kitchen_id)) is none
    and was.reports.row((key.0, kitchen_id)) is some(earlier)
    and earlier.visited_on < report.visited_on
    and was.fixes.row(key)?.review is not some(:signed_off(_))
    and any mark in report.marks {
      mark.month == key.0 and mark.question.name == key.2 and match mark.verdict {
        :put_right => fix.review == some(:signed_off(report.visitor_id))
        :still_there => fix.review is some(:sent_back(reviewer_id, _))
          and reviewer_id == report.visitor_id
          and was.fixes.row(key) is some(waiting)
          and waiting.review is none
          and if waiting.reported_on is some(day) { day < report.visited_on }
      }
    }
}
