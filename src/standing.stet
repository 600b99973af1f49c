// Where each kitchen stands before a draw. This goes only by what has been logged, so it's the same
// for a kitchen whether or not a visit to it is on the way.
import time { Date, YearMonth }
import ../share/checklist { Question, Severity }
import ../share/drum { Lots }
import ./lots
import ./state { Entry, Fix, Report, State }

// A fault in a report, and what has been done about it since.
pub data Finding {
  month: YearMonth,
  kitchen_id: Text,
  question: Question,
  severity: Severity,
  note: Text,
  visitor_id: Text,
  found_on: Date,
  fix: Fix?,
}

pub fn Finding.is_fixed(self) -> Bool { @fix?.is_signed_off() == true }

pub fn findings_in(db: State, month: YearMonth, kitchen_id: Str, report: Report) -> List<Finding> {
  report.answers().filter_map(answer => Finding {
    month,
    kitchen_id,
    question: answer.question,
    severity: try answer.grade.severity,
    note: answer.note,
    visitor_id: report.visitor_id,
    found_on: report.visited_on,
    fix: db.fixes.get((month, kitchen_id, answer.question.name)),
  })
}

pub data Standing { joined_on: Date, last_inspected_on: Date?, unfixed: List<Finding> }

pub fn of(db: State, kitchen_id: Str) -> Standing {
  kitchen = db.kitchens.get(kitchen_id) else panic("a kitchen is never removed")
  reports = db.reports.all_with_key(it => it.kitchen, kitchen_id).to_list()
  inspections = reports.filter(((_, report)) => report.outcome is :inspected(_))
  findings = reports.flat_map(((key, report)) => findings_in(db, key.0, kitchen_id, report))
  Standing {
    joined_on: kitchen.joined_on,
    last_inspected_on: inspections.map(((_, report)) => report.visited_on).max(),
    unfixed: findings.filter(finding => not finding.is_fixed()),
  }
}

pub fn Standing.months_unvisited(self, round: YearMonth) -> Size {
  lots.months_unvisited(@last_inspected_on else @joined_on, round)
}

pub fn Standing.lots(self, round: YearMonth) -> Lots {
  lots.count(@months_unvisited(round), @unfixed.map(finding => finding.severity))
}

// The drum for a round, as it would be if it were filled now.
pub fn drum_for(db: State, month: YearMonth) -> List<Entry> {
  db.kitchens_in_group().map(id => Entry {
    kitchen_id: id,
    lots: of(db, id).lots(month),
    conflict_count: db.conflicts.count_under(id),
  })
}
