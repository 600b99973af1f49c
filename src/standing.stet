// Where each kitchen stands before a draw. This goes only by what has been logged, so it's the same
// for a kitchen whether or not a visit to it is on the way.
import format { Flat }
import time
import time { Date, YearMonth }
import ../share/checklist { Grade, Question, Severity }
import ../share/drum { Lots }
import ./lots
import ./state { Answer, Entry, FindingKey, Fix, Report, State }

// An answer in a report that was graded minor or worse, and what has been done about it since.
pub data Finding {
  month: YearMonth,
  kitchen_id: Text,
  question: Question,
  severity: Severity,
  note: Text,
  visitor_id: Text,
  found_on: Date,
  due_on: Date?,
  fix: Fix?,
}

pub fn Finding.key(self) -> FindingKey { (@month, @kitchen_id, @question.name) }

pub fn Finding.is_fixed(self) -> Bool { @fix?.is_signed_off() == true }

pub fn Finding.has_fix_waiting(self) -> Bool { @fix?.is_waiting() == true }

pub fn Finding.is_overdue(self, today: Date) -> Bool {
  due_on = @due_on else return false
  is_held_off = @fix is some(fix) and fix.is_waiting() and fix.was_reported_on_or_before(due_on)
  today > due_on and not @is_fixed() and not is_held_off
}

// A round is drawn in its own month, so a finding that was due before then is overdue at the draw
// just if it would be on the 1st. The day of the draw makes no difference.
pub fn Finding.is_doubled(self, round: YearMonth) -> Bool { @is_overdue(round.first_day()) }

// What every reader of a finding is sent. Each list adds only what its own readers may know, and
// holds this as a `Flat`, so that in a reply these fields sit beside its own.
pub data Urgency { severity: Severity, found_on: Date, due_on: Date?, is_overdue: Bool }

pub fn Finding.urgency(self, today: Date) -> Flat<Urgency> {
  Flat(Urgency {
    severity: @severity,
    found_on: @found_on,
    due_on: @due_on,
    is_overdue: @is_overdue(today),
  })
}

// The order of every list of open findings: the overdue, then the most severe, then the oldest.
pub fn pressing_first(take findings: List<Finding>, today: Date) -> List<Finding> {
  claim is_permutation(result, old findings)

  findings.sort_by(it => (not it.is_overdue(today), -Int(it.severity), it.found_on))
  findings
}

pub fn findings_in(db: State, month: YearMonth, kitchen_id: Str, report: Report) -> List<Finding> {
  claim every finding in result {
    finding.month == month
      and finding.kitchen_id == kitchen_id
      and finding.visitor_id == report.visitor_id
  }

  claim lots_for_unfixed(result) == lots_owed_for(db, (month, kitchen_id), report)
  claim every round: YearMonth {
    extra_for(result, round) == extra_owed_for(db, (month, kitchen_id), report, round)
  }

  claim every finding in result {
    finding.found_on == report.visited_on
      and finding.fix == db.fixes.row((month, kitchen_id, finding.question.name))
      and every day: Date {
        finding.is_overdue(day) == is_late(report.logged_on, finding.severity, finding.fix, day)
      }
  }

  answers = report.answers()
  var found = List<Finding>()
  for done, answer in answers {
    invariant lots_for_unfixed(found)
      == answers[..done].sum(it => lots_for_answer(db, (month, kitchen_id), it))
    invariant every round: YearMonth {
      extra_for(found, round)
        == answers[..done].sum(it => extra_for_answer(db, (month, kitchen_id), report, it, round))
    }

    if finding_for(db, month, kitchen_id, report, answer) is some(finding) { found.push(finding) }
  }

  found
}

fn finding_for(
  db: State,
  month: YearMonth,
  kitchen_id: Str,
  report: Report,
  answer: Answer,
) -> Finding? {
  claim if result is some(finding) {
    every day: Date {
      finding.is_overdue(day) == is_late(report.logged_on, finding.severity, finding.fix, day)
    }
  }

  claim every round: YearMonth {
    extra_for_answer(db, (month, kitchen_id), report, answer, round)
      == if result is some(finding) { extra_on(finding, round) } else { 0 }
  }

  severity = try answer.grade.severity
  Finding {
    month,
    kitchen_id,
    question: answer.question,
    severity,
    note: answer.note,
    visitor_id: report.visitor_id,
    found_on: report.visited_on,
    due_on: report.logged_on?.plus_days(severity.days_to_fix),
    fix: db.fixes.get((month, kitchen_id, answer.question.name)),
  }
}

// Every report on this kitchen, once each, and no other.
fn reports_on(db: State, kitchen_id: Str) -> List<((YearMonth, Text), Report)> {
  claim every (key, report) in result { key.1 == kitchen_id and db.reports.row(key) == report }
  claim every month: YearMonth {
    db.reports.row((month, kitchen_id)) is none or any (key, _) in result { key.0 == month }
  }

  claim every i in 0..result.size {
    every j in 0..i { result[i].0 != result[j].0 }
  }

  db.reports.all_with_key(it => it.kitchen, kitchen_id).to_list()
}

pub data Standing { joined_on: Date, last_inspected_on: Date?, unfixed: List<Finding> }

pub fn of(db: State, kitchen_id: Str) -> Standing {
  claim db.kitchens.row(kitchen_id)?.joined_on == result.joined_on
  claim is_last_inspection(db, kitchen_id, result.last_inspected_on)
  claim result.unfixed.sum(finding => Int(finding.severity.lots)) == lots_owed(db, kitchen_id)
  claim every round: YearMonth {
    extra_for(result.unfixed, round) == extra_owed(db, kitchen_id, round)
  }

  claim every finding in result.unfixed { finding.kitchen_id == kitchen_id }
  claim every finding in result.unfixed { is_as_saved(db, finding) and not finding.is_fixed() }

  kitchen = db.kitchens.get(kitchen_id) else panic("a kitchen is never removed")
  reports = reports_on(db, kitchen_id)
  inspections = reports.filter(((_, report)) => report.outcome is :inspected(_))
  var findings = List<Finding>()
  for done, (key, report) in reports {
    invariant lots_for_unfixed(findings)
      == reports[..done].sum(((at, saved)) => lots_owed_for(db, at, saved))
    invariant every round: YearMonth {
      extra_for(findings, round)
        == reports[..done].sum(((at, saved)) => extra_owed_for(db, at, saved, round))
    }

    invariant every finding in findings {
      finding.kitchen_id == kitchen_id and is_as_saved(db, finding)
    }

    findings.append(findings_in(db, key.0, kitchen_id, report))
  }

  Standing {
    joined_on: kitchen.joined_on,
    last_inspected_on: inspections.map(((_, report)) => report.visited_on).max(),
    unfixed: findings.filter(finding => not finding.is_fixed()),
  }
}

pub fn Standing.months_unvisited(self, round: YearMonth) -> Size {
  lots.months_unvisited(@last_inspected_on else @joined_on, round)
}

pub fn Standing.lots(self, round: YearMonth) -> Lots {
  claim result
    == 1
      + @months_unvisited(round)
      + @unfixed.sum(finding => Int(finding.severity.lots))
      + extra_for(@unfixed, round)

  doubled = @unfixed.filter(finding => finding.is_doubled(round)).map(finding => finding.severity)
  lots.count(@months_unvisited(round), @unfixed.map(finding => finding.severity), doubled)
}

// The month of the next round that can be drawn.
pub fn next_round(db: State, today: Date) -> YearMonth {
  month = today.year_month()
  if db.rounds.has(month) { month.plus_months(1) else month } else { month }
}

// The drum for a round, as it would be if it were filled now.
pub fn drum_for(db: State, month: YearMonth) -> List<Entry> {
  claim result.map(entry => entry.kitchen_id) == db.kitchens_in_group()
  claim every entry in result { holds_true_lots(db, entry.kitchen_id, month, entry.lots) }

  db.kitchens_in_group().map(id => Entry {
    kitchen_id: id,
    lots: of(db, id).lots(month),
    conflict_count: db.conflicts.count_under(id),
  })
}

// ## What the lots should be
// These restate README.md's weights and deadlines from the saved rows, so don't merge them with the
// code above.

pub spec fn holds_true_lots(db: State, kitchen_id: Str, round: YearMonth, held: Int) -> Bool {
  kitchen = db.kitchens.row(kitchen_id) else return false
  any last: Date? {
    is_last_inspection(db, kitchen_id, last)
      and held
        == 1
          + months_between(last else kitchen.joined_on, round)
          + lots_owed(db, kitchen_id)
          + extra_owed(db, kitchen_id, round)
  }
}

spec fn months_between(day: Date, round: YearMonth) -> Int {
  max(0, 12 * (round.year - day.year) + round.month - day.month - 1)
}

spec fn is_last_inspection(db: State, kitchen_id: Str, last: Date?) -> Bool {
  (last is none or any month: YearMonth { inspected_on(db, kitchen_id, month) == last })
    and every month: YearMonth {
      if inspected_on(db, kitchen_id, month) is some(day) { last is some(latest) and day <= latest }
    }
}

spec fn inspected_on(db: State, kitchen_id: Str, month: YearMonth) -> Date? {
  report = try db.reports.row((month, kitchen_id))
  if report.outcome is :inspected(_) { report.visited_on } else { none }
}

spec fn lots_owed(db: State, kitchen_id: Str) -> Int {
  reports_on(db, kitchen_id).sum(((key, report)) => lots_owed_for(db, key, report))
}

spec fn lots_owed_for(db: State, key: (YearMonth, Text), report: Report) -> Int {
  :inspected(answers) = report.outcome else return 0
  answers.sum(answer => lots_for_answer(db, key, answer))
}

spec fn lots_for_answer(db: State, key: (YearMonth, Text), answer: Answer) -> Int {
  fix = db.fixes.row((key.0, key.1, answer.question.name))
  if fix?.review is some(:signed_off(_)) { 0 } else { weight(answer.grade) }
}

spec fn weight(grade: Grade) -> Int {
  match grade {
    :pass | :not_applicable => 0
    :minor => 1
    :major => 2
    :critical => 4
  }
}

spec fn lots_for_unfixed(findings: [Finding]) -> Int {
  findings.sum(finding => if finding.is_fixed() { 0 } else { Int(finding.severity.lots) })
}

spec fn extra_owed(db: State, kitchen_id: Str, round: YearMonth) -> Int {
  reports_on(db, kitchen_id).sum(((key, report)) => extra_owed_for(db, key, report, round))
}

spec fn extra_owed_for(db: State, key: (YearMonth, Text), report: Report, round: YearMonth) -> Int {
  :inspected(answers) = report.outcome else return 0
  answers.sum(answer => extra_for_answer(db, key, report, answer, round))
}

spec fn extra_for_answer(
  db: State,
  key: (YearMonth, Text),
  report: Report,
  answer: Answer,
  round: YearMonth,
) -> Int {
  severity = answer.grade.severity else return 0
  fix = db.fixes.row((key.0, key.1, answer.question.name))
  if is_late(report.logged_on, severity, fix, round.first_day()) { weight(answer.grade) } else { 0 }
}

spec fn extra_for(findings: [Finding], round: YearMonth) -> Int {
  findings.sum(finding => extra_on(finding, round))
}

spec fn extra_on(finding: Finding, round: YearMonth) -> Int {
  if finding.is_doubled(round) { Int(finding.severity.lots) } else { 0 }
}

spec fn is_as_saved(db: State, finding: Finding) -> Bool {
  db.reports.row((finding.month, finding.kitchen_id))?.visited_on == finding.found_on
    and db.fixes.row(finding.key()) == finding.fix
}

// The kitchen has had its full time by `day`, and has neither a sign-off nor a fix that was
// reported in time and is waiting.
pub spec fn is_late(logged_on: Date?, severity: Severity, fix: Fix?, day: Date) -> Bool {
  logged = logged_on else return false
  if time.days_between(logged, day) <= days_allowed(severity) { return false }
  Fix { review, reported_on, .. } = fix else return true
  match review {
    some(:signed_off(_)) => false
    some(:sent_back(_, _)) => true
    none => reported_on is some(on) and time.days_between(logged, on) > days_allowed(severity)
  }
}

spec fn days_allowed(severity: Severity) -> Int {
  match severity {
    :minor => 28
    :major => 14
    :critical => 2
  }
}

// So a round's lots follow the rule whichever day of its month it's drawn on.
pub proof fn doubling_ignores_the_day(finding: Finding, drawn_on: Date) {
  spec round = drawn_on.year_month()
  claim finding.is_doubled(round)
    == (finding.is_overdue(drawn_on) and finding.due_on is some(due) and due < round.first_day())
}
