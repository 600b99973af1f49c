// Logging a visit, which unseals it, and reading the report afterward.
import calls
import fields
import time { Date, YearMonth }
import server/backend { Now, ServerZone, Tx, User }
import ./access
import ./calendar
import ./findings
import ./findings { FindingCard }
import ./notices
import ./notices { News }
import ./recheck
import ./reminders
import ./staffing
import ./standing
import ./standing { Finding }
import ./state { Answers, Explanation, FindingKey, Outcome, Remark, Report, State }

pub type Answer = state.Answer
pub type Mark = state.Mark
pub type Marks = state.Marks

pub data Inspection { visited_on: Date, answers: Answers, summary: Remark = "", marks: Marks = [] }

export mutation log_inspection(
  user: User,
  zone: ServerZone,
  edit db: State,
  edit tx: Tx,
  month: YearMonth,
  kitchen_id: Text,
  inspection: Inspection,
) {
  claim if succeeds {
    db.reports.row((month, kitchen_id)) is some(saved)
      and saved.visited_on == inspection.visited_on
      and saved.logged_on == calendar.today(zone, (old tx).now)
      and saved.summary == inspection.summary
      and saved.outcome is :inspected(kept)
      and kept.size == inspection.answers.size
      and every i, entered in inspection.answers { is_kept_as(entered, kept[i]) }
  }

  // The report has only marks that were entered, and nothing else changes a fix.
  claim if succeeds and db.reports.row((month, kitchen_id)) is some(saved) {
    (every mark in saved.marks { inspection.marks.has(mark) }) and every key: FindingKey {
      db.fixes.row(key) == (old db).fixes.row(key)
        or (db.fixes.row(key) is some(fix)
          and recheck.is_by_mark(old db, kitchen_id, saved, key, fix))
    }
  }

  Inspection { visited_on, answers, summary, marks } = inspection
  outcome: Outcome = :inspected(answers.map(without_hidden_note))
  entry = LogEntry { month, kitchen_id, visited_on, outcome, summary, marks }
  log(user, edit db, edit tx, entry, calendar.today(zone, tx.now))
}

spec fn is_kept_as(entered: Answer, kept: Answer) -> Bool {
  kept.question == entered.question
    and kept.grade == entered.grade
    and if entered.grade is :minor | :major | :critical {
      kept.note == entered.note
    } else {
      kept.note == ""
    }
}

// When a finding is changed to a pass, the sheet only hides its note, in case that was a slip.
fn without_hidden_note(answer: Answer) -> Answer {
  if answer.grade.severity is none { Answer { ..answer, note: "" } } else { answer }
}

// For a kitchen that turned its visitor away, or has closed down. It goes on counting as unvisited.
export mutation log_no_entry(
  user: User,
  zone: ServerZone,
  edit db: State,
  edit tx: Tx,
  month: YearMonth,
  kitchen_id: Text,
  visited_on: Date,
  reason: Explanation,
) {
  claim if succeeds {
    db.reports.row((month, kitchen_id)) is some(saved)
      and saved.visited_on == visited_on
      and saved.summary == reason
      and saved.outcome is :no_entry
      and saved.marks.is_empty()
  }

  claim every key: FindingKey { db.fixes.row(key) == (old db).fixes.row(key) }

  entry = LogEntry { month, kitchen_id, visited_on, outcome: :no_entry, summary: reason, marks: [] }
  log(user, edit db, edit tx, entry, calendar.today(zone, tx.now))
}

data LogEntry {
  month: YearMonth,
  kitchen_id: Text,
  visited_on: Date,
  outcome: Outcome,
  summary: Remark,
  marks: List<Mark>,
}

fn log(user: User, edit db: State, edit tx: Tx, entry: LogEntry, today: Date) {
  LogEntry { month, kitchen_id, visited_on, outcome, summary, marks } = entry
  visit = access.assignment(db, user, month, kitchen_id)
  check_entry(entry, db.round(month).drawn_on, db.rounds.all().keys(), today)
  unfixed = standing.of(db, kitchen_id).unfixed
  report = Report {
    visitor_id: user.id,
    visited_on,
    outcome,
    summary,
    handovers: visit.handovers,
    was_opposed: db.conflicts.has((kitchen_id, user.id)),
    logged_on: today,
    marks: recheck.marks_to_keep(marks, unfixed, visited_on),
  }

  marked = recheck.outcomes(report, unfixed, access.may_recheck(db, user, kitchen_id))
  recheck.save(edit db.fixes, marked)
  overdue = reminders.take_news(edit db.reminders, marked, today)
  db.reports.insert((month, kitchen_id), report)
  db.sealed.close(month, kitchen_id)
  visits_given = staffing.settle(edit db, today)
  notices.tell(edit tx, overdue + news_of(kitchen_id, report, marked) + visits_given)
}

fn check_entry(entry: LogEntry, drawn_on: Date, rounds: [YearMonth], today: Date) {
  if entry.visited_on > today {
    fail calls.invalid("That day hasn't come yet.", field: "visited_on")
  }

  if entry.visited_on < drawn_on {
    fail calls.invalid("That's before this round was drawn.", field: "visited_on")
  }

  if entry.marks.any(mark => mark.month == entry.month or not rounds.has(mark.month)) {
    fail calls.invalid("Only a finding from another round's visit can be marked.")
  }
}

fn news_of(kitchen_id: Str, report: Report, marked: [Finding]) -> List<News> {
  var news: List<News> = [News { to: :member(kitchen_id), topic: :visit_logged }]
  if marked.any(finding => not finding.is_fixed()) {
    news.push(News { to: :member(kitchen_id), topic: :fix_sent_back })
  }

  if report.answers().any(answer => answer.grade is :critical) {
    news.push(News { to: :coordinators, topic: :critical_logged })
  }

  news
}

pub data ReportSheet {
  kitchen: Text,
  visitor: Text,
  visited_on: Date,
  outcome: Outcome,
  summary: Text,
  was_opposed: Bool,
  marks: List<Mark>,
  findings: List<FindingCard>,  // the most severe first
}

export query report(
  user: User,
  zone: ServerZone,
  now: Now,
  db: State,
  month: YearMonth,
  kitchen_id: Text,
) -> ReportSheet {
  claim succeeds == access.is_reader(db, user, month, kitchen_id)
  claim if succeeds and db.reports.row((month, kitchen_id)) is some(logged) {
    result.visited_on == logged.visited_on
      and result.outcome == logged.outcome
      and result.summary == logged.summary
      and result.was_opposed == logged.was_opposed
      and result.marks == logged.marks
  }

  saved = access.report(db, user, month, kitchen_id)
  today = calendar.today(zone, now)
  ReportSheet {
    kitchen: db.kitchen_name(kitchen_id),
    visitor: db.member_name(saved.visitor_id),
    visited_on: saved.visited_on,
    outcome: saved.outcome,
    summary: saved.summary,
    was_opposed: saved.was_opposed,
    marks: saved.marks,
    findings: standing.findings_in(db, month, kitchen_id, saved)
      .sorted_by(it => -Int(it.severity))
      .map(it => findings.card(db, user, it, today)),
  }
}

pub data ReportLine {
  month: YearMonth,
  kitchen_id: Text,
  kitchen: Text,
  visitor: Text,
  visited_on: Date,
  was_inspected: Bool,
  findings: Int,
  unfixed: Int,
}

pub ReportLine is fields.Fields

export query reports(user: User, db: State) -> List<ReportLine> {
  claim succeeds
    and every line in result { access.is_reader(db, user, line.month, line.kitchen_id) }
  claim every key: (YearMonth, Text) {
    if succeeds and access.is_reader(db, user, key.0, key.1) {
      any line in result { line.month == key.0 and line.kitchen_id == key.1 }
    }
  }

  access.reports(db, user).map((((month, kitchen_id), saved)) => {
    found = standing.findings_in(db, month, kitchen_id, saved)
    ReportLine {
      month,
      kitchen_id,
      kitchen: db.kitchen_name(kitchen_id),
      visitor: db.member_name(saved.visitor_id),
      visited_on: saved.visited_on,
      was_inspected: saved.outcome is :inspected(_),
      findings: found.size,
      unfixed: found.count(finding => not finding.is_fixed()),
    }
  })
}
