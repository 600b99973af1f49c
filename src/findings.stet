// Following up a finding. The kitchen reports its fix, and someone else signs that off or sends it
// back.
import calls { Seen }
import fields
import format { Flat }
import time { Date, YearMonth }
import server/backend { Now, Request, ServerZone, Tx, User }
import server/members { Member }
import ../share/checklist { Question }
import ./access
import ./calendar
import ./notices
import ./notices { News }
import ./reminders
import ./standing
import ./standing { Finding, Urgency }
import ./state { Explanation, Fix, Review, State, database }

pub data FindingId { month: YearMonth, kitchen_id: Text, question: Question }

pub type Progress =
  | unfixed
  | reported(note: Text)
  | sent_back(note: Text, reviewer: Text, reason: Text)
  | signed_off(note: Text?, reviewer: Text)

// What a reviewer decides on. It's sent back with the decision, in case it has changed meanwhile.
pub data Case { id: FindingId, progress: Progress }

pub data FindingCard {
  case: Case,
  kitchen: Text,
  urgency: Flat<Urgency>,
  note: Text,
  found_by: Text,
  doubles_in: YearMonth?,  // the next round, if it will hold double lots there as things stand
  may_report_fix: Bool,
  may_review: Bool,
}

pub fn card(db: State, user: User, finding: Finding, today: Date) -> FindingCard {
  case = case_of(db, finding)
  next = standing.next_round(db, today)
  FindingCard {
    kitchen: db.kitchen_name(finding.kitchen_id),
    urgency: finding.urgency(today),
    note: finding.note,
    found_by: db.member_name(finding.visitor_id),
    doubles_in: if finding.is_doubled(next) { next } else { none },
    may_report_fix: access.may_report_fix(user, finding)
      and case.progress is :unfixed | :sent_back(_, _, _),
    may_review: is_to_review(db, user, finding),
    case,
  }
}

fn is_to_review(db: State, user: User, finding: Finding) -> Bool {
  finding.has_fix_waiting() and access.review_refusal(db, user, finding) is none
}

fn case_of(db: State, finding: Finding) -> Case {
  id = FindingId {
    month: finding.month,
    kitchen_id: finding.kitchen_id,
    question: finding.question,
  }

  fix = finding.fix else return Case { id, progress: :unfixed }
  progress: Progress = match (fix.note, fix.review) {
    (note, some(:signed_off(reviewer_id))) => :signed_off(note, db.member_name(reviewer_id))
    (some(note), some(:sent_back(reviewer_id, reason))) =>
      :sent_back(note, db.member_name(reviewer_id), reason)
    (some(note), none) => :reported(note)
    (none, _) => panic("a fix with no note is signed off")
  }

  Case { id, progress }
}

// `own` has the unfixed findings in the user's kitchen. `overdue` counts the whole group's, and is
// only for a coordinator.
pub data ToDo { own: List<FindingCard>, to_review: List<FindingCard>, overdue: Int? = none }

export query to_do(user: User, zone: ServerZone, now: Now, db: State) -> ToDo {
  claim succeeds and every shown in result.own + result.to_review {
    access.is_reader(db, user, shown.case.id.month, shown.case.id.kitchen_id)
  }

  today = calendar.today(zone, now)
  open = access.findings(db, user).filter(it => not it.is_fixed())
  own = open.filter(it => it.kitchen_id == user.id)
  to_review = open.filter(it => is_to_review(db, user, it))
  ToDo {
    own: pressing_cards(db, user, own, today),
    to_review: pressing_cards(db, user, to_review, today),
    overdue: if access.oversees_findings(user) {
      open.count(it => it.is_overdue(today))
    } else {
      none
    },
  }
}

fn pressing_cards(
  db: State,
  user: User,
  take open: List<Finding>,
  today: Date,
) -> List<FindingCard> {
  claim every shown in result {
    any it in old open {
      it.month == shown.case.id.month and it.kitchen_id == shown.case.id.kitchen_id
    }
  }

  standing.pressing_first(open, today).map(it => card(db, user, it, today))
}

pub data OpenFinding {
  month: YearMonth,
  kitchen_id: Text,
  question: Question,
  kitchen: Text,
  urgency: Flat<Urgency>,
  has_fix_waiting: Bool,
}

pub OpenFinding is fields.Fields

// Every open finding in the group, the most pressing first. It's none unless the user is a
// coordinator.
export query all_open(user: User, zone: ServerZone, now: Now, db: State) -> List<OpenFinding>? {
  claim succeeds
    and if result is some(lines) {
      every line in lines { access.is_reader(db, user, line.month, line.kitchen_id) }
    }

  if not access.oversees_findings(user) { return none }
  today = calendar.today(zone, now)
  open = access.findings(db, user).filter(it => not it.is_fixed())
  standing.pressing_first(open, today).map(it => OpenFinding {
    month: it.month,
    kitchen_id: it.kitchen_id,
    question: it.question,
    kitchen: db.kitchen_name(it.kitchen_id),
    urgency: it.urgency(today),
    has_fix_waiting: it.has_fix_waiting(),
  })
}

// The reported fixes that nobody may review. It needs the accounts, which a query that takes `db`
// can't read.
export query stuck(user: User, zone: ServerZone, now: Now, request: Request) -> List<FindingCard> {
  accounts = database.members().list().items
  database.read(request, db => stuck_among(user, db, accounts, calendar.today(zone, now)))
}

pub fn stuck_among(user: User, db: State, accounts: [Member], today: Date) -> List<FindingCard> {
  claim succeeds and every shown in result {
    access.is_reader(db, user, shown.case.id.month, shown.case.id.kitchen_id)
  }

  access.findings(db, user)
    .filter(it => access.is_told_if_stuck(user, it) and is_stuck(db, accounts, it))
    .map(it => card(db, user, it, today))
}

fn is_stuck(db: State, accounts: [Member], finding: Finding) -> Bool {
  finding.has_fix_waiting() and not access.has_reviewer(db, accounts, finding)
}

export mutation report_fix(
  user: User,
  zone: ServerZone,
  edit db: State,
  edit tx: Tx,
  id: FindingId,
  note: Explanation,
) {
  // A fix is dated when it's reported, and never takes the place of one that's waiting.
  spec key = (id.month, id.kitchen_id, id.question.name)
  claim if succeeds {
    db.fixes.row(key) == Fix { note, reported_on: calendar.today(zone, (old tx).now) }
      and if (old db).fixes.row(key) is some(earlier) { earlier.review is some(:sent_back(_, _)) }
  }

  finding = access.finding(db, user, id.month, id.kitchen_id, id.question)
  if not access.may_report_fix(user, finding) {
    fail calls.forbidden("Only the kitchen itself can report a fix.")
  }

  if finding.is_fixed() { fail calls.invalid("That fix has already been signed off.") }
  if finding.has_fix_waiting() {
    fail calls.invalid("You've already reported that fix. It's waiting to be signed off.")
  }

  reported_on = calendar.today(zone, tx.now)
  db.fixes.put((id.month, id.kitchen_id, id.question.name), Fix { note, reported_on })
  reviewers = tx.members.list().items.filter(it => access.is_reviewer(db, it, finding))
  notices.tell(edit tx, reviewers.map(it => News { to: :member(it.id), topic: :fix_reported }))
}

export mutation sign_off(user: User, edit db: State, edit tx: Tx, seen: Seen<Case>) {
  review(user, edit db, seen, :signed_off(tx.user_id))
}

export mutation send_back(
  user: User,
  zone: ServerZone,
  edit db: State,
  edit tx: Tx,
  seen: Seen<Case>,
  reason: Explanation,
) {
  review(user, edit db, seen, :sent_back(tx.user_id, reason))
  kitchen_id = seen.value.id.kitchen_id
  unfixed = standing.of(db, kitchen_id).unfixed
  overdue = reminders.take_news(edit db.reminders, unfixed, calendar.today(zone, tx.now))
  notices.tell(edit tx, overdue + [News { to: :member(kitchen_id), topic: :fix_sent_back }])
}

fn review(user: User, edit db: State, seen: Seen<Case>, verdict: Review) {
  id = seen.value.id
  finding = access.finding(db, user, id.month, id.kitchen_id, id.question)
  if access.review_refusal(db, user, finding) is some(reason) { fail calls.forbidden(reason) }
  seen.check_unchanged(case_of(db, finding))
  fix = finding.fix else fail calls.invalid("The kitchen hasn't reported a fix yet.")
  if not fix.is_waiting() { fail calls.invalid("That fix has already been reviewed.") }
  db.fixes.put((id.month, id.kitchen_id, id.question.name), Fix { ..fix, review: verdict })
}
