// Who may see and do what. Queries and mutations get their rows from these functions, and don't
// test the user themselves.
import calls
import time { YearMonth }
import server/backend { User }
import server/members { Member }
import server/private_rows
import ../share/checklist { Question }
import ./pairing { Visit }
import ./roles
import ./roles { Role }
import ./standing
import ./standing { Finding, Standing }
import ./state { Kitchen, Reason, Report, State }

pub fn is_coordinator(user: User) -> Bool { roles.with_rank(user.role) is :coordinator }

pub fn can_sign_in(account: Member) -> Bool { not account.disabled and not account.invited }

// The ids of the coordinators who can sign in.
pub fn coordinators(accounts: [Member]) -> List<Text> {
  accounts
    .filter(it => can_sign_in(it) and roles.with_rank(it.role) is :coordinator)
    .map(it => copy it.id)
}

// ## Kitchens

pub fn own_kitchen(db: State, user: User) -> Kitchen? { db.kitchens.get(user.id) }

pub fn own_standing(db: State, user: User) -> Standing? {
  if db.kitchens.has(user.id) { standing.of(db, user.id) } else { none }
}

// There's such a kitchen, and the user runs it or is a coordinator. This doesn't call
// `may_open_history`, or a mistake there would change the claims too.
pub spec fn is_history_reader(db: State, user: User, kitchen_id: Str) -> Bool {
  db.kitchens.row(kitchen_id) is not none
    and (kitchen_id == user.id or user.role >= Role.coordinator.rank())
}

pub fn may_open_history(user: User, kitchen_id: Str) -> Bool {
  kitchen_id == user.id or is_coordinator(user)
}

// The refusal is the same whether or not there's such a kitchen.
pub fn kitchen_for_history(db: State, user: User, kitchen_id: Str) -> Kitchen {
  if may_open_history(user, kitchen_id) and db.kitchens.get(kitchen_id) is some(kitchen) {
    return kitchen
  }

  fail calls.not_found("There's no such record for you to read.")
}

// ## Conflicts

// Each kitchen that the user has named, and why.
pub fn own_conflicts(db: State, user: User) -> List<(Text, Reason)> {
  claim before private_rows.read_as(owner) { owner == user.id }

  reader = private_rows.read_as(user.id)
  db.conflicts.all().under(user.id).map(row => {
    stored = row.value()
    (row.key().1, copy (stored.read(reader) else panic("a conflict is owned by who declared it")))
  })
}

// ## Sealed visits

// This is all that anyone may know of who has been drawn, whatever their role.
pub fn assignments(db: State, user: User) -> List<Visit> {
  claim every visit in result { visit.visitor_id == user.id and visit.kitchen_id != user.id }

  claim if db.sealed.is_filed() {
    every visit in result { db.sealed.visit((visit.month, visit.kitchen_id)) == visit }
  }

  claim every key: (YearMonth, Text) {
    if db.sealed.visit(key) is some(visit) and visit.visitor_id == user.id { result.has(visit) }
  }

  db.sealed.assignments(user.id)
}

// The refusal is the same whether or not the kitchen has been drawn.
pub fn assignment(db: State, user: User, month: YearMonth, kitchen_id: Str) -> Visit {
  claim if succeeds {
    result.visitor_id == user.id and result.month == month and result.kitchen_id == kitchen_id
  }

  claim if db.sealed.is_filed() {
    succeeds == (db.sealed.visit((month, kitchen_id))?.visitor_id == user.id)
  }

  claim if succeeds and db.sealed.is_filed() { db.sealed.visit((month, kitchen_id)) == result }

  assignments(db, user).first_where(it => it.month == month and it.kitchen_id == kitchen_id)
    else fail calls.not_found("You don't have that visit. It may have been logged or passed on.")
}

// Every member may check a finished round.
pub fn seed_once_finished(db: State, month: YearMonth) -> Text? {
  db.sealed.seed_once_finished(month)
}

// ## Reports

// There's such a report, and the user is its kitchen, its visitor or a coordinator. This doesn't
// call `may_read`, or a mistake there would change the claims too.
pub spec fn is_reader(db: State, user: User, month: YearMonth, kitchen_id: Str) -> Bool {
  saved = db.reports.row((month, kitchen_id)) else return false
  kitchen_id == user.id or saved.visitor_id == user.id or user.role >= Role.coordinator.rank()
}

pub fn report(db: State, user: User, month: YearMonth, kitchen_id: Str) -> Report {
  claim succeeds == is_reader(db, user, month, kitchen_id)
  claim if succeeds { db.reports.row((month, kitchen_id)) == result }

  if db.reports.get((month, kitchen_id)) is some(saved) and may_read(user, kitchen_id, saved) {
    return saved
  }

  fail calls.not_found("There's no such report for you to read.")
}

pub fn may_read(user: User, kitchen_id: Str, saved: Report) -> Bool {
  kitchen_id == user.id or saved.visitor_id == user.id or is_coordinator(user)
}

// Every report that the user may read, with its round and kitchen, oldest first.
pub fn reports(db: State, user: User) -> List<((YearMonth, Text), Report)> {
  claim every (key, saved) in result {
    is_reader(db, user, key.0, key.1) and db.reports.row(key) == saved
  }

  claim every key: (YearMonth, Text) {
    if is_reader(db, user, key.0, key.1) {
      any (listed, _) in result { listed == key }
    }
  }

  db.reports.all().to_list().filter(((key, saved)) => may_read(user, key.1, saved))
}

// ## Findings

pub fn findings(db: State, user: User) -> List<Finding> {
  claim every found in result { is_reader(db, user, found.month, found.kitchen_id) }

  reports(db, user).flat_map(((key, saved)) => standing.findings_in(db, key.0, key.1, saved))
}

pub fn finding(
  db: State,
  user: User,
  month: YearMonth,
  kitchen_id: Str,
  question: Question,
) -> Finding {
  claim if succeeds {
    is_reader(db, user, month, kitchen_id)
      and result.month == month
      and result.kitchen_id == kitchen_id
      and db.reports.row((month, kitchen_id))?.visitor_id == result.visitor_id
  }

  standing.findings_in(db, month, kitchen_id, report(db, user, month, kitchen_id))
      .first_where(it => it.question == question)
    else fail calls.not_found("That report has no such finding.")
}

pub fn may_report_fix(user: User, found: Finding) -> Bool { found.kitchen_id == user.id }

// Returns why the user may not review this finding's fix, or none if they may.
pub fn review_refusal(db: State, user: User, found: Finding) -> Str? {
  refusal_for(db, user.id, user.role, found)
}

// Whether the marks on a visit count. That's all the say that a later visitor has in a finding.
pub fn may_recheck(db: State, visitor: User, kitchen_id: Str) -> Bool {
  visitor.id != kitchen_id and not db.has_conflict(visitor.id, kitchen_id)
}

// Whether anyone who can sign in may review this finding's fix.
pub fn has_reviewer(db: State, accounts: [Member], found: Finding) -> Bool {
  claim result == any account in accounts { could_review(db, account, found) }

  accounts.any(it => is_reviewer(db, it, found))
}

pub fn is_reviewer(db: State, account: Member, found: Finding) -> Bool {
  claim result == could_review(db, account, found)

  can_sign_in(account) and refusal_for(db, account.id, account.role, found) is none
}

// This doesn't call `review_rules`, or a mistake there would change the claims too.
pub spec fn could_review(db: State, account: Member, found: Finding) -> Bool {
  not account.disabled
    and not account.invited
    and account.id != found.kitchen_id
    and db.conflicts.row((account.id, found.kitchen_id)) is none
    and db.conflicts.row((found.kitchen_id, account.id)) is none
    and (account.id == found.visitor_id or account.role >= Role.coordinator.rank())
}

pub fn oversees_findings(user: User) -> Bool { is_coordinator(user) }

pub fn is_told_if_stuck(user: User, found: Finding) -> Bool {
  found.kitchen_id == user.id or is_coordinator(user)
}

fn refusal_for(db: State, member_id: Str, rank: Int, found: Finding) -> Str? {
  review_rules(
    is_own_kitchen: found.kitchen_id == member_id,
    has_conflict: db.has_conflict(member_id, found.kitchen_id),
    is_finder_or_coordinator: found.visitor_id == member_id
      or roles.with_rank(rank) is :coordinator,
  )
}

// The first row that matches wins.
table review_rules(
  is_own_kitchen: Bool,
  has_conflict: Bool,
  is_finder_or_coordinator: Bool,
) -> Str? {
  true | _    | _     => "Someone else has to sign off a fix in your own kitchen."
  _    | true | _     => "There's a conflict between you and that kitchen, so someone else has to sign this off."
  _    | _    | false => "Only its visitor or a coordinator can sign off that fix."
  _    | _    | true  => none
}
