// What the server saves, and the rules that it follows. Rows are held in memory, and each change is
// synced to a log on disk before the reply is sent.
import calls
import time { Date, YearMonth }
import unicode
import server/members
import server/private_rows { Private }
import server/saved_state
import server/store
import ../share/checklist { Grade, Question }
import ../share/drum { Lots }
import ../share/handovers { Handover }
import ../share/ties { Tie }
import ./roles { Role }
import ./sealed { Sealed }

// A form shows the message that follows each `where`.
pub type Name = Text
  where not it.is_blank() and it.char_count() <= 100, "Enter a name of up to 100 characters."

pub type Address = Text
  where not it.is_blank() and it.char_count() <= 300, "Enter an address of up to 300 characters."

pub type Remark = Text where it.char_count() <= 1_000, "Keep this to 1,000 characters."

pub type Explanation = Remark where not it.is_blank(), "Say what happened."

// What a member says about their kitchen. Only they and its visitors see more than the name.
pub data KitchenDetails { name: Name, address: Address, calling_notes: Remark = "" }

pub data Kitchen { details: KitchenDetails, joined_on: Date, has_left: Bool = false }

pub data Reason { tie: Tie, note: Remark }

// A kitchen as it stood when the drum was filled.
pub data Entry { kitchen_id: Text, lots: Lots, conflict_count: Int }

// What may be known of a round while it's sealed. None of it depends on who was drawn, but the
// seal.
pub data Round { drawn_on: Date, drawn_by: Text, entries: List<Entry>, seal: Text }

pub data Answer { key question: Question, grade: Grade, note: Remark = "" }
  where grade.severity is none or not note.is_blank(),
    "Say what you found, so that it can be fixed."

pub type Answers = List<Answer>
  where it.map(answer => answer.question) == Question.all, "Answer every question once."

// The saved answers aren't `Answers`, so that old reports can still be read if the questions
// change.
pub type Outcome = inspected(List<Answer>) | no_entry

// A visit that has been logged.
pub data Report {
  visitor_id: Text,
  visited_on: Date,
  outcome: Outcome,
  summary: Remark,
  handovers: List<Handover>,
}

pub fn Report.answers(self) -> List<Answer> {
  if @outcome is :inspected(answers) { answers } else { [] }
}

pub data ReportIndexes { kitchen: store.Index<Text> }

pub ReportIndexes is store.Indexes<(YearMonth, Text), Report> {
  fn add_keys(edit self, key: (YearMonth, Text), _report: Report) { @kitchen.add(key.1) }
}

pub type Review = signed_off(reviewer_id: Text) | sent_back(reviewer_id: Text, reason: Explanation)

// What a kitchen says that it has done about a finding.
pub data Fix { note: Explanation, review: Review? = none }

pub fn Fix.is_signed_off(self) -> Bool { @review is some(:signed_off(_)) }

pub type State {
  // By member id. Show these to others, and not email addresses.
  pub names: store.Table<Text, Name> = store.Table(),

  // Each member runs at most one kitchen, so a kitchen goes by its member's id.
  pub kitchens: store.Table<Text, Kitchen> = store.Table(),

  // By the member who declared it, and then the kitchen that they named.
  pub conflicts: store.Table<(Text, Text), Private<Reason>> = store.Table(),
  pub rounds: store.Table<YearMonth, Round> = store.Table(),
  pub sealed: Sealed = Sealed.empty(),

  // By round and kitchen.
  pub reports: store.Table<(YearMonth, Text), Report, store.InMemory, ReportIndexes> =
    store.Table(),

  // By round, kitchen and the name of the question.
  pub fixes: store.Table<(YearMonth, Text, Text), Fix> = store.Table(),
}

pub State is store.Tables

pub fn State.member_name(self, id: Str) -> Name { @names.get(id) else "A former member" }

pub fn State.kitchen_name(self, id: Str) -> Name {
  @kitchens.get(id)?.details.name else "No kitchen"
}

pub fn State.round(self, month: YearMonth) -> Round {
  @rounds.get(month) else fail calls.not_found("That round hasn't been drawn.")
}

pub fn State.has_conflict(self, one: Str, other: Str) -> Bool {
  @conflicts.has((one, other)) or @conflicts.has((other, one))
}

// The ids of the kitchens that haven't left, in the order of their names.
pub fn State.kitchens_in_group(self) -> List<Text> {
  @kitchens.all()
    .to_list()
    .filter(((_, kitchen)) => not kitchen.has_left)
    .sorted_by(((_, kitchen)) => unicode.name_key(kitchen.details.name))
    .map(((id, _)) => copy id)
}

pub const database = saved_state.Database<State>.new()

// Users sign in with an email address that they've shown is theirs. Their session is in a cookie.
pub const store_options: saved_state.Options = saved_state.Options {
  members: members.Options {
    token_transport: :cookie,
    names: :confirmed_emails,
    // So that a coordinator who leaves can be removed by another.
    top_role: Role.coordinator.rank(),
  },
}

pub State is saved_state.Stored {
  keeps_members = true
  keeps_jobs = true
  staff_role = Role.coordinator.rank()  // The lowest rank for an export that takes `Staff`.

  // This runs after every change, whichever mutation, job or sign-up made it. If a rule is broken,
  // nothing is saved. state.tests tries to break each one.
  fn rules(before: State, after: State, edit tx: saved_state.Tx) {
    State { names, kitchens, conflicts, rounds, sealed, reports, fixes } = after
    is_coordinator = tx.role >= Role.coordinator.rank()

    only_own_name = names.all_changes(before.names, (member_id, _, _) => member_id == tx.user_id)
    tx.guard_rule("only a coordinator can set someone else's name", only_own_name or is_coordinator)

    only_own_kitchen = kitchens.all_changes(before.kitchens, (id, old_kitchen, new_kitchen) => {
      id == tx.user_id or old_kitchen?.details == new_kitchen?.details
    })

    kept_own_kitchen = tx.keeps_rule("only its member describes a kitchen", only_own_kitchen)
    proved require kept_own_kitchen

    // A kitchen that could register afresh would shed its months unvisited.
    stays_registered = kitchens.all_changes(before.kitchens, (_, old_kitchen, new_kitchen) => {
      old_kitchen is none or old_kitchen?.joined_on == new_kitchen?.joined_on
    })

    kept_registered = tx.keeps_rule("a kitchen keeps the day that it joined", stays_registered)
    proved require kept_registered

    nobody_leaves = kitchens.all_changes(before.kitchens, (_, old_kitchen, new_kitchen) => {
      (old_kitchen?.has_left else false) == (new_kitchen?.has_left else false)
    })

    kept_in_group = tx.keeps_rule(
      "only a coordinator takes a kitchen out of the group",
      nobody_leaves or is_coordinator,
    )
    proved require kept_in_group

    only_own_conflicts = conflicts.all_changes(before.conflicts, (key, _, _) => key.0 == tx.user_id)
    kept_own_conflicts =
      tx.keeps_rule("a member declares and takes back only their own conflicts", only_own_conflicts)
    proved require kept_own_conflicts

    drawn_once =
      rounds.all_changes(before.rounds, (_, old_round, _) => old_round is none and is_coordinator)
    kept_drawn_once = tx.keeps_rule(
      "a round is drawn once, by a coordinator, and never changed",
      drawn_once and sealed.keeps_seeds(before.sealed),
    )
    proved require kept_drawn_once

    stays_drawn = sealed.keeps_drawn_kitchens(
      before.sealed,
      is_new_round: month => rounds.has(month) and not before.rounds.has(month),
      is_logged: (month, kitchen_id) => reports.has((month, kitchen_id)),
    )

    kept_drawn =
      tx.keeps_rule("only the draw adds a visit, and only logging it ends it", stays_drawn)
    proved require kept_drawn

    tx.guard_rule(
      "nobody is to visit a kitchen that they have a conflict with",
      sealed.all_pairs((visitor, kitchen) => not after.has_conflict(visitor, kitchen)),
    )

    no_swaps = sealed.all_pairs((visitor, kitchen) => {
      sealed.all_pairs(
        (other_visitor, other_kitchen) => other_visitor != kitchen or other_kitchen != visitor
      )
    })

    tx.guard_rule("nobody is to visit the person who is to visit them", no_swaps)

    // An overdue visitor is replaced at a draw. The rules don't know the time zone, so they allow a
    // day's difference.
    is_draw = rounds.size() > before.rounds.size()
    only_for_cause = sealed.all_lost_visits(before.sealed, (visitor_id, visit) => {
      visitor_id == tx.user_id
        or after.has_conflict(visitor_id, visit.kitchen_id)
        or kitchens.get(visitor_id)?.has_left == true
        or (is_draw and visit.due_on <= time.date(tx.now))
    })

    tx.guard_rule(
      "a visitor loses a visit only by choice, conflict, leaving or lateness",
      only_for_cause,
    )

    logged_once = reports.all_changes(before.reports, (_, old_report, new_report) => {
      old_report is none and new_report?.visitor_id == tx.user_id
    })

    kept_logged_once =
      tx.keeps_rule("a report is written once, in its writer's own name", logged_once)
    proved require kept_logged_once

    was_sent = reports.all_changes(before.reports, (key, _, _) => {
      before.sealed.assignments(tx.user_id).any(visit => (visit.month, visit.kitchen_id) == key)
    })

    tx.guard_rule("only its visitor logs a visit", was_sent)

    no_return_visit = reports.all_changes(before.reports, (key, _, _) => {
      reports.get((key.0, tx.user_id))?.visitor_id != key.1
    })

    tx.guard_rule("two chefs never audit each other in the same round", no_return_visit)

    reviewed_by_another = fixes.all_changes(before.fixes, (key, old_fix, new_fix) => {
      fix = new_fix else return false
      is_own_kitchen = key.1 == tx.user_id
      old_fix?.is_signed_off() != true and (fix.review is none) == is_own_kitchen
    })

    kept_reviews = tx.keeps_rule(
      "a kitchen reports its own fixes, someone else reviews them, and a sign-off is final",
      reviewed_by_another,
    )
    proved require kept_reviews
  }
}
