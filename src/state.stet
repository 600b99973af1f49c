// What the server saves, and the rules that it follows. Rows are held in memory, and each change is
// synced to a log on disk before the reply is sent.
import calls
import time { Date, YearMonth }
import unicode
import server/members
import server/private_rows { Private }
import server/saved_state
import server/store
import ../share/checklist { Grade, Question, Verdict }
import ../share/drum { Lots }
import ../share/handovers { Handover }
import ../share/ties { Tie }
import ./roles { Role }
import ./rules
import ./sealed
import ./sealed { Sealed }

// A form shows the message that follows each `where`.
pub type Name = Text
  where not it.is_blank() and it.char_count() <= 100, "Enter a name of up to 100 characters."

pub type Address = Text
  where not it.is_blank() and it.char_count() <= 300, "Enter an address of up to 300 characters."

pub type Remark = Text where it.char_count() <= 1_000, "Keep this to 1,000 characters."

pub type Explanation = Remark where not it.is_blank(), "Say what happened."

// What a member says about their kitchen. Only they and its visitors see more than the name.
pub data KitchenDetails { name: Name, address: Address, calling_notes: Remark = "" }

// Who took a kitchen out of the group, and how many rounds had been drawn by then. Either is none
// if the release that did it didn't save that.
pub data Leaving { disabled_by: Text?, rounds_drawn: Int? }

pub data Kitchen { details: KitchenDetails, joined_on: Date, leaving: Leaving? = none }

pub fn Kitchen.has_left(self) -> Bool { @leaving is not none }

pub Kitchen is store.Row {
  version = 2

  fn upgrade(take old: KitchenV1) -> Kitchen {
    leaving = Leaving { disabled_by: old.disabled_by, rounds_drawn: old.rounds_when_left }
    Kitchen {
      details: old.details,
      joined_on: old.joined_on,
      leaving: if old.has_left { leaving } else { none },
    }
  }
}

// A kitchen as earlier releases saved it.
data KitchenV1 {
  details: KitchenDetails,
  joined_on: Date,
  has_left: Bool = false,
  disabled_by: Text? = none,
  rounds_when_left: Int? = none,
}

pub KitchenV1 is store.Row

pub data Reason { tie: Tie, note: Remark }

// Each time that a conflict comes and goes, a visit may change hands and a chef be mailed.
pub const most_take_backs = 3

// How often a conflict has been taken back, in the latest month that it was.
pub data TakeBacks { month: YearMonth, count: Int } where 1 <= count <= most_take_backs

// A kitchen as it stood when the drum was filled.
pub data Entry { kitchen_id: Text, lots: Lots, conflict_count: Int }

// What may be known of a round while it's sealed. Only the seal depends on who was drawn.
pub data Round {
  drawn_on: Date,
  drawn_by: Text,
  entries: List<Entry>,
  seal: Text,
  left_out: List<Text>? = none,  // The kitchens' ids. Earlier releases didn't save this.
}

pub fn Round.kitchen_ids(self) -> List<Text> {
  claim result == @entries.map(entry => entry.kitchen_id)

  @entries.map(entry => copy entry.kitchen_id)
}

pub data Answer { key question: Question, grade: Grade, note: Remark = "" }
  where grade.severity is none or not note.is_blank(),
    "Say what you found, so that it can be fixed."

pub type Answers = List<Answer>
  where it.map(answer => answer.question) == Question.all, "Answer every question once."

// The saved answers aren't `Answers`, so that old reports can still be read if the questions
// change.
pub type Outcome = inspected(List<Answer>) | no_entry

// A recheck of the finding that this question had, in the same kitchen's report from `month`.
pub data Mark { month: YearMonth, question: Question, verdict: Verdict }

pub type Marks = List<Mark>
  where Set.of(it.map(mark => (mark.month, mark.question))).size == it.size,
    "Mark each finding once at most."

// A visit that has been logged.
pub data Report {
  visitor_id: Text,
  visited_on: Date,
  outcome: Outcome,
  summary: Remark,
  handovers: List<Handover>,
  was_opposed: Bool = false,  // The kitchen's conflict with its visitor stood when this was logged.
  // Earlier releases didn't save this, so their findings have no deadline.
  logged_on: Date? = none,
  marks: List<Mark> = [],
}

pub fn Report.answers(self) -> List<Answer> {
  if @outcome is :inspected(answers) { answers } else { [] }
}

pub data ReportIndexes { kitchen: store.Index<Text> }

pub ReportIndexes is store.Indexes<(YearMonth, Text), Report> {
  fn add_keys(edit self, key: (YearMonth, Text), _report: Report) { @kitchen.add(key.1) }
}

pub type Review = signed_off(reviewer_id: Text) | sent_back(reviewer_id: Text, reason: Explanation)

// What a kitchen says that it has done about a finding.
pub data Fix {
  note: Explanation?,  // It's none if a visitor saw it put right before any fix was reported.
  review: Review? = none,
  reported_on: Date? = none,  // Earlier releases didn't save this.
} where note is not none or review is some(:signed_off(_))

pub fn Fix.is_signed_off(self) -> Bool { @review is some(:signed_off(_)) }

pub fn Fix.is_waiting(self) -> Bool { @review is none }

// A fix with no date counts as reported before any day.
pub fn Fix.was_reported_before(self, day: Date) -> Bool {
  if @reported_on is some(reported_on) { reported_on < day } else { true }
}

pub fn Fix.was_reported_on_or_before(self, day: Date) -> Bool {
  @reported_on == day or @was_reported_before(day)
}

// A round, a kitchen and the name of a question.
pub type FindingKey = (YearMonth, Text, Text)

pub type State {
  // By member id. Show these to others, and not email addresses.
  pub names: store.Table<Text, Name> = store.Table(),

  // Each member runs at most one kitchen, so a kitchen goes by its member's id.
  pub kitchens: store.Table<Text, Kitchen> = store.Table(),

  // By the member who declared it, and then the kitchen that they named.
  pub conflicts: store.Table<(Text, Text), Private<Reason>> = store.Table(),
  pub take_backs: store.Table<(Text, Text), TakeBacks> = store.Table(),  // by the same key
  pub rounds: store.Table<YearMonth, Round> = store.Table(),
  pub sealed: Sealed = Sealed.empty(),

  // By round and kitchen.
  pub reports: store.Table<(YearMonth, Text), Report, store.InMemory, ReportIndexes> =
    store.Table(),

  pub fixes: store.Table<FindingKey, Fix> = store.Table(),

  // The day that each finding was mailed about as overdue.
  pub reminders: store.Table<FindingKey, Date> = store.Table(),
}

pub State is store.Tables

pub fn State.member_name(self, id: Str) -> Name { @names.get(id) else "A former member" }

pub fn State.kitchen_name(self, id: Str) -> Name {
  @kitchens.get(id)?.details.name else "No kitchen"
}

pub fn State.round(self, month: YearMonth) -> Round {
  @rounds.get(month) else fail calls.not_found("That round hasn't been drawn.")
}

pub fn State.has_conflict(self, one: Str, other: Str) -> Bool {
  @conflicts.has((one, other)) or @conflicts.has((other, one))
}

// The ids of the kitchens that haven't left, in the order of their names.
pub fn State.kitchens_in_group(self) -> List<Text> {
  claim every id: Text {
    result.has(id) == (@kitchens.row(id) is some(kitchen) and kitchen.leaving is none)
  }

  claim result.all_distinct(id => id)

  staying = @kitchens.all().to_list().filter(((_, kitchen)) => not kitchen.has_left())
  spec by_id = staying
  prove every (id, kitchen) in by_id { @kitchens.row(id) == kitchen and not kitchen.has_left() }
  prove every id: Text {
    if @kitchens.row(id)?.has_left() == false {
      any (key, _) in by_id { key == id }
    }
  }

  prove by_id.all_distinct(row => row.0)
  by_name = staying.sorted_by(((_, kitchen)) => unicode.name_key(kitchen.details.name))
  proof permutation_distinct(by_name, by_id, row => row.0)
  ids = by_name.map(((id, _)) => copy id)
  prove every (id, kitchen) in by_name { @kitchens.row(id) == kitchen and not kitchen.has_left() }
  prove every id in ids { @kitchens.row(id)?.has_left() == false }
  prove every (id, _) in by_name { ids.has(id) }
  prove every (id, _) in by_id { ids.has(id) }
  ids
}

// The chefs who can be given a visit: those whose kitchens were in the latest drum, which every
// member can see. Who has joined or been disabled since doesn't count, as that's up to a
// coordinator.
pub fn State.chefs_on_call(self) -> List<Text> {
  // The rules and the pairing both call this, so only this claim would notice a mistake in it.
  claim if @rounds.entries().last() is some((_, round)) {
    result == round.entries.map(entry => entry.kitchen_id)
  } else {
    result.is_empty()
  }

  latest = @rounds.all().values().last() else return []
  latest.kitchen_ids()
}

pub const database = saved_state.Database<State>.new()

// Users sign in with an email address that they've shown is theirs. Their session is in a cookie.
pub const store_options: saved_state.Options = saved_state.Options {
  members: members.Options {
    token_transport: :cookie,
    names: :confirmed_emails,
    // So that a coordinator who leaves can be removed by another.
    top_role: Role.coordinator.rank(),
  },
}

pub State is saved_state.Stored {
  keeps_members = true
  keeps_jobs = true
  staff_role = Role.coordinator.rank()  // The lowest rank for an export that takes `Staff`.

  // This runs after every change, whichever mutation, job or sign-up made it. If a rule is broken,
  // nothing is saved. state.tests and sealed.tests try to break each one.
  //
  // The sections can't be functions of their own, since a `proved require` is only proved of every
  // route if it's in this one.
  fn rules(before: State, after: State, edit tx: saved_state.Tx) {
    // A new table won't compile until it's listed here, which is a reminder to give it a rule.
    State {
      names: _,
      kitchens: _,
      conflicts: _,
      take_backs: _,
      rounds: _,
      sealed: _,
      reports: _,
      fixes: _,
      reminders: _,
    } = after

    is_coordinator = tx.role >= Role.coordinator.rank()

    // ## Members and kitchens

    tx.guard_rule(
      "only a coordinator can set someone else's name",
      rules.only_own_name(before, after, tx.user_id) or is_coordinator,
    )

    kept_kitchens = tx.keeps_rule(
      "only its member describes a kitchen, and it keeps the day that it joined",
      rules.only_own_kitchen(before, after, tx.user_id)
        and rules.kitchens_stay_registered(before, after),
    )
    proved require kept_kitchens

    kept_in_group = tx.keeps_rule(
      "only a coordinator takes a kitchen out of the group",
      rules.nobody_leaves_or_returns(before, after) or is_coordinator,
    )
    proved require kept_in_group

    kept_leavings = tx.keeps_rule(
      "a kitchen remembers who disabled it and when it left, for as long as it's out",
      rules.leavings_are_recorded(before, after, tx.user_id),
    )
    proved require kept_leavings

    kept_apart = tx.keeps_rule(
      "a change to the members changes no visit",
      rules.members_are_unchanged(before, after) or sealed.visits_are_unchanged(before, after),
    )
    proved require kept_apart

    // ## Conflicts

    kept_conflicts = tx.keeps_rule(
      "a member declares and takes back only their own conflicts",
      rules.only_own_conflicts(before, after, tx.user_id),
    )
    proved require kept_conflicts

    kept_count = tx.keeps_rule(
      "a conflict is counted each time that it's taken back",
      rules.take_backs_are_counted(before, after),
    )
    proved require kept_count

    // ## Rounds

    kept_rounds = tx.keeps_rule(
      "a round is drawn once, by a coordinator, and never changed",
      rules.rounds_are_drawn_once(before, after, is_coordinator)
        and sealed.seeds_are_kept(before, after),
    )
    proved require kept_rounds

    tx.guard_rule(
      "a round isn't dated ahead",
      rules.rounds_are_not_postdated(before, after, tx.now),
    )

    kept_drawn = tx.keeps_rule(
      "only the draw adds a visit, and only logging it ends it",
      sealed.kitchens_stay_drawn(before, after),
    )
    proved require kept_drawn

    kept_drum = tx.keeps_rule(
      "the drum holds each kitchen in the group, with its true lots",
      rules.drums_are_filled_truly(before, after),
    )
    proved require kept_drum

    kept_absences = tx.keeps_rule(
      "a round names just the kitchens that have left since the draw before",
      rules.absences_are_named(before, after),
    )
    proved require kept_absences

    kept_pulls = tx.keeps_rule(
      "a round's visits are just the pulls of its sealed seed",
      sealed.every_pull_is_visited(before, after) and sealed.every_visit_was_pulled(before, after),
    )
    proved require kept_pulls

    // ## Reports and findings

    kept_reports = tx.keeps_rule(
      "a report is written once, in its writer's own name",
      rules.reports_are_written_once(before, after, tx.user_id),
    )
    proved require kept_reports

    kept_reviews = tx.keeps_rule(
      "a kitchen reports its own fixes, someone else reviews them, and a sign-off is final",
      rules.fixes_are_reviewed_by_another(before, after, tx.user_id),
    )
    proved require kept_reviews

    kept_reviewers = tx.keeps_rule(
      "a fix is reviewed by its finder, a coordinator or a later visitor's mark, with no conflict",
      rules.reviewers_are_entitled(before, after, tx.user_id, is_coordinator),
    )
    proved require kept_reviewers

    kept_reminders = tx.keeps_rule(
      "a reminder is never forgotten, so it isn't sent again",
      rules.reminders_are_kept(before, after),
    )
    proved require kept_reminders

    // ## Visitors

    // Refusing a change by any of these would tell its caller something of a sealed visit. So it's
    // proved that none is ever broken, given that the saved visits were fair to begin with.
    are_filed = sealed.passes_filing_check(after)
    tx.guard_rule("a visit keeps its kitchen", are_filed)
    no_conflicts = sealed.passes_conflict_check(after)
    tx.guard_rule("no visitor has declared a conflict with the kitchen", no_conflicts)
    none_across = sealed.new_visitors_have_no_conflicts(before, after)
    tx.guard_rule("nobody is given a visit across a conflict", none_across)
    no_swaps = sealed.passes_swap_check(after)
    tx.guard_rule("nobody is to visit their own visitor", no_swaps)
    only_for_cause = sealed.visitors_lose_visits_only_for_cause(before, after, tx.user_id)
    tx.guard_rule(
      "a visitor loses a visit only by choice or their own conflict, or at a draw if out or late",
      only_for_cause,
    )
    only_on_call = sealed.new_visitors_are_on_call(before, after)
    tx.guard_rule("a visit only goes to a chef from the latest drum", only_on_call)
    only_shortlisted = sealed.shortlists_are_followed(before, after)
    tx.guard_rule(
      "a left-out visitor's visit stays in its round, and away from their disabler",
      only_shortlisted,
    )
    only_visitors_log = sealed.only_visitors_log(before, after, tx.user_id)
    tx.guard_rule("only its visitor logs a visit", only_visitors_log)
    are_impartial = rules.audits_are_impartial(before, after)
    tx.guard_rule("every audit is impartial", are_impartial)

    // Only the tests that break a rule on purpose skip the proof. package.stet lets nothing else.
    if not tx.skips_proof {
      proved require if sealed.are_fair(before) { sealed.are_fair(after) }
      proved require if sealed.are_fair(before) { are_filed and no_conflicts and no_swaps }
      proved require if sealed.are_fair(before) { none_across }
      proved require if sealed.are_fair(before) { only_for_cause }
      proved require if sealed.are_fair(before) { only_on_call }
      proved require if sealed.are_fair(before) { only_shortlisted }
      proved require if sealed.are_fair(before) { only_visitors_log }
      proved require if sealed.are_fair(before) { are_impartial }

      // No change leaves a visit waiting that somebody may make.
      proved require if sealed.are_fair(before) and sealed.is_fully_staffed(before) {
        sealed.is_fully_staffed(after)
      }
    }
  }

  // A new release doesn't start on visits that aren't fair, since the proofs above rest on that.
  // `before` is empty at a start.
  fn invariants(before: State, after: State, edit checks: saved_state.Checks) {
    starts_fair = before.rounds.size() > 0 or sealed.passes_fairness_check(after)
    checks.guard_rule("the saved visits are fair", starts_fair)
    proved require if before.rounds.entries().is_empty() and starts_fair { sealed.are_fair(after) }
  }
}

pub proof fn new_state_is_fair() { claim sealed.are_fair(State {}) }

pub proof fn new_state_is_staffed() { claim sealed.is_fully_staffed(State {}) }
