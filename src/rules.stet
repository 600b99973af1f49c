// What may change in one transaction. `State.rules` asks each of these after every change, and
// sealed/checks.stet has those that need to look at sealed visits.
import time
import ../share/checklist { Verdict }
import ../share/drum
import ./absences
import ./standing
import ./state { FindingKey, State }

// ## Members and kitchens

pub fn only_own_name(before: State, after: State, user_id: Str) -> Bool {
  after.names.all_changes(before.names, (id, _, _) => id == user_id)
}

pub fn only_own_kitchen(before: State, after: State, user_id: Str) -> Bool {
  after.kitchens.all_changes(before.kitchens, (id, old_kitchen, new_kitchen) => {
    id == user_id or old_kitchen?.details == new_kitchen?.details
  })
}

// A kitchen that could register afresh would shed its months unvisited.
pub fn kitchens_stay_registered(before: State, after: State) -> Bool {
  after.kitchens.all_changes(before.kitchens, (_, old_kitchen, new_kitchen) => {
    old_kitchen is none or old_kitchen?.joined_on == new_kitchen?.joined_on
  })
}

pub fn nobody_leaves_or_returns(before: State, after: State) -> Bool {
  after.kitchens.all_changes(before.kitchens, (_, old_kitchen, new_kitchen) => {
    (old_kitchen?.leaving is none) == (new_kitchen?.leaving is none)
  })
}

// Disabling a member a second time doesn't hide who did it first, or when.
pub fn leavings_are_recorded(before: State, after: State, user_id: Str) -> Bool {
  after.kitchens.all_changes(before.kitchens, (_, old_kitchen, new_kitchen) => {
    leaving = new_kitchen?.leaving else return true
    if old_kitchen?.leaving is some(earlier) { return leaving == earlier }
    leaving.disabled_by == user_id and leaving.rounds_drawn == after.rounds.size()
  })
}

pub fn members_are_unchanged(before: State, after: State) -> Bool {
  after.names.all_changes(before.names, (_, _, _) => false)
    and after.kitchens.all_changes(before.kitchens, (_, _, _) => false)
}

pub fn only_own_conflicts(before: State, after: State, user_id: Str) -> Bool {
  after.conflicts.all_changes(before.conflicts, (key, _, _) => key.0 == user_id)
}

// A count changes just when its conflict goes, and then it goes up by one or starts a new month.
pub fn take_backs_are_counted(before: State, after: State) -> Bool {
  are_all_counted = after.conflicts.all_changes(before.conflicts, (key, _, new_conflict) => {
    new_conflict is not none or after.take_backs.get(key) != before.take_backs.get(key)
  })

  are_all_counted and after.take_backs.all_changes(before.take_backs, (key, was, now) => {
    tally = now else return false
    so_far = if was is some(earlier) and earlier.month == tally.month { earlier.count } else { 0 }
    tally.count == so_far + 1 and before.conflicts.has(key) and not after.conflicts.has(key)
  })
}

// ## Rounds and reports

pub fn rounds_are_drawn_once(before: State, after: State, is_coordinator: Bool) -> Bool {
  after.rounds.all_changes(before.rounds, (_, old_round, _) => old_round is none and is_coordinator)
}

// A draw's date decides who is late. The rules don't know the time zone, so this allows for a day's
// difference.
pub fn rounds_are_not_postdated(before: State, after: State, now: Moment) -> Bool {
  after.rounds.all_new_values(
    before.rounds,
    round => round.drawn_on,
    day => day <= time.date(now + 24h),
  )
}

// `standing.drum_for` is proved to hold each kitchen in the group once, with its true lots.
pub fn drums_are_filled_truly(before: State, after: State) -> Bool {
  after.rounds.all_changes(before.rounds, (month, _, new_round) => {
    round = new_round else return true
    round.entries == standing.drum_for(before, month) and round.entries.size >= drum.fewest_kitchens
  })
}

pub fn absences_are_named(before: State, after: State) -> Bool {
  after.rounds.all_changes(before.rounds, (_, _, new_round) => {
    round = new_round else return true
    round.left_out == absences.left_out(before)
  })
}

pub fn reports_are_written_once(before: State, after: State, user_id: Str) -> Bool {
  after.reports.all_changes(before.reports, (_, old_report, new_report) => {
    old_report is none and new_report?.visitor_id == user_id
  })
}

// Nobody logs an audit of their own kitchen, of one that they've declared a conflict with, or of
// their own visitor in that round. The report says whether the kitchen has declared one with them.
pub fn audits_are_impartial(before: State, after: State) -> Bool {
  after.reports.all_changes(before.reports, (key, _, new_report) => {
    (month, kitchen_id) = key
    visitor_id = new_report?.visitor_id else return true
    visitor_id != kitchen_id
      and not after.conflicts.has((visitor_id, kitchen_id))
      and new_report?.was_opposed == after.conflicts.has((kitchen_id, visitor_id))
      and after.reports.get((month, visitor_id))?.visitor_id != kitchen_id
  })
}

// A fix is reviewed in the reviewer's own name, by the report's visitor, a coordinator or a visitor
// who is logging a mark on it, and never by someone who has a conflict with the kitchen.
pub fn reviewers_are_entitled(
  before: State,
  after: State,
  user_id: Str,
  is_coordinator: Bool,
) -> Bool {
  after.fixes.all_changes(before.fixes, (key, _, new_fix) => {
    (month, kitchen_id, _) = key
    (reviewer_id, verdict) = match new_fix?.review {
      some(:signed_off(id)) => (id, Verdict.put_right)
      some(:sent_back(id, _)) => (id, Verdict.still_there)
      none => return true
    }

    reviewer_id == user_id
      and not after.has_conflict(user_id, kitchen_id)
      and (is_coordinator
        or after.reports.get((month, kitchen_id))?.visitor_id == user_id
        or logs_mark(before, after, key, verdict))
  })
}

// Whether this change logs a later visit to that kitchen, with this verdict on that finding.
fn logs_mark(before: State, after: State, finding: FindingKey, verdict: Verdict) -> Bool {
  (month, kitchen_id, question) = finding
  found_on = before.reports.get((month, kitchen_id))?.visited_on else return false
  not after.reports.all_changes(before.reports, (key, _, new_report) => {
    report = new_report else return true
    key.1 != kitchen_id
      or report.visited_on <= found_on
      or not report.marks.any(
        it => it.month == month and it.question.name == question and it.verdict == verdict
      )
  })
}

pub fn fixes_are_reviewed_by_another(before: State, after: State, user_id: Str) -> Bool {
  after.fixes.all_changes(before.fixes, (key, old_fix, new_fix) => {
    fix = new_fix else return false
    is_own_kitchen = key.1 == user_id
    old_fix?.is_signed_off() != true and (fix.review is none) == is_own_kitchen
  })
}

pub fn reminders_are_kept(before: State, after: State) -> Bool {
  after.reminders.all_old_rows(before.reminders, _ => false)
}
