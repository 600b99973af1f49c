// The checks that need to look at the sealed tables. `State.rules` runs them after every change.
part of sealed

// ## Fair visits
// Each of these is proved to decide its specification in specs.stet.

pub fn passes_fairness_check(db: State) -> Bool {
  claim result == are_fair(db)

  passes_filing_check(db) and passes_conflict_check(db) and passes_swap_check(db)
}

pub fn passes_filing_check(db: State) -> Bool {
  claim result == db.sealed.is_filed()

  db.sealed.visits.all().to_list().all(((key, visit)) => key == (visit.month, visit.kitchen_id))
}

pub fn passes_conflict_check(db: State) -> Bool {
  claim result == has_no_conflicts(db)

  db.sealed.visits.all().to_list().all(((key, visit)) => {
    chef = visit.visitor_id else return true
    not db.conflicts.has((chef, key.1))
  })
}

pub fn passes_swap_check(db: State) -> Bool {
  claim result == has_no_swaps(db)

  rows = db.sealed.visits.all().to_list()
  rows.all(((key, visit)) => {
    chef = visit.visitor_id else return true
    db.reports.get((key.0, chef))?.visitor_id != key.1
      and not rows.any(((other_key, other)) => other_key.1 == chef and other.visitor_id == key.1)
  })
}

// ## Rounds

pub fn seeds_are_kept(before: State, after: State) -> Bool {
  after.sealed.seeds.all_old_rows(before.sealed.seeds, _ => false)
}

// A visit appears only when its round is drawn, and goes only when its own visitor logs it.
pub fn kitchens_stay_drawn(before: State, after: State) -> Bool {
  after.sealed.visits.all_changes(before.sealed.visits, (key, old_visit, new_visit) => {
    match (old_visit, new_visit) {
      (none, _) => after.rounds.has(key.0) and not before.rounds.has(key.0)
      (some(_), none) => after.reports.has(key)
      (some(_), some(_)) => true
    }
  })
}

// A new round has the seal of its saved seed, and a visit to each kitchen that this seed pulls.
pub fn every_pull_is_visited(before: State, after: State) -> Bool {
  after.rounds.all_changes(before.rounds, (month, _, new_round) => {
    round = new_round else return true
    seed = after.sealed.seeds.get(month) else return false
    round.seal == drum.seal(seed, round.entries.map(entry => entry.lots))
      and pulled(round.entries, seed)
        .all(kitchen_id => after.sealed.visits.has((month, kitchen_id)))
  })
}

pub fn every_visit_was_pulled(before: State, after: State) -> Bool {
  after.sealed.visits.all_changes(before.sealed.visits, (key, old_visit, _) => {
    if old_visit is not none { return true }
    round = after.rounds.get(key.0) else return false
    seed = after.sealed.seeds.get(key.0) else return false
    pulled(round.entries, seed).has(key.1)
  })
}

// The kitchens that a member's browser will expect when it replays this round.
fn pulled(entries: [Entry], seed: Str) -> List<Text> {
  pulls = drum.draw(seed, entries.map(entry => entry.lots))
  pulls.map(pull => copy entries[pull.position].kitchen_id)
}

// ## Visitors

pub fn visits_are_unchanged(before: State, after: State) -> Bool {
  after.sealed.visits.all_changes(before.sealed.visits, (_, _, _) => false)
}

pub fn only_visitors_log(before: State, after: State, user_id: Str) -> Bool {
  after.reports.all_changes(before.reports, (key, _, _) => {
    before.sealed.visits.get(key)?.visitor_id == user_id and not after.sealed.visits.has(key)
  })
}

pub fn new_visitors_are_on_call(before: State, after: State) -> Bool {
  after.sealed.visits.all_changes(before.sealed.visits, (_, old_visit, new_visit) => {
    visitor_id = new_visit?.visitor_id else return true
    old_visit?.visitor_id == visitor_id or after.chefs_on_call().has(visitor_id)
  })
}

// A late visitor who is given the same visit afresh gets a new date, and so counts as new.
pub fn new_visitors_have_no_conflicts(before: State, after: State) -> Bool {
  after.sealed.visits.all_changes(before.sealed.visits, (key, old_visit, new_visit) => {
    visitor_id = new_visit?.visitor_id else return true
    (old_visit?.visitor_id == visitor_id and old_visit?.due_on == new_visit?.due_on)
      or not after.has_conflict(visitor_id, key.1)
  })
}

// Each draw renews the shortlists, nothing else changes one, and no visit goes to a chef who isn't
// on its own.
pub fn shortlists_are_followed(before: State, after: State) -> Bool {
  are_renewed = is_draw(before, after)
  before.sealed.visits.all().to_list().all(((key, was)) => {
    visit = after.sealed.visits.get(key) else return true
    shortlist = if are_renewed { shortlist_for(after, was) } else { copy was.shortlist }
    if visit.shortlist != shortlist { return false }
    chef = visit.visitor_id else return true
    was.visitor_id == chef or visit.is_open_to(chef)
  })
}

// Nothing that the kitchen does is a cause, or it could throw out a bad inspection.
pub fn visitors_lose_visits_only_for_cause(before: State, after: State, user_id: Str) -> Bool {
  after.sealed.visits.all_changes(before.sealed.visits, (key, old_visit, new_visit) => {
    visit = old_visit else return true
    visitor_id = visit.visitor_id else return true
    new_visit?.visitor_id == visitor_id
      or visitor_id == user_id
      or after.conflicts.has((visitor_id, key.1))
      or (is_draw(before, after) and not after.chefs_on_call().has(visitor_id))
      or is_draw_after(visit.due_on, before, after)
  })
}

fn is_draw(before: State, after: State) -> Bool {
  not after.rounds.all_changes(before.rounds, (_, _, _) => false)
}

// Whether this change draws a round on a later day.
fn is_draw_after(day: Date, before: State, after: State) -> Bool {
  claim result == any month: YearMonth {
    before.rounds.row(month) is none
      and after.rounds.row(month) is some(round)
      and round.drawn_on > day
  }

  after.rounds.all().keys().any(month => {
    not before.rounds.has(month) and after.rounds.get(month) is some(round) and round.drawn_on > day
  })
}
