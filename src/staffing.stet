// Keeps the sealed visits staffed. Each mutation that changes who may visit whom ends with
// `settle`. A change to the accounts isn't one of those, as `State.chefs_on_call` explains.
import time { Date, YearMonth }
import ./notices { News }
import ./pairing { Audit, Group, Visit }
import ./sealed
import ./state { State }

// Returns the news for each chef who is given a visit, to pass to `notices.tell`.
pub fn settle(edit db: State, today: Date) -> List<News> {
  claim identical(db, State { ..old db, sealed: db.sealed })
  claim db.sealed.has_same_draws(old db.sealed)
  claim if (old db).sealed.is_filed() and sealed.has_no_swaps(old db) {
    sealed.are_fair(db)
      and off_call_visitors_are_unchanged(old db, db)
      and every key: (YearMonth, Text) {
        if (old db).sealed.visit(key) is some(visit) and may_still_go(db, visit) {
          db.sealed.visit(key) == visit
        }
      }
  }

  claim if (old db).sealed.is_filed() {
    db.sealed.is_filed() and db.sealed.still_spares(old db.sealed)
  }

  claim if (old db).sealed.is_filed() { db.sealed.follows_shortlists(old db.sealed) }
  claim if (old db).sealed.is_filed() { new_visitors_are_unopposed(old db, db) }
  claim if (old db).sealed.is_filed() { sealed.is_fully_staffed(db) }

  new_visitors = db.sealed.settle(group_of(db), today)
  new_visitors.map(chef_id => News { to: :member(chef_id), topic: :visit_given })
}

// Each draw also moves along the earlier visits that have stalled.
pub fn settle_after_draw(edit db: State, today: Date) -> List<News> {
  claim identical(db, State { ..old db, sealed: db.sealed })
  claim db.sealed.has_same_draws(old db.sealed)
  claim if (old db).sealed.is_filed() and sealed.has_no_swaps(old db) {
    is_settled(old db, db, today)
  }

  claim if (old db).sealed.is_filed() { new_visitors_are_unopposed(old db, db) }
  claim if sealed.are_fair(old db) { sealed.has_renewed_shortlists(db, old db.sealed) }
  claim if (old db).sealed.is_filed() { sealed.is_fully_staffed(db) }

  // This comes first, since a visit that's released no longer says whose it was.
  sealed.renew_shortlists(edit db)
  db.sealed.release_overdue(today)
  db.sealed.release_left_out(db.chefs_on_call())

  // Those who withdrew or ran out of time are a last resort. So the first `settle` passes over
  // them, and the second asks them only for the visits that nobody else could take.
  news = settle(edit db, today)
  db.sealed.forget_excuses()
  news + settle(edit db, today)
}

fn group_of(db: State) -> Group {
  claim result.chefs == db.chefs_on_call()
  claim every pair: (Text, Text) {
    result.conflicts.has(pair) == (db.conflicts.row(pair) is not none)
  }

  claim every audit: Audit {
    result.audits.has(audit)
      == (db.reports.row((audit.month, audit.kitchen_id))?.visitor_id == audit.visitor_id)
  }

  audits = db.reports.all().to_list().map((((month, kitchen_id), report)) => {
    Audit { month, visitor_id: report.visitor_id, kitchen_id }
  })

  Group {
    chefs: db.chefs_on_call(),
    conflicts: Set.of(db.conflicts.all().keys()),
    audits: Set.of(audits),
  }
}

// ## What the claims mean

// The visits are fair, and each earlier visitor who may still go, is in the new drum and isn't
// late has kept theirs.
pub spec fn is_settled(before: State, after: State, today: Date) -> Bool {
  sealed.are_fair(after) and visitors_are_on_call(after) and every key: (YearMonth, Text) {
    if before.sealed.visit(key) is some(visit)
        and may_still_go(after, visit)
        and visit.visitor_id is some(chef)
        and after.chefs_on_call().has(chef)
        and visit.due_on >= today {
      is_kept(before, after, key)
    }
  }
}

spec fn visitors_are_on_call(db: State) -> Bool {
  every key: (YearMonth, Text) {
    if db.sealed.visit(key)?.visitor_id is some(chef) { db.chefs_on_call().has(chef) }
  }
}

// A visitor who isn't on call already held the visit before.
spec fn off_call_visitors_are_unchanged(before: State, after: State) -> Bool {
  every key: (YearMonth, Text) {
    if after.sealed.visit(key)?.visitor_id is some(chef) and not after.chefs_on_call().has(chef) {
      after.sealed.visit(key) == before.sealed.visit(key)
    }
  }
}

// If a kitchen has declared a conflict with its visitor, they already held the visit before.
pub spec fn new_visitors_are_unopposed(before: State, after: State) -> Bool {
  every key: (YearMonth, Text) {
    if after.sealed.visit(key)?.visitor_id is some(chef)
        and after.conflicts.row((key.1, chef)) is not none {
      is_kept(before, after, key)
    }
  }
}

// The visit is as it was, though a draw may have ended its shortlist.
spec fn is_kept(before: State, after: State, key: (YearMonth, Text)) -> Bool {
  after.sealed.visit(key) is some(now)
    and before.sealed.visit(key) is some(earlier)
    and now == Visit { ..earlier, shortlist: now.shortlist }
}

pub spec fn may_still_go(db: State, visit: Visit) -> Bool {
  visit.visitor_id is some(chef) and db.conflicts.row((chef, visit.kitchen_id)) is none
}
