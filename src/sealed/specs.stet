// The specifications that claims about the sealed tables are written in. None of this ever runs.
// Don't merge one with the code that it describes, or a slip would change both.
part of sealed

// ## Looking inside

pub spec fn Sealed.visit(self, key: (YearMonth, Text)) -> Visit? { @visits.row(key) }

pub spec fn Sealed.is_waiting(self, key: (YearMonth, Text)) -> Bool {
  @visits.row(key) is some(visit) and visit.is_at(key) and visit.visitor_id is none
}

// ## Fair visits

// What's true of the saved visits between any two changes.
pub spec fn are_fair(db: State) -> Bool {
  db.sealed.is_filed() and has_no_conflicts(db) and has_no_swaps(db)
}

// Each visit is saved under its own round and kitchen.
pub spec fn Sealed.is_filed(self) -> Bool {
  every key: (YearMonth, Text) {
    if @visits.row(key) is some(visit) { visit.is_at(key) }
  }
}

// No visitor has declared a conflict with the kitchen that they're to visit.
pub spec fn has_no_conflicts(db: State) -> Bool {
  every key: (YearMonth, Text) {
    if db.sealed.visits.row(key)?.visitor_id is some(chef) {
      db.conflicts.row((chef, key.1)) is none
    }
  }
}

// Nobody is to visit someone who is to visit them, or who has done so in the same round.
pub spec fn has_no_swaps(db: State) -> Bool {
  every key: (YearMonth, Text) {
    if db.sealed.visits.row(key)?.visitor_id is some(chef) {
      db.reports.row((key.0, chef))?.visitor_id != some(key.1) and every month: YearMonth {
        db.sealed.visits.row((month, chef))?.visitor_id != some(key.1)
      }
    }
  }
}

// The same, from a Group.
spec fn Sealed.has_no_swaps(self, group: Group) -> Bool {
  every key: (YearMonth, Text) {
    if @visits.row(key)?.visitor_id is some(chef) {
      not group.audits.has(Audit { month: key.0, visitor_id: key.1, kitchen_id: chef })
        and every month: YearMonth { @visits.row((month, chef))?.visitor_id != some(key.1) }
    }
  }
}

// ## Waiting visits

// A visit waits only if there's nobody to send.
spec fn Sealed.is_fully_staffed(self, group: Group) -> Bool {
  every key: (YearMonth, Text) {
    if @visits.row(key) is some(visit) and visit.visitor_id is none {
      every chef in group.chefs {
        @rules_out(chef, visit)
          or group.conflicts.has((chef, key.1))
          or group.conflicts.has((key.1, chef))
          or group.audits.has(Audit { month: key.0, visitor_id: key.1, kitchen_id: chef })
      }
    }
  }
}

// The same, from the saved rows.
pub spec fn is_fully_staffed(db: State) -> Bool {
  (_, latest) = db.rounds.entries().last() else return true
  every key: (YearMonth, Text) {
    if db.sealed.visits.row(key) is some(visit) and visit.visitor_id is none {
      every entry in latest.entries {
        db.sealed.rules_out(entry.kitchen_id, visit)
          or db.conflicts.row((entry.kitchen_id, key.1)) is not none
          or db.conflicts.row((key.1, entry.kitchen_id)) is not none
          or db.reports.row((key.0, entry.kitchen_id))?.visitor_id == some(key.1)
      }
    }
  }
}

// It's the chef's own kitchen, they're excused or off its shortlist, or its chef has held a visit
// to theirs.
spec fn Sealed.rules_out(self, chef: Text, visit: Visit) -> Bool {
  chef == visit.kitchen_id
    or visit.excused.has(chef)
    or (visit.shortlist is some(chefs) and not chefs.has(chef))
    or any key: (YearMonth, Text) {
      key.1 == chef and @visits.row(key) is some(other) and other.was_held_by(visit.kitchen_id)
    }
}

// ## What a change does

// The seeds are the same, and so are the kitchens that are waiting for visits.
pub spec fn Sealed.has_same_draws(self, was: Sealed) -> Bool {
  identical(@seeds, was.seeds)
    and every key: (YearMonth, Text) { (@visits.row(key) is none) == (was.visits.row(key) is none) }
}

// This has one more seed than `was`, and one more visit for each kitchen in `drawn`.
pub spec fn Sealed.has_added_round(
  self,
  was: Sealed,
  month: YearMonth,
  seed: Str,
  drawn: [Text],
) -> Bool {
  was.seeds.row(month) is none
    and @seeds.row(month) == seed
    and @seeds.differs_only_at(was.seeds, month)
    and every key: (YearMonth, Text) {
      (@visits.row(key) is not none)
        == (was.visits.row(key) is not none or (key.0 == month and drawn.has(key.1)))
    }
}

spec fn Sealed.is_replaced_by(self, visits: [Visit], was: Sealed) -> Bool {
  every key: (YearMonth, Text) {
    if @visits.row(key) is some(now) {
      (now.is_at(key) and visits.has(now))
        or (was.visits.row(key) == now and every visit in visits { not visit.is_at(key) })
    }
  }
}

// Every visitor may go ahead, those who already could have kept their visits, and each new one
// is on call and isn't opposed by the kitchen.
spec fn Sealed.is_settled_from(self, was: Sealed, group: Group) -> Bool {
  every key: (YearMonth, Text) {
    if @visits.row(key) is some(now) and was.visits.row(key) is some(earlier) {
      pairing.may_go_ahead(now, group)
        and (now == earlier or pairing.may_be_given(now, group))
        and if earlier.visitor_id is not none and pairing.may_go_ahead(earlier, group) {
          now == earlier
        }
    }
  }
}

// Everyone who was excused from a visit still is.
pub spec fn Sealed.still_spares(self, was: Sealed) -> Bool {
  every key: (YearMonth, Text) {
    if @visits.row(key) is some(now) and was.visits.row(key) is some(earlier) {
      now.still_spares(earlier)
    }
  }
}

// ## Shortlists

pub spec fn Sealed.follows_shortlists(self, was: Sealed) -> Bool {
  every key: (YearMonth, Text) {
    if @visits.row(key) is some(now) and was.visits.row(key) is some(earlier) {
      now.follows_shortlist(earlier)
    }
  }
}

// A visit whose visitor isn't in the latest drum is for just the chefs of its own round, apart from
// whoever disabled that visitor. Any other visit is for anyone.
spec fn is_shortlist_for(db: State, visit: Visit, shortlist: List<Text>?) -> Bool {
  if visit.visitor_id is some(leaver) and not db.chefs_on_call().has(leaver) {
    shortlist is some(chefs) and every chef: Text {
      chefs.has(chef)
        == (db.kitchens.row(leaver)?.leaving?.disabled_by != some(chef)
          and db.rounds.row(visit.month) is some(round)
          and any entry in round.entries { entry.kitchen_id == chef })
    }
  } else {
    shortlist is none
  }
}

// Each visit from before a draw has its new shortlist, and any visitor that it has is on that.
pub spec fn has_renewed_shortlists(db: State, was: Sealed) -> Bool {
  every key: (YearMonth, Text) {
    if db.sealed.visits.row(key) is some(now) and was.visits.row(key) is some(earlier) {
      now.shortlist == shortlist_for(db, earlier)
        and if now.visitor_id is some(chef) { now.is_open_to(chef) }
    }
  }
}
