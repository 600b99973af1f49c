// What must stay secret: the visits that haven't been logged, and the rounds' seeds. These tables
// are private to this module, so its few functions are the only ways to them.
import time { Date, YearMonth }
import server/store
import ../share/drum
import ./pairing
import ./pairing { Audit, Group, Visit }
import ./state { Entry, State }

// How long a visitor has, from the day that they're given a visit.
const days_to_visit = 21

pub type Sealed {
  seeds: store.Table<YearMonth, Text> = store.Table(),
  visits: store.Table<(YearMonth, Text), Visit> = store.Table(),  // by round and kitchen
}

pub Sealed is store.Tables

pub fn Sealed.empty() -> Sealed { Sealed {} }

// ## Reading

pub fn Sealed.assignments(self, visitor_id: Str) -> List<Visit> {
  claim every visit in result {
    visit.visitor_id == visitor_id and visit.kitchen_id != visitor_id
  }

  claim if @is_filed() {
    every visit in result { @visits.row((visit.month, visit.kitchen_id)) == visit }
  }

  // A visitor is shown all of their visits.
  claim every key: (YearMonth, Text) {
    if @visits.row(key) is some(visit) and visit.visitor_id == visitor_id { result.has(visit) }
  }

  @all_visits().filter(visit => visit.visitor_id == visitor_id)
}

// A seed gives away every kitchen in its round.
pub fn Sealed.seed_once_finished(self, month: YearMonth) -> Text? {
  claim if result is not none {
    every kitchen_id: Text { @visits.row((month, kitchen_id)) is none }
  }

  claim if @visits.count_in(:under(month)) == 0 { result == @seeds.row(month) }

  if @visits.count_under(month) == 0 { @seeds.get(month) } else { none }
}

// ## Changing
// None of these can fail, so no refusal can tell a caller what's in here.

pub fn Sealed.add_round(edit self, month: YearMonth, secrets: Secrets, drawn: [Text], today: Date) {
  claim @seeds.row(month) == secrets.seed and @seeds.differs_only_at(old @seeds, month)
  claim every key: (YearMonth, Text) {
    if key.0 == month and drawn.has(key.1) {
      (old @visits).row(key) is none
        and @visits.row(key) is some(visit)
        and visit.is_at(key)
        and visit.visitor_id is none
    } else {
      @visits.row(key) == (old @visits).row(key)
    }
  }

  @seeds.insert(month, secrets.seed)
  for done, kitchen_id in drawn {
    invariant every key: (YearMonth, Text) {
      if key.0 == month and drawn[..done].has(key.1) {
        (old @visits).row(key) is none
          and @visits.row(key) is some(visit)
          and visit.is_at(key)
          and visit.visitor_id is none
      } else {
        @visits.row(key) == (old @visits).row(key)
      }
    }

    visit = Visit { month, kitchen_id, due_on: today, tiebreak: secrets.tiebreak }
    @visits.insert((month, kitchen_id), visit)
  }
}

// The seed is published in the end. If it also chose the visitors, members could then work out who
// had been passed over for a conflict.
pub data Secrets { seed: Text, tiebreak: Text }

// Replaces each visitor who may no longer go, and finds one for each visit that has none. It
// returns the new visitors, but not where they're going.
pub fn Sealed.settle(edit self, group: Group, today: Date) -> List<Text> {
  claim @has_same_draws(old self)
  claim if (old self).is_filed() { @is_filed() and @is_settled_from(old self, group) }
  claim if (old self).is_filed() and (old self).has_no_swaps(group) { @has_no_swaps(group) }
  claim if (old self).is_filed() { @still_spares(old self) and @follows_shortlists(old self) }
  claim if (old self).is_filed() { @is_fully_staffed(group) }

  before = @all_visits()
  after = pairing.settle(before, group, today.plus_days(days_to_visit) else today)
  spec was = self
  prove if was.is_filed() and was.has_no_swaps(group) { pairing.has_no_swaps(before, group) }
  prove if was.is_filed() {
    every key: (YearMonth, Text) {
      was.visits.row(key) is none or any visit in after { visit.is_at(key) }
    }
  }

  @replace(after)
  prove if was.is_filed() {
    every key: (YearMonth, Text) {
      if @visits.row(key) is some(visit) { visit.is_at(key) and after.has(visit) }
    }
  }

  prove if was.is_filed() {
    every visit in after { @visits.row((visit.month, visit.kitchen_id)) == visit }
  }

  after.filter(visit => not before.has(visit)).filter_map(visit => copy visit.visitor_id)
}

pub fn Sealed.withdraw_from(edit self, visit: Visit) {
  proved require if @is_filed() { @visit((visit.month, visit.kitchen_id)) == visit }
  claim @has_same_draws(old self)
  claim every key: (YearMonth, Text) {
    @visits.row(key) == (old @visits).row(key) or (visit.is_at(key) and @is_waiting(key))
  }

  claim if (old self).is_filed() { @follows_shortlists(old self) }
  claim if (old self).is_filed() and visit.visitor_id is some(chef) {
    @visit((visit.month, visit.kitchen_id)) is some(now) and now.spares(chef)
  }

  @replace([visit.handed_over(:withdrew)])
}

pub fn Sealed.close(edit self, month: YearMonth, kitchen_id: Str) {
  @visits.remove((month, kitchen_id))
}

// Ends the last draw's shortlists, and makes one for each visit whose visitor this draw left out.
pub fn renew_shortlists(edit db: State) {
  claim identical(db, State { ..old db, sealed: db.sealed })
  claim db.sealed.has_same_draws(old db.sealed)
  claim if (old db).sealed.is_filed() {
    every key: (YearMonth, Text) {
      if (old db).sealed.visits.row(key) is some(was) {
        db.sealed.visits.row(key) == Visit { ..was, shortlist: shortlist_for(old db, was) }
      }
    }
  }

  renewed =
    db.sealed.all_visits().map(visit => Visit { ..visit, shortlist: shortlist_for(db, visit) })
  db.sealed.replace(renewed)
}

// Otherwise a coordinator could collect every visit, by leaving only their own accounts in the
// drum.
fn shortlist_for(db: State, visit: Visit) -> List<Text>? {
  claim is_shortlist_for(db, visit, result)

  chef = try visit.visitor_id
  if db.chefs_on_call().has(chef) { return none }
  own_round = db.rounds.get(visit.month)?.kitchen_ids() else []
  own_round.filter(id => db.kitchens.get(chef)?.disabled_by != id)
}

pub fn Sealed.release_overdue(edit self, today: Date) {
  claim @has_same_draws(old self)
  claim if (old self).is_filed() { @follows_shortlists(old self) }
  claim if (old self).is_filed() {
    every key: (YearMonth, Text) {
      @visits.row(key) == (old @visits).row(key)
        or (@is_waiting(key) and (old @visits).row(key) is some(visit) and visit.due_on < today)
    }
  }

  overdue = @all_visits().filter(it => it.visitor_id is not none and it.due_on < today)
  @replace(overdue.map(visit => visit.handed_over(:overdue)))
}

// Takes away each visitor who isn't in the drum that has just been filled.
pub fn Sealed.release_left_out(edit self, in_drum: [Text]) {
  claim @has_same_draws(old self)
  claim if (old self).is_filed() { @follows_shortlists(old self) }
  claim if (old self).is_filed() {
    every key: (YearMonth, Text) {
      if (old @visits).row(key)?.visitor_id is some(chef) and not in_drum.has(chef) {
        @is_waiting(key)
      } else {
        @visits.row(key) == (old @visits).row(key)
      }
    }
  }

  stranded = @all_visits().filter(it => it.visitor_id is some(chef) and not in_drum.has(chef))
  @replace(stranded.map(visit => visit.handed_over(:left_group)))
}

// Lets those who stood down from a visit be asked again, if nobody else could take it.
pub fn Sealed.forget_excuses(edit self) {
  claim @has_same_draws(old self)
  claim if (old self).is_filed() { @follows_shortlists(old self) }
  claim if (old self).is_filed() {
    every key: (YearMonth, Text) {
      @visits.row(key) == (old @visits).row(key)
        or (@is_waiting(key) and (old self).is_waiting(key))
    }
  }

  waiting = @all_visits().filter(visit => visit.visitor_id is none)
  @replace(waiting.map(visit => Visit { ..visit, excused: [] }))
}

fn Sealed.all_visits(self) -> List<Visit> {
  claim every key: (YearMonth, Text) {
    if @visits.row(key) is some(visit) { result.has(visit) }
  }

  claim if @is_filed() {
    every visit in result { @visits.row((visit.month, visit.kitchen_id)) == visit }
  }

  claim if @is_filed() {
    every i in 0..result.size {
      every j in 0..i { not result[i].is_at((result[j].month, result[j].kitchen_id)) }
    }
  }

  visits = @visits.all().values()
  spec rows = @visits.entries()
  prove every i, visit in visits { rows[i].1 == visit and @visits.row(rows[i].0) == visit }
  prove every i in 0..rows.size {
    every j in 0..i { rows[i].0 != rows[j].0 }
  }

  visits
}

// Saves new versions of visits that are already here.
fn Sealed.replace(edit self, visits: [Visit]) {
  // A visit never forgets who has held it, since that's what keeps its chef from being sent to
  // them.
  proved require if @is_filed() {
    every visit in visits {
      if @visits.row((visit.month, visit.kitchen_id)) is some(was) { visit.remembers(was) }
    }
  }

  claim @has_same_draws(old self)
  claim @is_replaced_by(visits, old self)

  for done, visit in visits {
    invariant @has_same_draws(old self) and @is_replaced_by(visits[..done], old self)

    place = (visit.month, copy visit.kitchen_id)
    if @visits.get(place) is some(was) and was != visit { @visits.put(place, visit) }
  }
}

// ## What the claims mean

// This has one more seed than `was`, and one more visit for each kitchen in `drawn`.
pub spec fn Sealed.has_added_round(
  self,
  was: Sealed,
  month: YearMonth,
  seed: Str,
  drawn: [Text],
) -> Bool {
  was.seeds.row(month) is none
    and @seeds.row(month) == seed
    and @seeds.differs_only_at(was.seeds, month)
    and every key: (YearMonth, Text) {
      (@visits.row(key) is not none)
        == (was.visits.row(key) is not none or (key.0 == month and drawn.has(key.1)))
    }
}

spec fn Sealed.is_replaced_by(self, visits: [Visit], was: Sealed) -> Bool {
  every key: (YearMonth, Text) {
    if @visits.row(key) is some(now) {
      (now.is_at(key) and visits.has(now))
        or (was.visits.row(key) == now and every visit in visits { not visit.is_at(key) })
    }
  }
}

pub spec fn Sealed.visit(self, key: (YearMonth, Text)) -> Visit? { @visits.row(key) }

pub spec fn Sealed.is_waiting(self, key: (YearMonth, Text)) -> Bool {
  @visits.row(key) is some(visit) and visit.is_at(key) and visit.visitor_id is none
}

// Each visit is saved under its own round and kitchen.
pub spec fn Sealed.is_filed(self) -> Bool {
  every key: (YearMonth, Text) {
    if @visits.row(key) is some(visit) { visit.is_at(key) }
  }
}

// Every visitor may go ahead, those who already could have kept their visits, and each new one
// is on call and isn't opposed by the kitchen.
spec fn Sealed.is_settled_from(self, was: Sealed, group: Group) -> Bool {
  every key: (YearMonth, Text) {
    if @visits.row(key) is some(now) and was.visits.row(key) is some(earlier) {
      pairing.may_go_ahead(now, group)
        and (now == earlier or pairing.may_be_given(now, group))
        and if earlier.visitor_id is not none and pairing.may_go_ahead(earlier, group) {
          now == earlier
        }
    }
  }
}

// Everyone who was excused from a visit still is.
pub spec fn Sealed.still_spares(self, was: Sealed) -> Bool {
  every key: (YearMonth, Text) {
    if @visits.row(key) is some(now) and was.visits.row(key) is some(earlier) {
      now.still_spares(earlier)
    }
  }
}

pub spec fn Sealed.follows_shortlists(self, was: Sealed) -> Bool {
  every key: (YearMonth, Text) {
    if @visits.row(key) is some(now) and was.visits.row(key) is some(earlier) {
      now.follows_shortlist(earlier)
    }
  }
}

// A visit whose visitor isn't in the latest drum is for just the chefs of its own round, apart from
// whoever disabled that visitor. Any other visit is for anyone.
spec fn is_shortlist_for(db: State, visit: Visit, shortlist: List<Text>?) -> Bool {
  if visit.visitor_id is some(leaver) and not db.chefs_on_call().has(leaver) {
    shortlist is some(chefs) and every chef: Text {
      chefs.has(chef)
        == (db.kitchens.row(leaver)?.disabled_by != some(chef)
          and db.rounds.row(visit.month) is some(round)
          and any entry in round.entries { entry.kitchen_id == chef })
    }
  } else {
    shortlist is none
  }
}

// Each visit from before a draw has its new shortlist, and any visitor that it has is on that.
pub spec fn has_renewed_shortlists(db: State, was: Sealed) -> Bool {
  every key: (YearMonth, Text) {
    if db.sealed.visits.row(key) is some(now) and was.visits.row(key) is some(earlier) {
      now.shortlist == shortlist_for(db, earlier)
        and if now.visitor_id is some(chef) { now.is_open_to(chef) }
    }
  }
}

// A visit waits only if there's nobody to send.
spec fn Sealed.is_fully_staffed(self, group: Group) -> Bool {
  every key: (YearMonth, Text) {
    if @visits.row(key) is some(visit) and visit.visitor_id is none {
      every chef in group.chefs {
        @rules_out(chef, visit)
          or group.conflicts.has((chef, key.1))
          or group.conflicts.has((key.1, chef))
          or group.audits.has(Audit { month: key.0, visitor_id: key.1, kitchen_id: chef })
      }
    }
  }
}

// The same, from the saved rows.
pub spec fn is_fully_staffed(db: State) -> Bool {
  (_, latest) = db.rounds.entries().last() else return true
  every key: (YearMonth, Text) {
    if db.sealed.visits.row(key) is some(visit) and visit.visitor_id is none {
      every entry in latest.entries {
        db.sealed.rules_out(entry.kitchen_id, visit)
          or db.conflicts.row((entry.kitchen_id, key.1)) is not none
          or db.conflicts.row((key.1, entry.kitchen_id)) is not none
          or db.reports.row((key.0, entry.kitchen_id))?.visitor_id == some(key.1)
      }
    }
  }
}

// It's the chef's own kitchen, they're excused or off its shortlist, or its chef has held a visit
// to theirs.
spec fn Sealed.rules_out(self, chef: Text, visit: Visit) -> Bool {
  chef == visit.kitchen_id
    or visit.excused.has(chef)
    or (visit.shortlist is some(chefs) and not chefs.has(chef))
    or any key: (YearMonth, Text) {
      key.1 == chef and @visits.row(key) is some(other) and other.was_held_by(visit.kitchen_id)
    }
}

spec fn Sealed.has_no_swaps(self, group: Group) -> Bool {
  every key: (YearMonth, Text) {
    if @visits.row(key)?.visitor_id is some(chef) {
      not group.audits.has(Audit { month: key.0, visitor_id: key.1, kitchen_id: chef })
        and every month: YearMonth { @visits.row((month, chef))?.visitor_id != some(key.1) }
    }
  }
}

// No visitor has declared a conflict with the kitchen that they're to visit.
pub spec fn has_no_conflicts(db: State) -> Bool {
  every key: (YearMonth, Text) {
    if db.sealed.visits.row(key)?.visitor_id is some(chef) {
      db.conflicts.row((chef, key.1)) is none
    }
  }
}

// Nobody is to visit someone who is to visit them, or who has done so in the same round.
pub spec fn has_no_swaps(db: State) -> Bool {
  every key: (YearMonth, Text) {
    if db.sealed.visits.row(key)?.visitor_id is some(chef) {
      db.reports.row((key.0, chef))?.visitor_id != some(key.1) and every month: YearMonth {
        db.sealed.visits.row((month, chef))?.visitor_id != some(key.1)
      }
    }
  }
}

// What's true of the saved visits between any two changes.
pub spec fn are_fair(db: State) -> Bool {
  db.sealed.is_filed() and has_no_conflicts(db) and has_no_swaps(db)
}

// The seeds are the same, and so are the kitchens that are waiting for visits.
pub spec fn Sealed.has_same_draws(self, was: Sealed) -> Bool {
  identical(@seeds, was.seeds)
    and every key: (YearMonth, Text) { (@visits.row(key) is none) == (was.visits.row(key) is none) }
}

// ## Rules
// `State.rules` asks these after every change.

pub fn seeds_are_kept(before: State, after: State) -> Bool {
  after.sealed.seeds.all_old_rows(before.sealed.seeds, _ => false)
}

// A visit appears only when its round is drawn, and goes only when its own visitor logs it.
pub fn kitchens_stay_drawn(before: State, after: State) -> Bool {
  after.sealed.visits.all_changes(before.sealed.visits, (key, old_visit, new_visit) => {
    match (old_visit, new_visit) {
      (none, _) => after.rounds.has(key.0) and not before.rounds.has(key.0)
      (some(_), none) => after.reports.has(key)
      (some(_), some(_)) => true
    }
  })
}

// A new round has the seal of its saved seed, and a visit to each kitchen that this seed pulls.
pub fn every_pull_is_visited(before: State, after: State) -> Bool {
  after.rounds.all_changes(before.rounds, (month, _, new_round) => {
    round = new_round else return true
    seed = after.sealed.seeds.get(month) else return false
    round.seal == drum.seal(seed, round.entries.map(entry => entry.lots))
      and pulled(round.entries, seed)
        .all(kitchen_id => after.sealed.visits.has((month, kitchen_id)))
  })
}

pub fn every_visit_was_pulled(before: State, after: State) -> Bool {
  after.sealed.visits.all_changes(before.sealed.visits, (key, old_visit, _) => {
    if old_visit is not none { return true }
    round = after.rounds.get(key.0) else return false
    seed = after.sealed.seeds.get(key.0) else return false
    pulled(round.entries, seed).has(key.1)
  })
}

// The kitchens that a member's browser will expect when it replays this round.
fn pulled(entries: [Entry], seed: Str) -> List<Text> {
  pulls = drum.draw(seed, entries.map(entry => entry.lots))
  pulls.map(pull => copy entries[pull.position].kitchen_id)
}

pub fn only_visitors_log(before: State, after: State, user_id: Str) -> Bool {
  after.reports.all_changes(before.reports, (key, _, _) => {
    before.sealed.visits.get(key)?.visitor_id == user_id and not after.sealed.visits.has(key)
  })
}

// Nothing that the kitchen does is a cause, or it could throw out a bad inspection.
pub fn visitors_lose_visits_only_for_cause(before: State, after: State, user_id: Str) -> Bool {
  after.sealed.visits.all_changes(before.sealed.visits, (key, old_visit, new_visit) => {
    visit = old_visit else return true
    visitor_id = visit.visitor_id else return true
    new_visit?.visitor_id == visitor_id
      or visitor_id == user_id
      or after.conflicts.has((visitor_id, key.1))
      or (is_draw(before, after) and not after.chefs_on_call().has(visitor_id))
      or is_draw_after(visit.due_on, before, after)
  })
}

fn is_draw(before: State, after: State) -> Bool {
  not after.rounds.all_changes(before.rounds, (_, _, _) => false)
}

// Whether this change draws a round on a later day.
fn is_draw_after(day: Date, before: State, after: State) -> Bool {
  claim result == any month: YearMonth {
    before.rounds.row(month) is none
      and after.rounds.row(month) is some(round)
      and round.drawn_on > day
  }

  after.rounds.all().keys().any(month => {
    not before.rounds.has(month) and after.rounds.get(month) is some(round) and round.drawn_on > day
  })
}

pub fn new_visitors_are_on_call(before: State, after: State) -> Bool {
  after.sealed.visits.all_changes(before.sealed.visits, (_, old_visit, new_visit) => {
    visitor_id = new_visit?.visitor_id else return true
    old_visit?.visitor_id == visitor_id or after.chefs_on_call().has(visitor_id)
  })
}

// Each draw renews the shortlists, nothing else changes one, and no visit goes to a chef who isn't
// on its own.
pub fn shortlists_are_followed(before: State, after: State) -> Bool {
  are_renewed = is_draw(before, after)
  before.sealed.visits.all().to_list().all(((key, was)) => {
    visit = after.sealed.visits.get(key) else return true
    shortlist = if are_renewed { shortlist_for(after, was) } else { copy was.shortlist }
    if visit.shortlist != shortlist { return false }
    chef = visit.visitor_id else return true
    was.visitor_id == chef or visit.is_open_to(chef)
  })
}

// A late visitor who is given the same visit afresh gets a new date, and so counts as new.
pub fn new_visitors_have_no_conflicts(before: State, after: State) -> Bool {
  after.sealed.visits.all_changes(before.sealed.visits, (key, old_visit, new_visit) => {
    visitor_id = new_visit?.visitor_id else return true
    (old_visit?.visitor_id == visitor_id and old_visit?.due_on == new_visit?.due_on)
      or not after.has_conflict(visitor_id, key.1)
  })
}

pub fn visits_are_unchanged(before: State, after: State) -> Bool {
  after.sealed.visits.all_changes(before.sealed.visits, (_, _, _) => false)
}

pub fn all_are_fair(db: State) -> Bool {
  claim result == are_fair(db)

  visits_keep_their_kitchens(db) and visitors_have_no_conflicts(db) and visitors_are_not_swapped(db)
}

pub fn visits_keep_their_kitchens(db: State) -> Bool {
  claim result == db.sealed.is_filed()

  db.sealed.visits.all().to_list().all(((key, visit)) => key == (visit.month, visit.kitchen_id))
}

pub fn visitors_have_no_conflicts(db: State) -> Bool {
  claim result == has_no_conflicts(db)

  db.sealed.visits.all().to_list().all(((key, visit)) => {
    chef = visit.visitor_id else return true
    not db.conflicts.has((chef, key.1))
  })
}

pub fn visitors_are_not_swapped(db: State) -> Bool {
  claim result == has_no_swaps(db)

  rows = db.sealed.visits.all().to_list()
  rows.all(((key, visit)) => {
    chef = visit.visitor_id else return true
    db.reports.get((key.0, chef))?.visitor_id != key.1
      and not rows.any(((other_key, other)) => other_key.1 == chef and other.visitor_id == key.1)
  })
}
