// What must stay secret: the visits that haven't been logged, and the rounds' seeds. These tables
// are private to this module, so its few functions are the only ways to them.
import time { Date, YearMonth }
import server/saved_state { Tx }
import server/store
import ../share/drum
import ./pairing
import ./pairing { Group, Visit }
import ./state { Round, State }

// How long a visitor has, from the day that they're given a visit.
const days_to_visit = 21

pub type Sealed {
  seeds: store.Table<YearMonth, Text> = store.Table(),
  visits: store.Table<(YearMonth, Text), Visit> = store.Table(),  // by round and kitchen
}

pub Sealed is store.Tables

pub fn Sealed.empty() -> Sealed { Sealed {} }

// ## Reading

pub fn Sealed.assignments(self, visitor_id: Str) -> List<Visit> {
  claim every visit in result {
    visit.visitor_id == visitor_id and visit.kitchen_id != visitor_id
  }

  @visits.all().values().filter(visit => visit.visitor_id == visitor_id)
}

// A seed gives away every kitchen in its round.
pub fn Sealed.seed_once_finished(self, month: YearMonth) -> Text? {
  claim if result is not none {
    every kitchen_id: Text { @visits.row((month, kitchen_id)) is none }
  }

  if @visits.count_under(month) == 0 { @seeds.get(month) } else { none }
}

// ## Changing
// None of these can fail, so no refusal can tell a caller what's in here.

pub fn Sealed.add_round(edit self, month: YearMonth, secrets: Secrets, drawn: [Text], today: Date) {
  claim @seeds.row(month) == secrets.seed and @seeds.differs_only_at(old @seeds, month)
  claim every key: (YearMonth, Text) {
    if key.0 == month and drawn.has(key.1) {
      (old @visits).row(key) is none
        and @visits.row(key) is some(visit)
        and visit.is_waiting_at(key)
    } else {
      @visits.row(key) == (old @visits).row(key)
    }
  }

  @seeds.insert(month, secrets.seed)
  for done, kitchen_id in drawn {
    invariant every key: (YearMonth, Text) {
      if key.0 == month and drawn[..done].has(key.1) {
        (old @visits).row(key) is none
          and @visits.row(key) is some(visit)
          and visit.is_waiting_at(key)
      } else {
        @visits.row(key) == (old @visits).row(key)
      }
    }

    visit = Visit { month, kitchen_id, due_on: today, tiebreak: secrets.tiebreak }
    @visits.insert((month, kitchen_id), visit)
  }
}

// The seed is published in the end. If it also chose the visitors, members could then work out who
// had been passed over for a conflict.
pub data Secrets { seed: Text, tiebreak: Text }

// Replaces each visitor who may no longer go, and finds one for each visit that has none. It
// returns the new visitors, but not where they're going.
pub fn Sealed.settle(edit self, group: Group, today: Date) -> List<Text> {
  before = @visits.all().values()
  after = pairing.settle(before, group, today.plus_days(days_to_visit) else today)
  @replace(after)
  after.filter(visit => not before.has(visit)).filter_map(visit => copy visit.visitor_id)
}

pub fn Sealed.withdraw_from(edit self, visit: Visit) { @replace([visit.handed_over(:withdrew)]) }

pub fn Sealed.close(edit self, month: YearMonth, kitchen_id: Str) {
  @visits.remove((month, kitchen_id))
}

pub fn Sealed.release_overdue(edit self, today: Date) {
  overdue = @visits.all().values().filter(it => it.visitor_id is not none and it.due_on < today)
  @replace(overdue.map(visit => visit.handed_over(:overdue)))
}

// Lets those who stood down from a visit be asked again, if nobody else could take it.
pub fn Sealed.forget_excuses(edit self) {
  waiting = @visits.all().values().filter(visit => visit.visitor_id is none)
  @replace(waiting.map(visit => Visit { ..visit, former_visitors: [], excused: [] }))
}

// Saves new versions of visits that are already here.
fn Sealed.replace(edit self, visits: [Visit]) {
  claim @has_same_draws(old self)

  for visit in visits {
    invariant every key: (YearMonth, Text) {
      (@visits.row(key) is none) == ((old @visits).row(key) is none)
    }

    place = (visit.month, copy visit.kitchen_id)
    if @visits.get(place) is some(was) and was != visit { @visits.put(place, visit) }
  }
}

// The seeds are the same, and so are the kitchens that are waiting for visits.
pub spec fn Sealed.has_same_draws(self, was: Sealed) -> Bool {
  identical(@seeds, was.seeds)
    and every key: (YearMonth, Text) { (@visits.row(key) is none) == (was.visits.row(key) is none) }
}

// ## Rules
// `State.rules` asks these after every change.

pub fn seeds_are_kept(before: State, after: State) -> Bool {
  after.sealed.seeds.all_old_rows(before.sealed.seeds, _ => false)
}

// A visit appears only when its round is drawn, and goes only when its own visitor logs it.
pub fn kitchens_stay_drawn(before: State, after: State) -> Bool {
  after.sealed.visits.all_changes(before.sealed.visits, (key, old_visit, new_visit) => {
    match (old_visit, new_visit) {
      (none, _) => after.rounds.has(key.0) and not before.rounds.has(key.0)
      (some(_), none) => after.reports.has(key)
      (some(_), some(_)) => true
    }
  })
}

// A new round has the seal of its saved seed, and a visit to each kitchen that this seed pulls.
pub fn every_pull_is_visited(before: State, after: State) -> Bool {
  after.rounds.all_changes(before.rounds, (month, _, new_round) => {
    round = new_round else return true
    seed = after.sealed.seeds.get(month) else return false
    round.seal == drum.seal(seed, round.entries.map(entry => entry.lots))
      and pulled(round, seed).all(kitchen_id => after.sealed.visits.has((month, kitchen_id)))
  })
}

pub fn every_visit_was_pulled(before: State, after: State) -> Bool {
  after.sealed.visits.all_changes(before.sealed.visits, (key, old_visit, _) => {
    if old_visit is not none { return true }
    round = after.rounds.get(key.0) else return false
    seed = after.sealed.seeds.get(key.0) else return false
    pulled(round, seed).has(key.1)
  })
}

// The kitchens that a member's browser will expect when it replays this round.
fn pulled(round: Round, seed: Str) -> List<Text> {
  pulls = drum.draw(seed, round.entries.map(entry => entry.lots))
  pulls.map(pull => copy round.entries[pull.position].kitchen_id)
}

pub fn visits_keep_their_kitchens(before: State, after: State) -> Bool {
  after.sealed.visits.all_changes(before.sealed.visits, (key, _, new_visit) => {
    visit = new_visit else return true
    key == (visit.month, visit.kitchen_id)
  })
}

pub fn only_visitors_log(before: State, after: State, user_id: Str) -> Bool {
  after.reports.all_changes(before.reports, (key, _, _) => {
    before.sealed.visits.get(key)?.visitor_id == user_id and not after.sealed.visits.has(key)
  })
}

pub fn visitors_have_no_conflicts(db: State) -> Bool {
  db.sealed.pairs().all(((visitor_id, kitchen_id)) => not db.has_conflict(visitor_id, kitchen_id))
}

pub fn visitors_are_not_swapped(db: State) -> Bool {
  pairs = db.sealed.pairs()
  pairs.all(((visitor_id, kitchen_id)) => not pairs.has((kitchen_id, visitor_id)))
}

// A late visitor is replaced at a draw. The rules don't know the time zone, so they allow for a
// day's difference.
pub fn visitors_lose_visits_only_for_cause(before: State, after: State, tx: Tx) -> Bool {
  is_draw = after.rounds.size() > before.rounds.size()
  after.sealed.visits.all_changes(before.sealed.visits, (_, old_visit, new_visit) => {
    visit = old_visit else return true
    visitor_id = visit.visitor_id else return true
    new_visit?.visitor_id == visitor_id
      or visitor_id == tx.user_id
      or after.has_conflict(visitor_id, visit.kitchen_id)
      or not after.chefs_on_call().has(visitor_id)
      or (is_draw and visit.due_on <= time.date(tx.now))
  })
}

// Each visitor, and the kitchen that they're to visit.
fn Sealed.pairs(self) -> List<(Text, Text)> {
  @visits.all().values().filter_map(visit => (copy (try visit.visitor_id), copy visit.kitchen_id))
}
