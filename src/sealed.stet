// What must stay secret: the visits that haven't been logged, and the rounds' seeds. These tables
// are private to this module, so its few functions are the only ways to them.
import time { Date, YearMonth }
import server/store
import ./pairing
import ./pairing { Group, Visit }

// How long a visitor has, from the day that they're given a visit.
const days_to_visit = 21

pub type Sealed {
  seeds: store.Table<YearMonth, Text> = store.Table(),
  visits: store.Table<(YearMonth, Text), Visit> = store.Table(),  // by round and kitchen
}

pub Sealed is store.Tables

pub fn Sealed.empty() -> Sealed { Sealed {} }

// ## Reading

pub fn Sealed.assignments(self, visitor_id: Str) -> List<Visit> {
  claim every visit in result {
    visit.visitor_id == visitor_id and visit.kitchen_id != visitor_id
  }

  @visits.all().values().filter(visit => visit.visitor_id == visitor_id)
}

// A seed gives away every kitchen in its round.
pub fn Sealed.seed_once_finished(self, month: YearMonth) -> Text? {
  claim if result is not none {
    every kitchen_id: Text { @visits.row((month, kitchen_id)) is none }
  }

  if @visits.count_under(month) == 0 { @seeds.get(month) } else { none }
}

// ## Changing
// None of these can fail, so no refusal can tell a caller what's in here.

pub fn Sealed.add_round(edit self, month: YearMonth, secrets: Secrets, drawn: [Text], today: Date) {
  @seeds.insert(month, secrets.seed)
  for kitchen_id in drawn {
    visit = Visit { month, kitchen_id, due_on: today, tiebreak: secrets.tiebreak }
    @visits.insert((month, kitchen_id), visit)
  }
}

// The seed is published in the end. If it also chose the visitors, members could then work out who
// had been passed over for a conflict.
pub data Secrets { seed: Text, tiebreak: Text }

// Replaces each visitor who may no longer go, and finds one for each visit that has none. It
// returns the new visitors, but not where they're going.
pub fn Sealed.settle(edit self, group: Group, today: Date) -> List<Text> {
  before = @visits.all().values()
  after = pairing.settle(before, group, today.plus_days(days_to_visit) else today)
  @replace(after)
  after.filter(visit => not before.has(visit)).filter_map(visit => copy visit.visitor_id)
}

pub fn Sealed.withdraw_from(edit self, visit: Visit) { @replace([visit.handed_over(:withdrew)]) }

pub fn Sealed.close(edit self, month: YearMonth, kitchen_id: Str) {
  @visits.remove((month, kitchen_id))
}

pub fn Sealed.release_overdue(edit self, today: Date) {
  overdue = @visits.all().values().filter(it => it.visitor_id is not none and it.due_on < today)
  @replace(overdue.map(visit => visit.handed_over(:overdue)))
}

// Lets those who stood down from a visit be asked again, if nobody else could take it.
pub fn Sealed.forget_excuses(edit self) {
  waiting = @visits.all().values().filter(visit => visit.visitor_id is none)
  @replace(waiting.map(visit => Visit { ..visit, former_visitors: [], excused: [] }))
}

// Saves new versions of visits that are already here.
fn Sealed.replace(edit self, visits: [Visit]) {
  for visit in visits {
    key = (visit.month, copy visit.kitchen_id)
    if @visits.get(key) is some(was) and was != visit { @visits.put(key, visit) }
  }
}

// ## Rules
// `State.rules` asks these after every change.

// A visit appears only when its round is drawn, and stays with the same kitchen until it's logged.
pub fn Sealed.keeps_drawn_kitchens(
  self,
  before: Sealed,
  is_new_round: fn(YearMonth) -> Bool,
  is_logged: fn(YearMonth, Text) -> Bool,
) -> Bool {
  @visits.all_changes(before.visits, (key, old_visit, new_visit) => {
    visit = new_visit else return is_logged(key.0, key.1)
    key == (visit.month, visit.kitchen_id) and (old_visit is not none or is_new_round(visit.month))
  })
}

// Whether `may_lose` is true of each visitor who no longer has a visit that they had.
pub fn Sealed.all_lost_visits(self, before: Sealed, may_lose: fn(Text, Visit) -> Bool) -> Bool {
  @visits.all_changes(before.visits, (_, old_visit, new_visit) => {
    visit = old_visit else return true
    visitor_id = visit.visitor_id else return true
    new_visit?.visitor_id == visitor_id or may_lose(visitor_id, visit)
  })
}

pub fn Sealed.keeps_seeds(self, before: Sealed) -> Bool {
  @seeds.all_old_rows(before.seeds, _ => false)
}

// Whether `is_allowed` is true of each visitor and the kitchen that they're to visit.
pub fn Sealed.all_pairs(self, is_allowed: fn(Text, Text) -> Bool) -> Bool {
  @visits.all().values().all(visit => {
    visitor_id = visit.visitor_id else return true
    is_allowed(visitor_id, visit.kitchen_id)
  })
}
