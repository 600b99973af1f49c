// What must stay secret: the visits that haven't been logged, and the rounds' seeds. These tables
// are private to this module, so its few functions are the only ways to them.
//
// This file has the tables, and the ways to read and change them. Its parts can see inside them
// too: sealed/specs.stet has the words that claims use, and sealed/checks.stet has the rules for a
// save.
import time { Date, YearMonth }
import server/store
import ../share/drum
import ./pairing
import ./pairing { Audit, Group, Visit }
import ./state { Entry, State }

part sealed/specs, sealed/checks

// How long a visitor has, from the day that they're given a visit.
const days_to_visit = 21

pub type Sealed {
  seeds: store.Table<YearMonth, Text> = store.Table(),
  visits: store.Table<(YearMonth, Text), Visit> = store.Table(),  // by round and kitchen
}

pub Sealed is store.Tables

pub fn Sealed.empty() -> Sealed { Sealed {} }

// ## Reading

pub fn Sealed.assignments(self, visitor_id: Str) -> List<Visit> {
  claim every visit in result {
    visit.visitor_id == visitor_id and visit.kitchen_id != visitor_id
  }

  claim if @is_filed() {
    every visit in result { @visits.row((visit.month, visit.kitchen_id)) == visit }
  }

  // A visitor is shown all of their visits.
  claim every key: (YearMonth, Text) {
    if @visits.row(key) is some(visit) and visit.visitor_id == visitor_id { result.has(visit) }
  }

  @all_visits().filter(visit => visit.visitor_id == visitor_id)
}

// A seed gives away every kitchen in its round.
pub fn Sealed.seed_once_finished(self, month: YearMonth) -> Text? {
  claim if result is not none {
    every kitchen_id: Text { @visits.row((month, kitchen_id)) is none }
  }

  claim if @visits.count_in(:under(month)) == 0 { result == @seeds.row(month) }

  if @visits.count_under(month) == 0 { @seeds.get(month) } else { none }
}

// ## Changing
// None of these can fail, so no refusal can tell a caller what's in here.

pub fn Sealed.add_round(edit self, month: YearMonth, secrets: Secrets, drawn: [Text], today: Date) {
  claim @seeds.row(month) == secrets.seed and @seeds.differs_only_at(old @seeds, month)
  claim every key: (YearMonth, Text) {
    if key.0 == month and drawn.has(key.1) {
      (old @visits).row(key) is none
        and @visits.row(key) is some(visit)
        and visit.is_at(key)
        and visit.visitor_id is none
    } else {
      @visits.row(key) == (old @visits).row(key)
    }
  }

  @seeds.insert(month, secrets.seed)
  for done, kitchen_id in drawn {
    invariant every key: (YearMonth, Text) {
      if key.0 == month and drawn[..done].has(key.1) {
        (old @visits).row(key) is none
          and @visits.row(key) is some(visit)
          and visit.is_at(key)
          and visit.visitor_id is none
      } else {
        @visits.row(key) == (old @visits).row(key)
      }
    }

    visit = Visit { month, kitchen_id, due_on: today, tiebreak: secrets.tiebreak }
    @visits.insert((month, kitchen_id), visit)
  }
}

// The seed is published in the end. If it also chose the visitors, members could then work out who
// had been passed over for a conflict.
pub data Secrets { seed: Text, tiebreak: Text }

// Replaces each visitor who may no longer go, and finds one for each visit that has none. It
// returns the new visitors, but not where they're going.
pub fn Sealed.settle(edit self, group: Group, today: Date) -> List<Text> {
  claim @has_same_draws(old self)
  claim if (old self).is_filed() { @is_filed() and @is_settled_from(old self, group) }
  claim if (old self).is_filed() and (old self).has_no_swaps(group) { @has_no_swaps(group) }
  claim if (old self).is_filed() { @still_spares(old self) and @follows_shortlists(old self) }
  claim if (old self).is_filed() { @is_fully_staffed(group) }

  before = @all_visits()
  after = pairing.settle(before, group, today.plus_days(days_to_visit) else today)
  spec was = self
  prove if was.is_filed() and was.has_no_swaps(group) { pairing.has_no_swaps(before, group) }
  prove if was.is_filed() {
    every key: (YearMonth, Text) {
      was.visits.row(key) is none or any visit in after { visit.is_at(key) }
    }
  }

  @replace(after)
  prove if was.is_filed() {
    every key: (YearMonth, Text) {
      if @visits.row(key) is some(visit) { visit.is_at(key) and after.has(visit) }
    }
  }

  prove if was.is_filed() {
    every visit in after { @visits.row((visit.month, visit.kitchen_id)) == visit }
  }

  after.filter(visit => not before.has(visit)).filter_map(visit => copy visit.visitor_id)
}

pub fn Sealed.withdraw_from(edit self, visit: Visit) {
  proved require if @is_filed() { @visit((visit.month, visit.kitchen_id)) == visit }
  claim @has_same_draws(old self)
  claim every key: (YearMonth, Text) {
    @visits.row(key) == (old @visits).row(key) or (visit.is_at(key) and @is_waiting(key))
  }

  claim if (old self).is_filed() { @follows_shortlists(old self) }
  claim if (old self).is_filed() and visit.visitor_id is some(chef) {
    @visit((visit.month, visit.kitchen_id)) is some(now) and now.spares(chef)
  }

  @replace([visit.handed_over(:withdrew)])
}

pub fn Sealed.close(edit self, month: YearMonth, kitchen_id: Str) {
  @visits.remove((month, kitchen_id))
}

// Ends the last draw's shortlists, and makes one for each visit whose visitor this draw left out.
pub fn renew_shortlists(edit db: State) {
  claim identical(db, State { ..old db, sealed: db.sealed })
  claim db.sealed.has_same_draws(old db.sealed)
  claim if (old db).sealed.is_filed() {
    every key: (YearMonth, Text) {
      if (old db).sealed.visits.row(key) is some(was) {
        db.sealed.visits.row(key) == Visit { ..was, shortlist: shortlist_for(old db, was) }
      }
    }
  }

  renewed =
    db.sealed.all_visits().map(visit => Visit { ..visit, shortlist: shortlist_for(db, visit) })
  db.sealed.replace(renewed)
}

// Otherwise a coordinator could collect every visit, by leaving only their own accounts in the
// drum.
fn shortlist_for(db: State, visit: Visit) -> List<Text>? {
  claim is_shortlist_for(db, visit, result)

  chef = try visit.visitor_id
  if db.chefs_on_call().has(chef) { return none }
  own_round = db.rounds.get(visit.month)?.kitchen_ids() else []
  own_round.filter(id => db.kitchens.get(chef)?.leaving?.disabled_by != id)
}

pub fn Sealed.release_overdue(edit self, today: Date) {
  claim @has_same_draws(old self)
  claim if (old self).is_filed() { @follows_shortlists(old self) }
  claim if (old self).is_filed() {
    every key: (YearMonth, Text) {
      @visits.row(key) == (old @visits).row(key)
        or (@is_waiting(key) and (old @visits).row(key) is some(visit) and visit.due_on < today)
    }
  }

  overdue = @all_visits().filter(it => it.visitor_id is not none and it.due_on < today)
  @replace(overdue.map(visit => visit.handed_over(:overdue)))
}

// Takes away each visitor who isn't in the drum that has just been filled.
pub fn Sealed.release_left_out(edit self, in_drum: [Text]) {
  claim @has_same_draws(old self)
  claim if (old self).is_filed() { @follows_shortlists(old self) }
  claim if (old self).is_filed() {
    every key: (YearMonth, Text) {
      if (old @visits).row(key)?.visitor_id is some(chef) and not in_drum.has(chef) {
        @is_waiting(key)
      } else {
        @visits.row(key) == (old @visits).row(key)
      }
    }
  }

  stranded = @all_visits().filter(it => it.visitor_id is some(chef) and not in_drum.has(chef))
  @replace(stranded.map(visit => visit.handed_over(:left_group)))
}

// Lets those who stood down from a visit be asked again, if nobody else could take it.
pub fn Sealed.forget_excuses(edit self) {
  claim @has_same_draws(old self)
  claim if (old self).is_filed() { @follows_shortlists(old self) }
  claim if (old self).is_filed() {
    every key: (YearMonth, Text) {
      @visits.row(key) == (old @visits).row(key)
        or (@is_waiting(key) and (old self).is_waiting(key))
    }
  }

  waiting = @all_visits().filter(visit => visit.visitor_id is none)
  @replace(waiting.map(visit => Visit { ..visit, excused: [] }))
}

fn Sealed.all_visits(self) -> List<Visit> {
  claim every key: (YearMonth, Text) {
    if @visits.row(key) is some(visit) { result.has(visit) }
  }

  claim if @is_filed() {
    every visit in result { @visits.row((visit.month, visit.kitchen_id)) == visit }
  }

  claim if @is_filed() {
    every i in 0..result.size {
      every j in 0..i { not result[i].is_at((result[j].month, result[j].kitchen_id)) }
    }
  }

  visits = @visits.all().values()
  spec rows = @visits.entries()
  prove every i, visit in visits { rows[i].1 == visit and @visits.row(rows[i].0) == visit }
  prove every i in 0..rows.size {
    every j in 0..i { rows[i].0 != rows[j].0 }
  }

  visits
}

// Saves new versions of visits that are already here.
fn Sealed.replace(edit self, visits: [Visit]) {
  // A visit never forgets who has held it, since that's what keeps its chef from being sent to
  // them.
  proved require if @is_filed() {
    every visit in visits {
      if @visits.row((visit.month, visit.kitchen_id)) is some(was) { visit.remembers(was) }
    }
  }

  claim @has_same_draws(old self)
  claim @is_replaced_by(visits, old self)

  for done, visit in visits {
    invariant @has_same_draws(old self) and @is_replaced_by(visits[..done], old self)

    place = (visit.month, copy visit.kitchen_id)
    if @visits.get(place) is some(was) and was != visit { @visits.put(place, visit) }
  }
}
