// The rounds that have been drawn. Each one's lots, seed and visits are shown once every visit has
// been logged, and not one by one, so that nobody can rule kitchens out while they wait.
import fields
import time { Date, YearMonth }
import server/backend { User }
import ../share/drum { Lots }
import ../share/handovers { Handover }
import ./access
import ./rounds
import ./rounds { Summary }
import ./standing
import ./state { Report, Round, State }

export query list(_: User, db: State) -> List<Summary> {
  db.rounds.all().reversed().map(row => rounds.summary(db, row.key(), row.value()))
}

// `kitchens` has the names of those that were in the drum.
pub data RoundDetails { summary: Summary, kitchens: List<Text>, changes: Changes, opened: Opened? }

// Who came in and who was left out, by the kitchens' names. `since` is the round before, if any.
pub data Changes { since: YearMonth?, came_in: List<Text>, left_out: List<Text> }

pub data Opened { seed: Text, holdings: List<Holding>, visits: List<PastVisit> }

// A kitchen's lots are numbered from `first_lot`, before the first pull.
pub data Holding { kitchen_id: Text, kitchen: Text, lots: Lots, first_lot: Int, conflicts: Int }

pub Holding is fields.Fields

// `findings` is none if the visitor couldn't get in.
pub data PastVisit {
  kitchen_id: Text,
  visitor: Text,
  visited_on: Date,
  findings: Int?,
  handovers: List<Handover>,
  may_read: Bool,
}

// This is named `record` only because that's its address. A kitchen's record is in history.stet.
export query record(user: User, db: State, month: YearMonth) -> RoundDetails {
  round = db.round(month)
  RoundDetails {
    summary: rounds.summary(db, month, round),
    kitchens: round.entries.map(entry => db.kitchen_name(entry.kitchen_id)),
    changes: changes(db, month, round),
    opened: if access.seed_once_finished(db, month) is some(seed) {
      Opened { seed, holdings: holdings(db, round), visits: past_visits(db, user, month) }
    } else {
      none
    },
  }
}

fn changes(db: State, month: YearMonth, round: Round) -> Changes {
  before = db.rounds.all().before(month).reversed().limit(1).to_list()
  (since, earlier) = before.first()
    else return Changes { since: none, came_in: [], left_out: names(db, round.left_out else []) }

  // A round that an earlier release drew saved no list, so it goes by the drum before it.
  left_out = round.left_out else only_in(earlier, round)
  Changes { since, came_in: names(db, only_in(round, earlier)), left_out: names(db, left_out) }
}

fn names(db: State, kitchen_ids: [Text]) -> List<Text> {
  kitchen_ids.map(id => db.kitchen_name(id))
}

fn only_in(round: Round, other: Round) -> List<Text> {
  in_other = Set.of(other.kitchen_ids())
  round.kitchen_ids().filter(id => not in_other.has(id))
}

fn past_visits(db: State, user: User, month: YearMonth) -> List<PastVisit> {
  db.reports.all().under(month).to_list().map(((key, report)) => past_visit(db, user, key, report))
}

fn holdings(db: State, round: Round) -> List<Holding> {
  var listed = List<Holding>(), first_lot = 1
  for entry in round.entries {
    listed.push(Holding {
      kitchen_id: entry.kitchen_id,
      kitchen: db.kitchen_name(entry.kitchen_id),
      lots: entry.lots,
      first_lot,
      conflicts: entry.conflict_count,
    })

    first_lot += entry.lots
  }

  listed
}

fn past_visit(db: State, user: User, key: (YearMonth, Text), report: Report) -> PastVisit {
  (month, kitchen_id) = key
  found = standing.findings_in(db, month, kitchen_id, report)
  PastVisit {
    kitchen_id,
    visitor: db.member_name(report.visitor_id),
    visited_on: report.visited_on,
    findings: if report.outcome is :no_entry { none } else { found.size },
    handovers: report.handovers,
    may_read: access.may_read(user, kitchen_id, report),
  }
}
