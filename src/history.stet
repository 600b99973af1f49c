// A kitchen's own record of draws. This goes only by the saved rounds and the logged visits, so
// it's the same whether or not a visit to the kitchen is on the way.
import fields
import time { Date, YearMonth }
import server/backend { User }
import ./access
import ./odds
import ./rounds
import ./state { Round, State }

pub type Turnout =
  | sealed
  | not_drawn
  | inspected(visited_on: Date, findings: Int)
  | no_entry(visited_on: Date)

pub data Line { month: YearMonth, lots: Int, total: Int, chance: F64, turnout: Turnout }

pub Line is fields.Fields

// `expected` is the sum of the rounds' chances.
pub data Tally { times_drawn: Int, rounds: Int, expected: F64 }

// The newest line is first.
pub data History { kitchen: Text, tally: Tally, lines: List<Line> }

export query of_kitchen(user: User, db: State, kitchen_id: Text) -> History {
  kitchen = access.kitchen_for_history(db, user, kitchen_id)
  lines = db.rounds.all()
    .reversed()
    .to_list()
    .filter_map(((month, round)) => line_for(db, kitchen_id, month, round))
  History { kitchen: kitchen.details.name, tally: tally_of(lines), lines }
}

// It's none if the kitchen wasn't in that round.
fn line_for(db: State, kitchen_id: Str, month: YearMonth, round: Round) -> Line? {
  held = try odds.as_drawn(month, round.entries, kitchen_id)
  Line {
    month,
    lots: held.lots,
    total: held.total,
    chance: held.chance else panic("a round is never drawn from too few kitchens"),
    turnout: turnout(db, kitchen_id, month, round),
  }
}

fn turnout(db: State, kitchen_id: Str, month: YearMonth, round: Round) -> Turnout {
  report = db.reports.get((month, kitchen_id)) else {
    // If the undrawn were told any sooner, the rest would know that they'd been drawn.
    summary = rounds.summary(db, month, round)
    return if summary.logged < summary.visits { :sealed } else { :not_drawn }
  }

  match report.outcome {
    :inspected(answers) =>
      :inspected(report.visited_on, answers.count(answer => answer.grade.severity is not none))
    :no_entry => :no_entry(report.visited_on)
  }
}

// A sealed line may yet turn out either way, so it isn't counted.
fn tally_of(lines: [Line]) -> Tally {
  known = lines.filter(line => line.turnout is not :sealed)
  Tally {
    times_drawn: known.count(line => line.turnout is not :not_drawn),
    rounds: known.size,
    expected: known.map(line => line.chance).sum(),
  }
}
