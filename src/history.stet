// A kitchen's history, which the page calls its record of draws. This goes only by the saved rounds
// and the logged visits, so it's the same whether or not a visit to the kitchen is on the way.
import fields
import time { Date, YearMonth }
import server/backend { User }
import ./access
import ../share/chance
import ./odds
import ./rounds
import ./state { Round, State }

pub type Turnout =
  | sealed
  | not_drawn
  | inspected(visited_on: Date, findings: Int)
  | no_entry(visited_on: Date)

pub data Line { month: YearMonth, lots: Int, total: Int, chance: F64, turnout: Turnout }

pub Line is fields.Fields

// `expected` is the sum of the rounds' chances.
pub data Tally { times_drawn: Int, rounds: Int, expected: F64 }

// The newest line is first.
pub data History { kitchen: Text, tally: Tally, lines: List<Line> }

export query of_kitchen(user: User, db: State, kitchen_id: Text) -> History {
  claim succeeds == access.is_history_reader(db, user, kitchen_id)
  claim if succeeds {
    every line in result.lines {
      is_as_drawn(db, kitchen_id, line) and is_as_logged(db, kitchen_id, line)
    }
  }

  // No round is left out or counted twice, and the newest is first.
  claim every month: YearMonth {
    if succeeds
        and db.rounds.row(month) is some(round)
        and round.entries.any(it => it.kitchen_id == kitchen_id) {
      any line in result.lines { line.month == month }
    }
  }

  claim if succeeds {
    every i in 0..result.lines.size {
      every j in 0..i { result.lines[i].month < result.lines[j].month }
    }
  }

  claim if succeeds { agrees_with(result.tally, result.lines) }

  kitchen = access.kitchen_for_history(db, user, kitchen_id)
  saved = db.rounds.all().reversed().to_list()
  var lines = List<Line>()
  for done, (month, round) in saved {
    invariant every line in lines {
      every (older, _) in saved[done..] { older < line.month }
    }

    invariant every (newer, drawn) in saved[..done] {
      if drawn.entries.any(it => it.kitchen_id == kitchen_id) {
        any line in lines { line.month == newer }
      }
    }

    if line_for(db, kitchen_id, month, round) is some(line) { lines.push(line) }
  }

  History { kitchen: kitchen.details.name, tally: tally_of(lines), lines }
}

// It's none if the kitchen wasn't in that round.
fn line_for(db: State, kitchen_id: Str, month: YearMonth, round: Round) -> Line? {
  claim (result is not none) == round.entries.any(it => it.kitchen_id == kitchen_id)
  claim if result is some(line) { line.month == month }
  claim if result is some(line) and identical(db.rounds.row(month), some(round)) {
    is_as_drawn(db, kitchen_id, line) and is_as_logged(db, kitchen_id, line)
  }

  held = try odds.as_drawn(month, round.entries, kitchen_id)
  Line {
    month,
    lots: held.lots,
    total: held.total,
    chance: held.chance else panic("a round is never drawn from too few kitchens"),
    turnout: turnout(db, kitchen_id, month, round),
  }
}

fn turnout(db: State, kitchen_id: Str, month: YearMonth, round: Round) -> Turnout {
  report = db.reports.get((month, kitchen_id)) else {
    // If the undrawn were told any sooner, the rest would know that they'd been drawn.
    summary = rounds.summary(db, month, round)
    return if summary.logged < summary.visits { :sealed } else { :not_drawn }
  }

  match report.outcome {
    :inspected(answers) =>
      :inspected(report.visited_on, answers.count(answer => answer.grade.severity is not none))
    :no_entry => :no_entry(report.visited_on)
  }
}

// A sealed line may yet turn out either way, so it isn't counted.
fn tally_of(lines: [Line]) -> Tally {
  claim agrees_with(result, lines)

  known = lines.filter(line => line.turnout is not :sealed)
  prove identical(
    known.map(line => line.chance),
    lines.filter(line => line.turnout is not :sealed).map(line => line.chance),
  )
  Tally {
    times_drawn: known.count(line => line.turnout is not :not_drawn),
    rounds: known.size,
    expected: known.map(line => line.chance).sum(),
  }
}

// ## What a record should say
// These restate NOTES.md from the saved rows, so don't merge them with the code above.

// The figures come from that round's saved drum alone, and a round is never changed.
spec fn is_as_drawn(db: State, kitchen_id: Str, line: Line) -> Bool {
  round = db.rounds.row(line.month) else return false
  others = round.entries.filter(it => it.kitchen_id != kitchen_id).map(it => Int(it.lots))
  (any entry in round.entries { entry.kitchen_id == kitchen_id and entry.lots == line.lots })
    and line.total == line.lots + others.sum()
    and identical(line.chance, chance.of_visit(line.lots, others, (others.size + 3) / 3))
}

spec fn is_as_logged(db: State, kitchen_id: Str, line: Line) -> Bool {
  round = db.rounds.row(line.month) else return false
  report = db.reports.row((line.month, kitchen_id))
  is_finished = 3 * db.reports.count_in(:under(line.month)) >= round.entries.size
  match line.turnout {
    :sealed => report is none and not is_finished
    :not_drawn => report is none and is_finished
    :no_entry(day) => report is some(it) and it.visited_on == day and it.outcome is :no_entry
    :inspected(day, findings) => report is some(it)
      and it.visited_on == day
      and it.outcome is :inspected(answers)
      and findings == answers.count(answer => answer.grade is :minor | :major | :critical)
  }
}

spec fn agrees_with(tally: Tally, lines: [Line]) -> Bool {
  tally.times_drawn == lines.count(line => line.turnout is :inspected(_, _) | :no_entry(_))
    and tally.rounds == tally.times_drawn + lines.count(line => line.turnout is :not_drawn)
    and identical(
      tally.expected,
      lines.filter(line => line.turnout is not :sealed).map(line => line.chance).sum(),
    )
}
