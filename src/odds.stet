// A member's own odds, with the working. They learn only the total of everyone else's lots.
import format { Flat }
import time { Date, YearMonth }
import server/backend { Now, ServerZone, User }
import ../share/checklist { Question }
import ../share/drum
import ./access
import ./calendar
import ../share/chance
import ./lots
import ./standing
import ./standing { Urgency }
import ./state { Entry, State }

// `chance` is none if there are too few kitchens for a draw.
pub data Odds { month: YearMonth, lots: Int, total: Int, kitchens: Int, visits: Int, chance: F64? }

// `is_doubled` is for the next round, if nothing more is done. Until the finding is overdue, a fix
// reported in time would avoid that.
pub data CountedFinding { question: Question, urgency: Flat<Urgency>, is_doubled: Bool }

pub data Worksheet {
  kitchen_id: Text,
  joined_on: Date,
  last_inspected_on: Date?,
  months_unvisited: Int,
  unfixed: List<CountedFinding>,
  next: Odds,
  if_all_fixed: Odds,
  this_month: Odds?,  // as they were when this month's round was drawn
}

// It's none for someone who has no kitchen.
export query mine(user: User, zone: ServerZone, now: Now, db: State) -> Worksheet? {
  claim succeeds and (result is none) == (db.kitchens.row(user.id) is none)
  claim if succeeds and result is some(sheet) {
    standing.holds_true_lots(db, user.id, sheet.next.month, sheet.next.lots)
  }

  own = try access.own_standing(db, user)
  today = calendar.today(zone, now)
  month = today.year_month()
  drawn = db.rounds.get(month)
  next = standing.next_round(db, today)
  months_unvisited = own.months_unvisited(next)
  others = others_lots(standing.drum_for(db, next), user.id)
  Worksheet {
    kitchen_id: user.id,
    joined_on: own.joined_on,
    last_inspected_on: own.last_inspected_on,
    months_unvisited,
    unfixed: standing.pressing_first(own.unfixed, today).map(it => CountedFinding {
      question: it.question,
      urgency: it.urgency(today),
      is_doubled: it.is_doubled(next),
    }),
    next: odds(next, own.lots(next), others),
    if_all_fixed: odds(next, lots.count(months_unvisited, []), others),
    this_month: as_drawn(month, drawn?.entries else [], user.id),
  }
}

// It's none if the kitchen wasn't in that drum.
pub fn as_drawn(month: YearMonth, entries: [Entry], kitchen_id: Str) -> Odds? {
  own = try entries.first_where(entry => entry.kitchen_id == kitchen_id)
  odds(month, own.lots, others_lots(entries, kitchen_id))
}

fn others_lots(entries: [Entry], kitchen_id: Str) -> List<Int> {
  entries.filter(entry => entry.kitchen_id != kitchen_id).map(entry => Int(entry.lots))
}

fn odds(month: YearMonth, own: Int, others: [Int]) -> Odds {
  kitchens = others.size + 1
  visits = drum.visits_for(kitchens)
  Odds {
    month,
    lots: own,
    total: own + others.sum(),
    kitchens,
    visits,
    chance: if kitchens >= drum.fewest_kitchens {
      chance.of_visit(own, others, visits)
    } else {
      none
    },
  }
}
