// What every member may know of the rounds.
import time { Date, YearMonth }
import server/backend { Now, ServerZone, User }
import ../share/drum
import ./access
import ./calendar
import ./state { Round, State }

pub data Summary {
  key month: YearMonth,
  drawn_on: Date,
  drawn_by: Text,
  kitchens: Int,
  visits: Int,
  logged: Int,
  seal: Text,
}

pub fn summary(db: State, month: YearMonth, round: Round) -> Summary {
  Summary {
    month,
    drawn_on: round.drawn_on,
    drawn_by: db.member_name(round.drawn_by),
    kitchens: round.entries.size,
    visits: drum.visits_for(round.entries.size),
    logged: db.reports.count_under(month),
    seal: round.seal,
  }
}

// `round` is none until it's drawn, and `kitchens` is how many would go into the drum now.
pub data ThisMonth { month: YearMonth, round: Summary?, kitchens: Size, may_draw: Bool }

export query this_month(user: User, zone: ServerZone, now: Now, db: State) -> ThisMonth {
  month = calendar.today(zone, now).year_month()
  ThisMonth {
    month,
    round: db.rounds.get(month).map(round => summary(db, month, round)),
    kitchens: db.kitchens_in_group().size,
    may_draw: access.is_coordinator(user),
  }
}
