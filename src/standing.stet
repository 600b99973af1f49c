// Where each kitchen stands before a draw. This goes only by what has been logged, so it's the same
// for a kitchen whether or not a visit to it is on the way.
import time { YearMonth }
import ./lots
import ./state { Entry, State }

// The drum for a round, as it would be if it were filled now.
pub fn drum_for(db: State, month: YearMonth) -> List<Entry> {
  db.kitchens_in_group().map(id => {
    kitchen = db.kitchens.get(id) else panic("it has just been listed")
    Entry {
      kitchen_id: id,
      lots: lots.count(lots.months_unvisited(kitchen.joined_on, month), []),
      conflict_count: db.conflicts.count_under(id),
    }
  })
}
