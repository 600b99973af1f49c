// Keeps the sealed visits staffed. Each mutation that changes who may visit whom ends with
// `settle`.
import time { Date }
import ./pairing { Group }
import ./state { State }

pub fn settle(edit db: State, today: Date) { db.sealed.settle(group_of(db), today) }

fn group_of(db: State) -> Group {
  Group {
    chefs: db.kitchens_in_group(),
    conflicts: Set.of(db.conflicts.all().keys()),
    audits: Set(),
  }
}
