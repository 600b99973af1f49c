// Keeps the sealed visits staffed. Each mutation that changes who may visit whom ends with
// `settle`.
import time { Date }
import server/backend { Tx }
import ./notices
import ./pairing { Audit, Group }
import ./state { State }

pub fn settle(edit db: State, edit tx: Tx, today: Date) {
  claim identical(db, State { ..old db, sealed: db.sealed })
  claim db.sealed.has_same_draws(old db.sealed)

  for chef_id in db.sealed.settle(group_of(db), today) { notices.tell_visitor(edit tx, chef_id) }
}

// Each draw also moves along the earlier visits that have stalled.
pub fn settle_after_draw(edit db: State, edit tx: Tx, today: Date) {
  claim identical(db, State { ..old db, sealed: db.sealed })
  claim db.sealed.has_same_draws(old db.sealed)

  db.sealed.release_overdue(today)
  settle(edit db, edit tx, today)
  db.sealed.forget_excuses()
  settle(edit db, edit tx, today)
}

fn group_of(db: State) -> Group {
  audits = db.reports.all().map(row => {
    (month, kitchen_id) = row.key()
    Audit { month, visitor_id: row.value().visitor_id, kitchen_id }
  })

  Group {
    chefs: db.chefs_on_call(),
    conflicts: Set.of(db.conflicts.all().keys()),
    audits: Set.of(audits),
  }
}
