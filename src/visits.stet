// A visitor's own assignments.
import time { Date, YearMonth }
import server/backend { Now, ServerZone, Tx, User }
import ./access
import ./calendar
import ./staffing
import ./state { KitchenDetails, State }

pub data Assignment {
  month: YearMonth,
  kitchen_id: Text,
  kitchen: KitchenDetails,
  chef: Text,
  has_left: Bool,
  due_on: Date,
  is_overdue: Bool,
}

export query mine(user: User, zone: ServerZone, now: Now, db: State) -> List<Assignment> {
  access.assignments(db, user).map(visit => {
    kitchen = db.kitchens.get(visit.kitchen_id) else panic("a kitchen is never removed")
    Assignment {
      month: visit.month,
      kitchen_id: visit.kitchen_id,
      kitchen: kitchen.details,
      chef: db.member_name(visit.kitchen_id),
      has_left: kitchen.has_left,
      due_on: visit.due_on,
      is_overdue: visit.due_on < calendar.today(zone, now),
    }
  })
}

// The kitchen stays drawn, and another chef is sent.
export mutation withdraw(
  user: User,
  zone: ServerZone,
  edit db: State,
  edit tx: Tx,
  month: YearMonth,
  kitchen_id: Text,
) {
  db.sealed.withdraw_from(access.assignment(db, user, month, kitchen_id))
  staffing.settle(edit db, calendar.today(zone, tx.now))
}
