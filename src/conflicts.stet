// Declaring that two members mustn't audit each other.
import calls
import server/backend { ServerZone, Tx, User }
import server/private_rows { Private }
import ../share/ties { Tie }
import ./access
import ./calendar
import ./staffing
import ./state { Reason, Remark, State }

pub data Declaration { key kitchen_id: Text, kitchen: Text, tie: Tie, note: Text }

// This leaves out the conflicts that others have declared with the user.
export query mine(user: User, db: State) -> List<Declaration> {
  access.own_conflicts(db, user).map(((id, reason)) => Declaration {
    kitchen_id: id,
    kitchen: db.kitchen_name(id),
    tie: reason.tie,
    note: reason.note,
  })
}

// If either of the two is to visit the other, they're replaced. The reply is the same either way.
export mutation declare(
  zone: ServerZone,
  edit db: State,
  edit tx: Tx,
  kitchen_id: Text,
  tie: Tie,
  note: Remark,
) {
  if kitchen_id == tx.user_id {
    fail calls.invalid("You're never sent to your own kitchen, so there's no need to declare it.")
  }

  if not db.kitchens.has(kitchen_id) { fail calls.not_found("There's no such kitchen.") }
  if db.conflicts.has((tx.user_id, kitchen_id)) {
    fail calls.invalid("You've already declared a conflict with that kitchen.")
  }

  db.conflicts.insert((tx.user_id, kitchen_id), Private(tx.user_id, Reason { tie, note }))
  staffing.settle(edit db, edit tx, calendar.today(zone, tx.now))
}

export mutation take_back(zone: ServerZone, edit db: State, edit tx: Tx, kitchen_id: Text) {
  db.conflicts.remove((tx.user_id, kitchen_id))
  staffing.settle(edit db, edit tx, calendar.today(zone, tx.now))
}
