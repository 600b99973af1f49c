// Declaring that two members mustn't audit each other.
import calls
import server/backend { ServerZone, Tx, User }
import server/private_rows { Private }
import ../share/ties { Tie }
import ./access
import ./calendar
import ./notices
import ./staffing
import ./state { Reason, Remark, State, TakeBacks, most_take_backs }

pub data Declaration { key kitchen_id: Text, kitchen: Text, tie: Tie, note: Text }

// This leaves out the conflicts that others have declared with the user.
export query mine(user: User, db: State) -> List<Declaration> {
  access.own_conflicts(db, user).map(((id, reason)) => Declaration {
    kitchen_id: id,
    kitchen: db.kitchen_name(id),
    tie: reason.tie,
    note: reason.note,
  })
}

// The user loses any visit to that kitchen, but its chef keeps one that they hold to the user's.
// The reply is the same either way.
export mutation declare(
  zone: ServerZone,
  edit db: State,
  edit tx: Tx,
  kitchen_id: Text,
  tie: Tie,
  note: Remark,
) {
  if kitchen_id == tx.user_id {
    fail calls.invalid("You're never sent to your own kitchen, so there's no need to declare it.")
  }

  if not db.kitchens.has(kitchen_id) { fail calls.not_found("There's no such kitchen.") }
  if db.conflicts.has((tx.user_id, kitchen_id)) {
    fail calls.invalid("You've already declared a conflict with that kitchen.")
  }

  db.conflicts.insert((tx.user_id, kitchen_id), Private(tx.user_id, Reason { tie, note }))
  news = staffing.settle(edit db, calendar.today(zone, tx.now))
  notices.tell(edit tx, news)
}

// The limit is on this and not on declaring, so that a true conflict is never refused.
export mutation take_back(zone: ServerZone, edit db: State, edit tx: Tx, kitchen_id: Text) {
  key = (copy tx.user_id, kitchen_id)
  if not db.conflicts.has(key) { return }

  today = calendar.today(zone, tx.now)
  month = today.year_month()
  so_far = if db.take_backs.get(key) is some(tally) and tally.month == month {
    tally.count
  } else {
    0
  }

  if so_far == most_take_backs {
    fail calls.invalid(
      "You've taken that conflict back {most_take_backs} times this month. Try again next month."
    )
  }

  db.take_backs.put(key, TakeBacks { month, count: so_far + 1 })
  db.conflicts.remove(key)
  notices.tell(edit tx, staffing.settle(edit db, today))
}
