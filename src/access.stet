// Who may see and do what. Queries and mutations get their rows from these functions, and don't
// test the user themselves.
import calls
import time { YearMonth }
import server/backend { User }
import server/private_rows
import ./pairing { Visit }
import ./roles
import ./roles { Role }
import ./state { Kitchen, Reason, Report, State }

pub fn is_coordinator(user: User) -> Bool { roles.with_rank(user.role) is :coordinator }

// ## Kitchens

pub fn own_kitchen(db: State, user: User) -> Kitchen? { db.kitchens.get(user.id) }

// ## Conflicts

// Each kitchen that the user has named, and why.
pub fn own_conflicts(db: State, user: User) -> List<(Text, Reason)> {
  claim before private_rows.read_as(owner) { owner == user.id }

  reader = private_rows.read_as(user.id)
  db.conflicts.all().under(user.id).map(row => {
    stored = row.value()
    (row.key().1, copy (stored.read(reader) else panic("a conflict is owned by who declared it")))
  })
}

// ## Sealed visits

// This is all that anyone may know of who has been drawn, whatever their role.
pub fn assignments(db: State, user: User) -> List<Visit> {
  claim every visit in result { visit.visitor_id == user.id and visit.kitchen_id != user.id }

  db.sealed.assignments(user.id)
}

// The refusal is the same whether or not the kitchen has been drawn.
pub fn assignment(db: State, user: User, month: YearMonth, kitchen_id: Str) -> Visit {
  claim if succeeds {
    result.visitor_id == user.id and result.month == month and result.kitchen_id == kitchen_id
  }

  assignments(db, user).first_where(it => it.month == month and it.kitchen_id == kitchen_id)
    else fail calls.not_found("You don't have that visit. It may have been logged or passed on.")
}

// ## Reports

pub fn report(db: State, user: User, month: YearMonth, kitchen_id: Str) -> Report {
  claim if succeeds {
    kitchen_id == user.id or result.visitor_id == user.id or user.role >= Role.coordinator.rank()
  }

  if db.reports.get((month, kitchen_id)) is some(saved) and may_read(user, kitchen_id, saved) {
    return saved
  }

  fail calls.not_found("There's no such report for you to read.")
}

fn may_read(user: User, kitchen_id: Str, saved: Report) -> Bool {
  kitchen_id == user.id or saved.visitor_id == user.id or is_coordinator(user)
}
