// A visitor's own assignments.
import format { Flat }
import time { Date, YearMonth }
import server/backend { Now, ServerZone, Tx, User }
import ../share/checklist { Question }
import ./access
import ./calendar
import ./notices
import ./pairing { Visit }
import ./sealed
import ./staffing
import ./standing
import ./standing { Finding, Urgency }
import ./state { KitchenDetails, State }

pub data Assignment {
  month: YearMonth,
  kitchen_id: Text,
  kitchen: KitchenDetails,
  chef: Text,
  has_left: Bool,
  due_on: Date,
  is_overdue: Bool,
}

fn describe(db: State, visit: Visit, today: Date) -> Assignment {
  kitchen = db.kitchens.get(visit.kitchen_id) else panic("a kitchen is never removed")
  Assignment {
    month: visit.month,
    kitchen_id: visit.kitchen_id,
    kitchen: kitchen.details,
    chef: db.member_name(visit.kitchen_id),
    has_left: kitchen.has_left(),
    due_on: visit.due_on,
    is_overdue: visit.due_on < today,
  }
}

export query mine(user: User, zone: ServerZone, now: Now, db: State) -> List<Assignment> {
  access.assignments(db, user).map(visit => describe(db, visit, calendar.today(zone, now)))
}

pub data FindingToRecheck {
  month: YearMonth,
  question: Question,
  note: Text,
  urgency: Flat<Urgency>,
}

pub data Briefing { assignment: Assignment, unfixed: List<FindingToRecheck>, today: Date }

export query briefing(
  user: User,
  zone: ServerZone,
  now: Now,
  db: State,
  month: YearMonth,
  kitchen_id: Text,
) -> Briefing {
  visit = access.assignment(db, user, month, kitchen_id)
  today = calendar.today(zone, now)
  unfixed = to_recheck(standing.of(db, visit.kitchen_id).unfixed, today)
  Briefing { assignment: describe(db, visit, today), unfixed, today }
}

fn to_recheck(take unfixed: List<Finding>, today: Date) -> List<FindingToRecheck> {
  standing.pressing_first(unfixed, today).map(it => FindingToRecheck {
    month: it.month,
    question: it.question,
    note: it.note,
    urgency: it.urgency(today),
  })
}

// The kitchen stays drawn, and another chef is sent.
export mutation withdraw(
  user: User,
  zone: ServerZone,
  edit db: State,
  edit tx: Tx,
  month: YearMonth,
  kitchen_id: Text,
) {
  // The kitchen is still to be visited, but not by the one who withdrew.
  claim if succeeds and sealed.are_fair(old db) {
    db.sealed.visit((month, kitchen_id)) is some(visit) and visit.visitor_id != user.id
  }

  // Every other visitor who may still go keeps their visit, and so do the user's own other visits.
  claim if sealed.are_fair(old db) {
    every key: (YearMonth, Text) {
      if key != (month, kitchen_id)
          and (old db).sealed.visit(key) is some(visit)
          and staffing.may_still_go(db, visit) {
        db.sealed.visit(key) == visit
      }
    }
  }

  db.sealed.withdraw_from(access.assignment(db, user, month, kitchen_id))
  news = staffing.settle(edit db, calendar.today(zone, tx.now))
  notices.tell(edit tx, news)
}
