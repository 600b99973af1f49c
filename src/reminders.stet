// Tells a kitchen and the coordinators, once, that a finding has become overdue. That happens when
// a day ends, or when a fix that was reported in time is sent back after its due day.
import time { Date }
import server/backend { Tx }
import server/jobs
import ./calendar
import ./notices
import ./notices { News }
import ./standing
import ./state { State, database }

// Records this kitchen's newly overdue findings as told of, so pass the result to `notices.tell`.
pub fn take_news(edit db: State, kitchen_id: Str, today: Date) -> List<News> {
  var is_any_new = false
  for finding in standing.of(db, kitchen_id).unfixed {
    key = (finding.month, copy finding.kitchen_id, Text(finding.question.name))
    if finding.is_overdue(today) and not db.reminders.has(key) {
      db.reminders.insert(key, today)
      is_any_new = true
    }
  }

  if not is_any_new { return [] }
  [
    News { to: :member(kitchen_id), topic: :own_overdue },
    News { to: :coordinators, topic: :overdue },
  ]
}

// Runs until the server stops. A midnight that it was down for is made up when it starts.
pub fn send_daily() {
  zone = backend.server_zone()
  jobs.daily(database, "overdue findings", zone, (db, tx) => {
    remind_everyone(edit db, edit tx, calendar.today(zone, tx.now))
  })
}

fn remind_everyone(edit db: State, edit tx: Tx, today: Date) {
  var news = List<News>()
  for kitchen_id in db.kitchens.all().keys() { news.append(take_news(edit db, kitchen_id, today)) }
  notices.tell(edit tx, news)
}
