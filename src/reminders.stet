// Tells a kitchen and the coordinators, once, that a finding has become overdue. That happens when
// a day ends, or when a fix that was reported in time is sent back after its due day.
import time { Date }
import server/backend { Tx }
import server/jobs
import server/store
import ./calendar
import ./notices
import ./notices { News }
import ./standing
import ./standing { Finding }
import ./state { FindingKey, State, database }

// Records those of the findings that are newly overdue as told of, so pass the result to
// `notices.tell`. It's given only its own table, so that secrecy.stet can see that both servers
// save the same.
pub fn take_news(
  edit told: store.Table<FindingKey, Date>,
  findings: [Finding],
  today: Date,
) -> List<News> {
  claim every key: FindingKey {
    told.row(key) == (old told).row(key)
      or ((old told).row(key) is none
        and any it in findings { it.key() == key and it.is_overdue(today) })
  }

  var news = List<News>()
  for finding in findings {
    if not finding.is_overdue(today) or told.has(finding.key()) { continue }
    told.insert(finding.key(), today)
    news.push(News { to: :member(finding.kitchen_id), topic: :own_overdue })
    news.push(News { to: :coordinators, topic: :overdue })
  }

  news
}

// Runs until the server stops. A midnight that it was down for is made up when it starts.
pub fn send_daily() {
  zone = backend.server_zone()
  jobs.daily(database, "overdue findings", zone, (db, tx) => {
    remind_everyone(edit db, edit tx, calendar.today(zone, tx.now))
  })
}

fn remind_everyone(edit db: State, edit tx: Tx, today: Date) {
  unfixed = db.kitchens.all().keys().flat_map(id => standing.of(db, id).unfixed)
  notices.tell(edit tx, take_news(edit db.reminders, unfixed, today))
}
