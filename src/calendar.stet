// The group's calendar is the server's, which the setting TZ chooses.
import time
import server/backend { ServerZone }

pub fn today(zone: ServerZone, now: Moment) -> time.Date { zone.to_local(now).date }
