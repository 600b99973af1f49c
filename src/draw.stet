// Drawing the month's round. The coordinator chooses when to press, and the seed does the rest.
import calls
import codec
import time { Date, YearMonth }
import server/backend { After, Now, ServerZone, Staff, Tx }
import ../share/drum
import ./absences
import ./calendar
import ./notices
import ./sealed
import ./sealed { Secrets }
import ./staffing
import ./standing
import ./state { Round, State }

// `month` is the one that the coordinator was looking at, so that a screen that was left open can't
// draw the next. Nothing comes back, since the result is sealed from the coordinator too.
export mutation this_month(
  _: Staff,
  zone: ServerZone,
  now: Now,
  month: YearMonth,
) -> After<Draw, ()> {
  secrets = Secrets { seed: codec.hex(Random.bytes(16)), tiebreak: codec.hex(Random.bytes(16)) }
  After(Draw { month, today: calendar.today(zone, now), secrets })
}

data Draw { month: YearMonth, today: Date, secrets: Secrets }

Draw is backend.Change {
  fn save(self, _: Staff, edit db: State, edit tx: Tx) {
    // An early draw would double a finding before its kitchen had had its full time.
    claim if succeeds { db.rounds.row(@month)?.drawn_on.year_month() == @month }

    // A kitchen that's been in the group since the last draw is in the drum or named, and not both.
    claim if succeeds and db.rounds.row(@month) is some(saved) {
      every id: Text {
        if (old db).kitchens.row(id) is some(kitchen)
            and (kitchen.leaving is none
              or kitchen.leaving?.rounds_drawn == (old db).rounds.size()) {
          saved.left_out is some(named) and named.has(id) != saved.kitchen_ids().has(id)
        }
      }
    }

    if db.rounds.has(@month) {
      fail calls.invalid("That round has already been drawn, and the first draw stands.")
    }

    if @month != @today.year_month() {
      fail calls.invalid("A round can only be drawn in its own month.")
    }

    entries = standing.drum_for(db, @month)
    if entries.size < drum.fewest_kitchens {
      fail calls.invalid("A draw needs at least {drum.fewest_kitchens} kitchens.")
    }

    lots = entries.map(entry => entry.lots)
    drawn = drum.draw(@secrets.seed, lots).map(pull => copy entries[pull.position].kitchen_id)
    seal = drum.seal(@secrets.seed, lots)
    left_out = absences.left_out(db)
    round = Round { drawn_on: @today, drawn_by: tx.user_id, entries, seal, left_out }
    open_round(edit db, edit tx, @month, round, @secrets, drawn)
  }
}

// Saves a round, with a sealed visit to each kitchen in `drawn`, and finds their visitors.
fn open_round(
  edit db: State,
  edit tx: Tx,
  month: YearMonth,
  round: Round,
  secrets: Secrets,
  drawn: [Text],
) {
  claim identical(db, State { ..old db, rounds: db.rounds, sealed: db.sealed })
  claim db.rounds.differs_only_at(old db.rounds, month)
    and identical(db.rounds.row(month), some(round))
  claim db.sealed.has_added_round(old db.sealed, month, secrets.seed, drawn)
  claim if sealed.are_fair(old db) { staffing.is_settled(old db, db, round.drawn_on) }
  claim if sealed.are_fair(old db) { staffing.new_visitors_are_unopposed(old db, db) }
  claim if sealed.are_fair(old db) { sealed.has_renewed_shortlists(db, old db.sealed) }
  claim if sealed.are_fair(old db) { sealed.is_fully_staffed(db) }

  db.rounds.insert(month, round)
  db.sealed.add_round(month, secrets, drawn, round.drawn_on)
  prove if sealed.are_fair(old db) { sealed.are_fair(db) }
  notices.tell(edit tx, staffing.settle_after_draw(edit db, round.drawn_on))
}
