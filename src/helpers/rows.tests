// Saved rows, for the tests that build a State by hand and start no server.
import time { Date, YearMonth }
import ../../share/drum
import ../absences
import ../sealed
import ../standing
import ../state { Entry, Kitchen, KitchenDetails, Name, Report, Round, State }
import ./cast { april, march }

pub fn round(seal: Str) -> Round {
  Round { drawn_on: march.first_day(), drawn_by: "admin", entries: [], seal }
}

pub fn report_by(visitor_id: Str) -> Report {
  Report {
    visitor_id,
    visited_on: march.first_day(),
    outcome: :no_entry,
    summary: "",
    handovers: [],
  }
}

pub fn kitchen(name: Name) -> Kitchen {
  Kitchen {
    details: KitchenDetails { name, address: "1 Mill Lane" },
    joined_on: Date { year: 2027, month: 1, day: 1 },
  }
}

// Saves a round with these entries as the draw does, though with no visitors, and returns the
// kitchens that its seed pulls.
pub fn save_round(
  edit db: State,
  month: YearMonth,
  entries: List<Entry>,
  drawn_on: Date = april.first_day(),
) -> List<Text> {
  lots = entries.map(entry => entry.lots)
  drawn = drum.draw("seed", lots).map(pull => copy entries[pull.position].kitchen_id)
  left_out = absences.left_out(db)
  db.rounds.put(month, Round { ..round(drum.seal("seed", lots)), entries, drawn_on, left_out })
  db.sealed.add_round(month, sealed.Secrets { seed: "seed", tiebreak: "" }, drawn, drawn_on)
  drawn
}

pub fn draw_april(edit db: State, drawn_on: Date = april.first_day()) {
  _ = save_round(edit db, april, standing.drum_for(db, april), drawn_on)
}
