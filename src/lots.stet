// How many lots a kitchen holds. Nothing else bears on its chance of being drawn.
import time { Date, YearMonth }
import ../share/checklist { Severity }
import ../share/drum { Lots }

// The whole calendar months that lie between a kitchen's last inspection and a round.
pub fn months_unvisited(last_seen: Date, round: YearMonth) -> Size {
  claim result == max(0, 12 * (round.year - last_seen.year) + round.month - last_seen.month - 1)

  max(0, last_seen.year_month().months_until(round) - 1)
}

// `doubled` has those of the unfixed findings that count a second time.
pub fn count(months: Size, unfixed: [Severity], doubled: [Severity] = []) -> Lots {
  claim result
    == 1
      + months
      + unfixed.sum(severity => Int(severity.lots))
      + doubled.sum(severity => Int(severity.lots))

  // No kitchen is ever safe, and no month or finding is ever free.
  claim result > months + unfixed.size

  1
    + months
    + unfixed.sum(severity => Int(severity.lots))
    + doubled.sum(severity => Int(severity.lots))
}
