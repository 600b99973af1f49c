// How months, lots and chances are written.
import locale
import time { YearMonth }

pub fn month_and_year(month: YearMonth) -> Text { "{locale.month_name(month.month)} {month.year}" }

pub fn lot_count(lots: Int) -> Text { lots.with_noun("lot", "lots") }

// No kitchen is ever safe or certain, so rounding mustn't make it look so.
pub fn percent(chance: F64) -> Text {
  if chance < 0.001 { return "under 0.1%" }
  if chance > 0.999 { return "over 99.9%" }
  "{(chance * 100.0).to_fixed(1)}%"
}

expect [0.0004, 0.125, 0.9996].map(percent) == ["under 0.1%", "12.5%", "over 99.9%"]
