// How months and chances are written.
import locale
import time { YearMonth }

pub fn month_and_year(month: YearMonth) -> Text { "{locale.month_name(month.month)} {month.year}" }
