import time { Date }
import ./totals { Cycles, Hours, Totals }

pub fn date(text: Str) -> Date { Date.parse(text) else panic("{text} isn't a date") }

pub fn totals_at(hours: Hours, cycles: Cycles, day: Str) -> Totals {
  Totals { hours, cycles, day: date(day) }
}
