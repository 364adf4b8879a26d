// The hours, cycles and date at which a step is due.

import time { Date }
import ./totals { Cycles, Hours, OutOfRange, Totals }

// A step is due at whichever of these comes first. They're lifetime totals, and not intervals.
pub data Thresholds { hours: Hours? = none, cycles: Cycles? = none, day: Date? = none }

pub type CalendarTime = days(Size) | months(Size)

// Turns a directive's "600 hours, 400 cycles or twelve months after the first action" into
// thresholds. If the month that it ends in is too short, the date is that month's last day.
pub fn Thresholds.after(
  first_action: Totals,
  hours: Hours? = none,
  cycles: Cycles? = none,
  calendar: CalendarTime? = none,
) -> Thresholds fails OutOfRange {
  var due = Thresholds {}
  if hours is some(interval) {
    due.hours = first_action.hours.checked_add(interval) else fail OutOfRange {}
  }

  if cycles is some(interval) {
    due.cycles = first_action.cycles.checked_add(interval) else fail OutOfRange {}
  }

  if calendar is some(interval) {
    due.day = interval.after(first_action.day) else fail OutOfRange {}
  }

  due
}

fn CalendarTime.after(self, start: Date) -> Date? {
  match self {
    :days(count) => start.plus_days(count)
    :months(count) => start.plus_months(count)
  }
}

internal fn Thresholds.is_empty(self) -> Bool {
  @hours is none and @cycles is none and @day is none
}

pub fn Thresholds.is_crossed_by(self, totals: Totals) -> Bool {
  claim result == not @is_ahead_of(totals)

  (@hours is some(hours) and totals.hours >= hours)
    or (@cycles is some(cycles) and totals.cycles >= cycles)
    or (@day is some(day) and totals.day >= day)
}

// Whether the aircraft is still short of every threshold.
internal spec fn Thresholds.is_ahead_of(self, totals: Totals) -> Bool {
  (if @hours is some(hours) { totals.hours < hours })
    and (if @cycles is some(cycles) { totals.cycles < cycles })
    and (if @day is some(day) { totals.day < day })
}
