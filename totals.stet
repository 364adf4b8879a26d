// How much an aircraft has flown, and how a flight adds to that.

import json { Json }
import time { Date }

// Flight hours, in exact tenths.
pub type Hours = Decimal(1) where it >= 0
pub type Cycles = Int where it >= 0

// An aircraft's lifetime hours and cycles, as of a day.
pub data Totals { hours: Hours, cycles: Cycles, day: Date }

Totals is Json

// What one flight adds, and the day that it was flown.
pub data Flight { hours: Hours, cycles: Cycles, day: Date }

// A sum of hours or cycles doesn't fit in 64 bits, or a date is after the year 9999.
pub data OutOfRange {}

OutOfRange is Shown {
  fn text(self) -> Text { "the hours, cycles or date would be out of range" }
}

// A flight may be logged late, so an earlier day isn't refused: its hours and cycles still count.
internal fn Totals.plus(self, flight: Flight) -> Totals fails OutOfRange {
  claim fails == not @has_room_for(flight)
  claim if succeeds { result.is_sum(self, flight) and result.is_at_least(self) }

  Totals {
    hours: @hours.checked_add(flight.hours) else fail OutOfRange {},
    cycles: @cycles.checked_add(flight.cycles) else fail OutOfRange {},
    day: @as_of(flight.day).day,
  }
}

// The calendar never goes back, so an earlier day changes nothing.
internal fn Totals.as_of(self, day: Date) -> Totals {
  if day > @day { Totals { ..self, day } } else { self }
}

internal spec fn Totals.has_room_for(self, flight: Flight) -> Bool {
  @hours.units + flight.hours.units <= Int.max_value()
    and @cycles + flight.cycles <= Int.max_value()
}

internal spec fn Totals.is_sum(self, before: Totals, flight: Flight) -> Bool {
  @hours.units == before.hours.units + flight.hours.units
    and @cycles == before.cycles + flight.cycles
    and @day == if before.day >= flight.day { before.day } else { flight.day }
}

internal spec fn Totals.is_at_least(self, other: Totals) -> Bool {
  @hours >= other.hours and @cycles >= other.cycles and @day >= other.day
}
