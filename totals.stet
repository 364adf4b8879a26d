// How much an aircraft has flown, and how a flight adds to that.

import json { Json }
import time { Date }

// Flight hours, in exact tenths.
pub type Hours = Decimal(1) where it >= 0
pub type Cycles = Int where it >= 0

// An aircraft's lifetime hours and cycles, as of a day.
pub data Totals { hours: Hours, cycles: Cycles, day: Date }

Totals is Json

// What one flight adds, and the day that it was flown.
pub data Flight { hours: Hours, cycles: Cycles, day: Date }

// A sum of hours or cycles doesn't fit in 64 bits, or a date is after the year 9999.
pub data OutOfRange {}

OutOfRange is Shown {
  fn text(self) -> Text { "the hours, cycles or date would be out of range" }
}

// A flight that's dated further ahead than this is taken for a slip, such as a mistyped year.
const max_days_ahead = 180

// A flight is dated more than 180 days after the tracker's day. If the date is right, as for an
// aircraft that's back from storage, advance the tracker first.
pub data TooFarAhead { flight_day: Date, tracker_day: Date }

TooFarAhead is Shown {
  fn text(self) -> Text {
    "the flight is dated {@flight_day}, which is more than {max_days_ahead} days after the "
      + "tracker's day, {@tracker_day}"
  }
}

// A flight may be logged late, so an earlier day isn't refused: its hours and cycles still count.
internal fn Totals.plus(self, flight: Flight) -> Totals fails OutOfRange | TooFarAhead {
  claim fails == (not @has_room_for(flight) or @is_long_before(flight))
  claim if succeeds { result.is_sum(self, flight) and result.is_at_least(self) }

  hours = @hours.checked_add(flight.hours) else fail OutOfRange {}
  cycles = @cycles.checked_add(flight.cycles) else fail OutOfRange {}
  if flight.day.day_number() - @day.day_number() > max_days_ahead {
    fail TooFarAhead { flight_day: flight.day, tracker_day: @day }
  }

  Totals { ..@as_of(flight.day), hours, cycles }
}

// The calendar never goes back, so an earlier day changes nothing.
internal fn Totals.as_of(self, day: Date) -> Totals {
  if day > @day { Totals { ..self, day } } else { self }
}

// Whether any one of the hours, cycles and day is, so two totals can each be behind the other.
internal fn Totals.is_behind(self, other: Totals) -> Bool {
  claim result == not @is_at_least(other)

  @hours < other.hours or @cycles < other.cycles or @day < other.day
}

internal spec fn Totals.has_room_for(self, flight: Flight) -> Bool {
  @hours.units + flight.hours.units <= Int.max_value()
    and @cycles + flight.cycles <= Int.max_value()
}

internal spec fn Totals.is_long_before(self, flight: Flight) -> Bool {
  @day.day_number() + 180 < flight.day.day_number()
}

internal spec fn Totals.is_sum(self, before: Totals, flight: Flight) -> Bool {
  @hours.units == before.hours.units + flight.hours.units
    and @cycles == before.cycles + flight.cycles
    and @day == if before.day >= flight.day { before.day } else { flight.day }
}

internal spec fn Totals.is_at_least(self, other: Totals) -> Bool {
  @hours >= other.hours and @cycles >= other.cycles and @day >= other.day
}
