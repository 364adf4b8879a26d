// The hours, cycles and date at which a step is due.

import json { Json }
import time { Date }
import ./totals { Cycles, Hours, OutOfRange, Totals }

// A step is due at whichever of these comes first. They're lifetime totals, and not intervals.
pub data Thresholds { hours: Hours? = none, cycles: Cycles? = none, day: Date? = none }

Thresholds is Json

// An amount by which thresholds move: the most that a directive allows, or what a planner grants.
pub data Grace { hours: Hours = 0, cycles: Cycles = 0, days: Size = 0 }

Grace is Json

pub type CalendarTime = days(Size) | months(Size)

// How long after its work was done a step is due again, at whichever of these comes first.
pub data Intervals { hours: Hours? = none, cycles: Cycles? = none, calendar: CalendarTime? = none }

Intervals is Json

// Turns a directive's "600 hours, 400 cycles or twelve months after the first action" into
// thresholds. If the month that it ends in is too short, the date is that month's last day.
pub fn Thresholds.after(
  first_action: Totals,
  hours: Hours? = none,
  cycles: Cycles? = none,
  calendar: CalendarTime? = none,
) -> Thresholds fails OutOfRange {
  claim succeeds
    == ((if hours is some(interval) {
      first_action.hours.units + interval.units <= Int.max_value()
    })
      and (if cycles is some(interval) { first_action.cycles + interval <= Int.max_value() })
      and (if calendar is some(interval) { interval.ends_by_9999(first_action.day) }))

  // Each interval that's given becomes a threshold, even one of 0, and there are no others.
  claim if succeeds {
    match hours {
      some(interval) =>
        result.hours is some(due) and due.units == first_action.hours.units + interval.units
      none => result.hours is none
    }
  }

  claim if succeeds {
    match cycles {
      some(interval) => result.cycles is some(due) and due == first_action.cycles + interval
      none => result.cycles is none
    }
  }

  claim if succeeds {
    match calendar {
      some(interval) => result.day is some(due) and interval.runs_from(first_action.day, due)
      none => result.day is none
    }
  }

  var due = Thresholds {}
  if hours is some(interval) {
    due.hours = first_action.hours.checked_add(interval) else fail OutOfRange {}
  }

  if cycles is some(interval) {
    due.cycles = first_action.cycles.checked_add(interval) else fail OutOfRange {}
  }

  if calendar is some(interval) {
    due.day = interval.after(first_action.day) else fail OutOfRange {}
  }

  due
}

fn CalendarTime.after(self, start: Date) -> Date? {
  match self {
    :days(count) => start.plus_days(count)
    :months(count) => start.plus_months(count)
  }
}

internal fn Thresholds.is_empty(self) -> Bool {
  @hours is none and @cycles is none and @day is none
}

pub fn Thresholds.is_crossed_by(self, totals: Totals) -> Bool {
  claim result == not @is_ahead_of(totals)

  (@hours is some(hours) and totals.hours >= hours)
    or (@cycles is some(cycles) and totals.cycles >= cycles)
    or (@day is some(day) and totals.day >= day)
}

// With no interval a repeat would never be due, and with one of 0 it would be due as soon as its
// work was done.
internal fn Intervals.can_repeat(self) -> Bool {
  claim result == @are_positive()

  self != Intervals {}
    and @hours != 0
    and @cycles != 0
    and @calendar is not some(:days(0) | :months(0))
}

internal fn Grace.is_within(self, margin: Grace) -> Bool {
  @hours <= margin.hours and @cycles <= margin.cycles and @days <= margin.days
}

// Moves each threshold that there is, and adds none. Returns none if one would be out of range.
internal fn Thresholds.moved_by(self, grace: Grace) -> Thresholds? {
  claim (result is not none) == @has_room_for(grace)
  claim if result is some(moved) { moved.is_moved(self, grace) }

  var moved = Thresholds {}
  if @hours is some(hours) { moved.hours = try hours.checked_add(grace.hours) }
  if @cycles is some(cycles) { moved.cycles = try cycles.checked_add(grace.cycles) }
  if @day is some(day) { moved.day = try day.plus_days(grace.days) }
  moved
}

// Whether this is the time from `start` to `end`.
spec fn CalendarTime.runs_from(self, start: Date, end: Date) -> Bool {
  match self {
    :days(count) => end.day_number() == start.day_number() + count
    :months(count) => end.year * 12 + end.month == start.year * 12 + start.month + count
      and end.day == min(start.day, time.days_in_month(end.year, end.month))
  }
}

spec fn CalendarTime.ends_by_9999(self, start: Date) -> Bool {
  match self {
    :days(count) =>
      start.day_number() + count <= Date { year: 9999, month: 12, day: 31 }.day_number()
    :months(count) => start.year * 12 + start.month + count <= 9999 * 12 + 12
  }
}

// Whether there's at least one interval, and each that there is is more than 0.
internal spec fn Intervals.are_positive(self) -> Bool {
  (@hours is not none or @cycles is not none or @calendar is not none)
    and (if @hours is some(hours) { hours > 0 })
    and (if @cycles is some(cycles) { cycles > 0 })
    and (if @calendar is some(:days(count) | :months(count)) { count > 0 })
}

internal spec fn Intervals.fit_after(self, done_at: Totals) -> Bool {
  (if @hours is some(interval) { done_at.hours.units + interval.units <= Int.max_value() })
    and (if @cycles is some(interval) { done_at.cycles + interval <= Int.max_value() })
    and (if @calendar is some(interval) { interval.ends_by_9999(done_at.day) })
}

// Whether any of these has gone by between `done_at` and `totals`.
internal spec fn Intervals.run_out(self, done_at: Totals, totals: Totals) -> Bool {
  Thresholds.after(done_at, @hours, @cycles, @calendar) returns due and not due.is_ahead_of(totals)
}

// Whether these are just the thresholds that lie each of the intervals after `done_at`.
internal spec fn Thresholds.are_after(self, done_at: Totals, intervals: Intervals) -> Bool {
  (@hours is none) == (intervals.hours is none)
    and (@cycles is none) == (intervals.cycles is none)
    and (@day is none) == (intervals.calendar is none)
    and (if @hours is some(due) and intervals.hours is some(interval) {
      due.units == done_at.hours.units + interval.units
    })
    and (if @cycles is some(due) and intervals.cycles is some(interval) {
      due == done_at.cycles + interval
    })
    and (if @day is some(due) and intervals.calendar is some(interval) {
      interval.runs_from(done_at.day, due)
    })
}

// Whether the aircraft is still short of every threshold.
internal spec fn Thresholds.is_ahead_of(self, totals: Totals) -> Bool {
  (if @hours is some(hours) { totals.hours < hours })
    and (if @cycles is some(cycles) { totals.cycles < cycles })
    and (if @day is some(day) { totals.day < day })
}

internal spec fn Thresholds.has_room_for(self, grace: Grace) -> Bool {
  (if @hours is some(hours) { hours.units + grace.hours.units <= Int.max_value() })
    and (if @cycles is some(cycles) { cycles + grace.cycles <= Int.max_value() })
    and (if @day is some(day) { day.plus_days(grace.days) is not none })
}

// Whether these are the original thresholds, each later by exactly its grace.
internal spec fn Thresholds.is_moved(self, original: Thresholds, grace: Grace) -> Bool {
  @has_same_kinds(original)
    and (if @hours is some(new) and original.hours is some(was) {
      new.units == was.units + grace.hours.units
    })
    and (if @cycles is some(new) and original.cycles is some(was) { new == was + grace.cycles })
    and (if @day is some(new) and original.day is some(was) {
      new.day_number() == was.day_number() + grace.days
    })
}

// Whether each of the original thresholds is still there, and is later by at most its margin.
internal spec fn Thresholds.is_within(self, original: Thresholds, margin: Grace) -> Bool {
  @has_same_kinds(original)
    and (if @hours is some(new) and original.hours is some(was) {
      was <= new and new - was <= margin.hours
    })
    and (if @cycles is some(new) and original.cycles is some(was) {
      was <= new and new - was <= margin.cycles
    })
    and (if @day is some(new) and original.day is some(was) {
      was <= new and new.day_number() - was.day_number() <= margin.days
    })
}

spec fn Thresholds.has_same_kinds(self, other: Thresholds) -> Bool {
  (@hours is none) == (other.hours is none)
    and (@cycles is none) == (other.cycles is none)
    and (@day is none) == (other.day is none)
}
