// Gives a tracker flights whose dates are far from its own day.

import deferred {
  Firing, Flight, Grounding, OutOfRange, OutOfTime, Thresholds, TooFarAhead, Totals, Tracker,
}
import json
import runs
import tasks
import ../helpers { date }
import ./tracker_helpers { ground }

with deferred

const start = Totals { hours: 0, cycles: 0, day: date("2027-01-07") }

fn flight_on(day: Str) -> Flight { Flight { hours: 1.5, cycles: 1, day: date(day) } }

test "a flight with a mistyped year is refused, and the aircraft carries on" {
  runs.keeping(() => {
    var tracker = Tracker.new("N101", start)
    due = Thresholds { day: date("2027-07-07") }
    _ = tracker.defer("replace", due, ground())
    before = json.encode(tracker.logbook)
    for day in ["2072-01-08", "2028-01-08", "2027-07-07"] {
      expect tracker.add_flight(flight_on(day)) fails TooFarAhead {
        flight_day: date(day),
        tracker_day: start.day,
      }

      expect json.encode(tracker.logbook) == before and Grounding.ground never called
    }

    expect tracker.add_flight(flight_on("2027-07-06")).is_empty()
    expect tracker.add_flight(flight_on("2027-07-07"))
      == [Firing { step: "replace", outcome: :done }]
    expect Grounding.ground.calls.map(call => call.args.crossing.totals)
      == [Totals { hours: 3, cycles: 2, day: date("2027-07-07") }]
  })
}

test "the calendar can be advanced any distance, and a flight from long ago still counts" {
  runs.keeping(() => {
    var tracker = Tracker.new("N101", start)
    expect tracker.advance_to(date("2029-03-01")).is_empty()
    for day in ["2029-03-02", "2027-01-08"] {
      expect tracker.add_flight(Flight { hours: 1, cycles: 1, day: date(day) }).is_empty()
    }

    expect tracker.logbook.totals == Totals { hours: 2, cycles: 2, day: date("2029-03-02") }
  })
}

test "the refusal gives both dates" {
  expect "{TooFarAhead { flight_day: date("2072-01-08"), tracker_day: start.day }}"
    == "the flight is dated 2072-01-08, which is more than 180 days after the tracker's day, 2027-01-07"
}

test "the limit counts leap days, and holds at both ends of the calendar" {
  (today, last, too_far) = each(
    ("2028-01-07", "2028-07-05", "2028-07-06"),
    ("0000-01-01", "0000-06-29", "9999-12-31"),
    ("9999-07-03", "9999-12-30", "9999-12-31"),
  )

  runs.keeping(() => {
    var tracker = Tracker.new("N101", Totals { ..start, day: date(today) })

    // A flight that adds nothing is still a flight.
    expect tracker.add_flight(Flight {
      hours: 0,
      cycles: 0,
      day: date(too_far),
    }) fails TooFarAhead { .. }

    for day in [last, "0000-01-01", last] { _ = tracker.add_flight(flight_on(day)) }
    expect tracker.logbook.totals == Totals { hours: 4.5, cycles: 3, day: date(last) }
  })
}

test "of several refusals, out of range comes first, then the date, and then out of time" {
  runs.keeping(() => {
    var tracker = Tracker.new("N101", Totals { ..start, cycles: 1 })
    _ = tracker.defer("replace", Thresholds { cycles: 2 }, ground())
    mistyped = flight_on("2072-01-08")
    tasks.limit_waits(0s, () => {
      expect tracker.add_flight(Flight { ..mistyped, cycles: Int.max_value() }) fails OutOfRange {}
      expect tracker.add_flight(mistyped) fails TooFarAhead { .. }
      expect tracker.add_flight(flight_on("2027-01-08")) fails OutOfTime {}
    })
  })
}
