// Gives a tracker flights whose dates are far from its own day.

import deferred { Firing, Flight, Grounding, Thresholds, Totals, Tracker }
import json
import runs
import ../helpers { date }

with deferred

const start = Totals { hours: 0, cycles: 0, day: date("2027-01-07") }

fn flight_on(day: Str) -> Flight { Flight { hours: 1.5, cycles: 1, day: date(day) } }

test "a flight with a mistyped year is refused, and the aircraft carries on" {
  runs.keeping(() => {
    var tracker = Tracker.new("N101", start)
    due = Thresholds { day: date("2027-07-07") }
    _ = tracker.defer("replace", due, deferred.ground_tail("Time-expired"))
    before = json.encode(tracker.logbook)
    for day in ["2072-01-08", "2028-01-08", "2027-07-07"] {
      expect tracker.add_flight(flight_on(day)) fails _
      expect json.encode(tracker.logbook) == before and Grounding.ground never called
    }

    expect tracker.add_flight(flight_on("2027-07-06")).is_empty()
    expect tracker.add_flight(flight_on("2027-07-07"))
      == [Firing { step: "replace", outcome: :done }]
    expect Grounding.ground.calls.map(call => call.args.crossing.totals)
      == [Totals { hours: 3, cycles: 2, day: date("2027-07-07") }]
  })
}

test "the calendar can be advanced any distance, and a flight from long ago still counts" {
  runs.keeping(() => {
    var tracker = Tracker.new("N101", start)
    expect tracker.advance_to(date("2029-03-01")).is_empty()
    for day in ["2029-03-02", "2027-01-08"] {
      expect tracker.add_flight(Flight { hours: 1, cycles: 1, day: date(day) }).is_empty()
    }

    expect tracker.logbook.totals == Totals { hours: 2, cycles: 2, day: date("2029-03-02") }
  })
}
