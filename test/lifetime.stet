// Runs a built program through more than an airliner's life: 100,000 flights and 2,000 steps.

import deferred { Flight, Logbook, Thresholds, Totals, Tracker }
import json
import runs
import time { Date }

const steps = 2000
const flights_per_step = 50

data Wrong { what: Text }

fn main() {
  runs.keeping(() => {
    var tracker = Tracker.new("N101", Totals { hours: 0, cycles: 0, day: Date.from_day_number(0) })
    for number in 1..=steps {
      due = Thresholds { hours: 1_000_000, cycles: number * flights_per_step }
      _ = tracker.defer("{number}", due, _ => {})
    }

    for cycles in 1..=steps * flights_per_step {
      firings =
        tracker.add_flight(Flight { hours: 1.1, cycles: 1, day: Date.from_day_number(cycles / 8) })
      expected: List<Text> = if cycles % flights_per_step == 0 {
        ["{cycles / flights_per_step}"]
      } else {
        []
      }

      if firings.map(firing => firing.step) != expected { fail Wrong { what: "flight {cycles}" } }
    }

    saved = json.decode_saved<Logbook>(json.encode(tracker.logbook))
    if saved.totals.hours != 110_000 or saved.steps.size != steps {
      fail Wrong { what: "the logbook" }
    }
  })
}
