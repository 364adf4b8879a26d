// Runs a built program through as many sign-offs as a daily check has in ten years, and withdraws
// them all. They're at the same totals, which is the hardest case for finding each one's next step.

import deferred { Intervals, Thresholds, Totals, Tracker }
import json
import runs
import time { Date }

const sign_offs = 3650

data Wrong { what: Text }

fn main() {
  runs.keeping(() => {
    start = Totals { hours: 0, cycles: 0, day: Date.from_day_number(0) }
    var tracker = Tracker.new("N101", start)
    _ = tracker.defer("check", Thresholds { cycles: 1 }, _ => {}, repeat: Intervals { cycles: 1 })
    before = json.encode(tracker.logbook)

    var ids: List<Text> = ["check"]
    for at in 0..sign_offs {
      next = tracker.sign_off(ids[at], start) else fail Wrong { what: "sign-off of {ids[at]}" }
      ids.push(next.id)
    }

    for at in reverse 0..sign_offs {
      firing = tracker.withdraw_sign_off(ids[at], _ => {})
      if firing is not none or tracker.logbook.steps.has(ids[at + 1]) {
        fail Wrong { what: "withdrawal of {ids[at]}" }
      }
    }

    if json.encode(tracker.logbook) != before { fail Wrong { what: "the logbook" } }
  })
}
