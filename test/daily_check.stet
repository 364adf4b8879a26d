// Runs a built program through a daily check that's signed off for ten years, and then restarts it.

import deferred { Intervals, Logbook, NextStep, Thresholds, Totals, Tracker }
import json
import runs
import time { Date }

const days = 3650

data Wrong { what: Text }

fn main() {
  runs.keeping(() => {
    var tracker = Tracker.new("N101", Totals { hours: 0, cycles: 0, day: Date.from_day_number(0) })
    due = Thresholds { day: Date.from_day_number(1) }
    _ = tracker.defer("check", due, _ => {}, repeat: Intervals { calendar: :days(1) })

    var id: Text = "check"
    for day in 1..=days {
      firings = tracker.advance_to(Date.from_day_number(day))
      if firings.map(firing => firing.step) != [id] { fail Wrong { what: "day {day}" } }
      done_at = tracker.logbook.totals
      next = tracker.sign_off(id, done_at)
      id = "check #{day + 1}"
      if next != NextStep { id, outcome: none } { fail Wrong { what: "sign-off {day}" } }
    }

    var asked = List<Text>()
    tracker = Tracker.restore(
      json.decode_saved<Logbook>(json.encode(tracker.logbook)),
      first_id => {
        asked.push(first_id)
        _ => {}
      },
    )

    if asked != ["check"] or tracker.logbook.steps.size != days + 1 {
      fail Wrong { what: "the logbook" }
    }
  })
}
