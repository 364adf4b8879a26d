// Defers steps that repeat, and signs them off.

import deferred { FollowUp, Intervals, Logbook, Thresholds, Tracker }
import json
import runs
import tasks
import ../helpers { totals_at }

with deferred

const start = totals_at(1000, 500, "2027-01-07")

fn inspect() -> FollowUp { deferred.open_work_order("Inspect the spar") }

// Runs `f` in a task that's past its deadline.
fn too_late(f: fn()) {
  tasks.limit_waits(1s, () => {
    expect tasks.sleep(1h) is not :woke
    f()
  })
}

test "a repeat with no interval, or with one of 0, is refused" {
  repeat = each(
    Intervals {},
    Intervals { hours: 600, cycles: 0 },
    Intervals { hours: 0, cycles: 400 },
    Intervals { cycles: 400, calendar: :days(0) },
    Intervals { calendar: :months(0) },
  )

  runs.keeping(() => {
    var tracker = Tracker.new("N101", start)
    due = Thresholds { cycles: 600 }
    _ = tracker.defer("A", due, inspect())
    expect tracker.defer("B", due, inspect(), repeat: repeat) fails :bad_repeat
    expect tracker.sign_off("B", start) fails :unknown_step

    // That reason comes after the other two, and before a lack of time.
    expect tracker.defer("A", due, inspect(), repeat: repeat) fails :duplicate_id
    expect tracker.defer("B", Thresholds {}, inspect(), repeat: repeat) fails :no_threshold
    too_late(() => {
      overdue = Thresholds { cycles: 500 }
      expect tracker.defer("B", overdue, inspect(), repeat: repeat) fails :bad_repeat
    })
  })
}

test "a step's intervals are saved, and needn't be of the same kinds as its thresholds" {
  repeat = each(
    Intervals { hours: 0.1 },
    Intervals { calendar: :days(1) },
    Intervals { calendar: :months(1) },
  )
  runs.keeping(() => {
    var tracker = Tracker.new("N101", start)
    _ = tracker.defer("A", Thresholds { cycles: 600 }, inspect(), repeat: repeat)
    expect json.decode_saved<Logbook>(json.encode(tracker.logbook)).steps["A"].repeat == repeat
  })
}
