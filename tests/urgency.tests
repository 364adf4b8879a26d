// Makes urgent and ordinary steps come due in one call, on simulated time.

import deferred {
  ActionFailed, Firing, Flight, FollowUp, Grace, Grounding, Logbook, Thresholds, Totals, Tracker,
  WorkOrders,
}
import json
import runs
import sim
import tasks
import ../helpers { date }
import ./time_helpers { SlowSystem }
import ./tracker_helpers { Inbox, SilentInbox, deliver, order_in_doubt, received }

with Inbox = SilentInbox {}
with WorkOrders = SlowSystem { work_time: 100h }, Grounding = SlowSystem {}

const start = Totals { hours: 0, cycles: 0, day: date("2027-01-07") }
const flight = Flight { hours: 1, cycles: 1, day: start.day }
const first_cycle = Thresholds { cycles: 1 }

test "an urgent grounding doesn't wait for work orders that hang" {
  sim.set_max_delay(0ms)
  runs.keeping(() => {
    var tracker = Tracker.new("N101", start)
    _ = tracker.defer("A", first_cycle, deferred.open_work_order("Inspect the spar"))
    _ = tracker.defer("B", first_cycle, deferred.open_work_order("Inspect the rib"))
    _ = tracker.defer("G", first_cycle, deferred.ground_tail("Time-expired"), is_urgent: true)

    began = Clock.monotonic()
    firings = tracker.add_flight(flight)
    expect Inbox.receive.calls.map(call => (call.args.crossing.step, call.args.at - began))
      == [("G", 0s), ("A", 0s), ("B", 30s)]
    expect Clock.monotonic() - began == 60s

    expect firings == [
      Firing { step: "G", outcome: :done },
      Firing { step: "A", outcome: order_in_doubt },
      Firing { step: "B", outcome: order_in_doubt },
    ]
  })
}

test "an urgent grounding doesn't wait for an importer's own action" {
  sim.set_max_delay(0ms)
  runs.keeping(() => {
    var tracker = Tracker.new("N101", start)
    _ = tracker.defer("own", first_cycle, _ => { _ = tasks.sleep(10h) })
    _ = tracker.defer("G", first_cycle, deferred.ground_tail("Time-expired"), is_urgent: true)

    began = Clock.monotonic()
    expect tracker.add_flight(flight).map(firing => firing.step) == ["G", "own"]
    expect Inbox.receive.calls.map(call => call.args.at - began) == [0s]
    expect Clock.monotonic() - began == 10h
  })
}

fn failing_action(_id: Str) -> FollowUp {
  crossing => {
    deliver(crossing)
    fail ActionFailed { reason: "no hangar" }
  }
}

test "the mark outlasts an extension and a restart, and doesn't reorder the failed steps" {
  runs.keeping(() => {
    var tracker = Tracker.new("N101", start)
    for (id, day, is_urgent) in [
      ("P", "2027-02-01", false),
      ("U1", "2027-02-01", true),
      ("W", "2027-02-01", false),
      ("U2", "2027-01-31", true),
    ] {
      due = Thresholds { day: date(day) }
      _ = tracker.defer(id, due, failing_action(id), Grace { days: 1 }, is_urgent)
    }

    tracker.extend("U2", Grace { days: 1 })
    saved = json.encode(tracker.logbook)
    tracker = Tracker.restore(json.decode_saved<Logbook>(saved), failing_action)

    firings = tracker.advance_to(date("2027-02-01"))
    expect received() == ["U1", "U2", "P", "W"]
    expect firings.map(firing => firing.step) == ["U1", "U2", "P", "W"]
    expect tracker.logbook.failed_steps() == ["P", "U1", "W", "U2"]
    expect tracker.logbook.steps.map((_, step) => step.is_urgent) == [false, true, false, true]
  })
}
