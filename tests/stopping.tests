// Sends a program the stop signal, on simulated time.

import deferred { Flight, Grounding, Outcome, Thresholds, Tracker, WorkOrders }
import json
import runs
import sim
import sockets
import system { FakeDisk }
import ../helpers { date, totals_at }
import ./time_helpers { SlowSystem, save, saved, until_stopped }
import ./tracker_helpers { Inbox, SilentInbox, grounding_in_doubt }

with Inbox = SilentInbox {}
with WorkOrders, Grounding = SlowSystem { hangs_on: ["H"] }
with Signals = sockets.FakeSignals.new()
with Fs, Disk, FileInfo, FileControl = FakeDisk.new()

const start = totals_at(1000, 500, "2027-01-07")
const flight = Flight { hours: 1, cycles: 1, day: date("2027-01-08") }
const due = Thresholds { cycles: 501 }

test "the logbook is saved after a stop, though a grounding hangs for its 5 more seconds" {
  sim.set_max_delay(0ms)
  runs.keeping(() => {
    var tracker = Tracker.new("N101", start)
    for id in ["G", "H"] {
      _ = tracker.defer(id, due, deferred.ground_tail("Time-expired"), is_urgent: true)
    }

    began = Clock.monotonic()
    Signals.after(1s, :term)
    until_stopped(() => {
      _ = tracker.add_flight(flight)
      expect Clock.monotonic() - began == 6s
      save(tracker.logbook, "logbook.json")
    })
  })

  logbook = saved()
  expect logbook.totals == totals_at(1001, 501, "2027-01-08")
  expect logbook.steps["G"].has_fired() and logbook.steps["H"].has_fired()
  expect logbook.failed_steps() == ["H"]
  expect logbook.steps["H"].failure.map(Outcome.failed) == grounding_in_doubt
}

data Planned { is_grounding: Bool, is_urgent: Bool, hangs: Bool }

// Up to more than a port's 30 seconds, so a stop may come during any of several requests.
type Seconds = Int where 0 <= it <= 70

test "whenever a stop comes and whatever hangs, the call ends within 5 seconds and is saved" (
  stop_after: Seconds,
  steps: List<Planned>,
) {
  sim.set_max_delay(0ms)
  var hangs_on = List<Text>()
  for at, step in steps {
    if step.hangs { hangs_on.push("{at}") }
  }

  with WorkOrders, Grounding = SlowSystem { hangs_on } {
    runs.keeping(() => {
      var tracker = Tracker.new("N101", start)
      for at, Planned { is_grounding, is_urgent, .. } in steps {
        action = if is_grounding {
          deferred.ground_tail("Why")
        } else {
          deferred.open_work_order("Do")
        }

        _ = tracker.defer("{at}", due, action, is_urgent: is_urgent)
      }

      (began, stop) = (Clock.monotonic(), 1s * stop_after + 500ms)
      Signals.after(stop, :term)
      until_stopped(() => {
        expect tracker.add_flight(flight).size == steps.size
        expect Clock.monotonic() - began <= stop + 5s
        save(tracker.logbook, "logbook.json")
      })

      expect json.encode(saved()) == json.encode(tracker.logbook)
    })
  }
}
