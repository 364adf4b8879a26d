// Runs the work-order and grounding actions against systems that are slow, on simulated time.

import deferred { Grounding, Outcome, Thresholds, Totals, Tracker, WorkOrders }
import runs
import sim
import tasks
import ../helpers { date }
import ./time_helpers { SlowSystem }
import ./tracker_helpers { Inbox, SilentInbox, grounding_in_doubt, order_in_doubt, order_unsent }

with Inbox = SilentInbox {}

// Makes some work orders and then a grounding come due together. Returns how each ended, and how
// long that took.
fn fire(
  orders: Int,
  orders_delay: Duration,
  grounding_delay: Duration,
) -> (List<Outcome>, Duration) {
  sim.set_max_delay(0ms)
  with WorkOrders = SlowSystem { answer_time: orders_delay },
      Grounding = SlowSystem { answer_time: grounding_delay } {
    runs.keeping(() => {
      var tracker = Tracker.new("N101", Totals { hours: 0, cycles: 0, day: date("2027-01-07") })
      due = Thresholds { day: date("2027-02-01") }
      for number in 0..orders {
        _ = tracker.defer("inspect {number}", due, deferred.open_work_order("Inspect the spar"))
      }

      _ = tracker.defer("replace", due, deferred.ground_tail("The spar is time-expired"))
      start = Clock.monotonic()
      firings = tracker.advance_to(date("2027-02-01"))
      expect tracker.logbook.failed_steps()
        == firings.filter(firing => firing.outcome != :done).map(firing => firing.step)
      (firings.map(firing => firing.outcome), Clock.monotonic() - start)
    })
  }
}

test "an answer just inside 30 seconds counts" {
  expect fire(1, 29_999ms, 29_999ms) == ([:done, :done], 59_998ms)
}

test "a work-order system that hangs holds up an unmarked grounding for 30 seconds an order" {
  hang = each(30_001ms, 100h)
  expect fire(1, hang, 0s) == ([order_in_doubt, :done], 30s)
  expect fire(2, hang, 0s) == ([order_in_doubt, order_in_doubt, :done], 60s)
}

test "a grounding system that hangs is given up on after 30 seconds" {
  expect fire(1, 0s, each(30_001ms, 100h)) == ([:done, grounding_in_doubt], 30s)
}

test "a grounding is still sent when a work order has used up the caller's deadline" {
  expect tasks.limit_waits(10s, () => fire(2, 100h, 1s))
    == ([order_in_doubt, order_unsent, :done], 11s)
}

test "a grounding that hangs keeps its caller 5 seconds past its deadline, and no longer" {
  expect tasks.limit_waits(10s, () => fire(1, 100h, 100h))
    == ([order_in_doubt, grounding_in_doubt], 15s)
}
