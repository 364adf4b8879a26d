// Actions that are slow or hang, in a task that nothing stops.

import deferred { Firing, Grounding, Tracker, WorkOrders }
import runs
import sim
import tasks
import ./time_helpers { SlowSystem, fire_orders_then_grounding, flight, next_cycle }
import ./tracker_helpers { Inbox, SilentInbox, ground, grounding_in_doubt, order_in_doubt, start }

with Inbox = SilentInbox {}
with WorkOrders = SlowSystem { work_time: 100h }, Grounding = SlowSystem {}

test "an answer just inside 30 seconds counts" {
  expect fire_orders_then_grounding(1, 29_999ms, 29_999ms) == ([:done, :done], 59_998ms)
}

test "a work-order system that hangs holds up an unmarked grounding for 30 seconds an order" {
  hang = each(30_001ms, 100h)
  expect fire_orders_then_grounding(1, hang, 0s) == ([order_in_doubt, :done], 30s)
  expect fire_orders_then_grounding(2, hang, 0s) == ([order_in_doubt, order_in_doubt, :done], 60s)
}

test "a grounding system that hangs is given up on after 30 seconds" {
  expect fire_orders_then_grounding(1, 0s, each(30_001ms, 100h))
    == ([:done, grounding_in_doubt], 30s)
}

test "an urgent grounding doesn't wait for work orders that hang" {
  sim.set_max_delay(0ms)
  runs.keeping(() => {
    var tracker = Tracker.new("N101", start)
    _ = tracker.defer("A", next_cycle, deferred.open_work_order("Inspect the spar"))
    _ = tracker.defer("B", next_cycle, deferred.open_work_order("Inspect the rib"))
    _ = tracker.defer("G", next_cycle, ground(), is_urgent: true)

    began = Clock.monotonic()
    firings = tracker.add_flight(flight)
    expect Inbox.receive.calls.map(call => (call.args.crossing.step, call.args.at - began))
      == [("G", 0s), ("A", 0s), ("B", 30s)]
    expect Clock.monotonic() - began == 60s

    expect firings == [
      Firing { step: "G", outcome: :done },
      Firing { step: "A", outcome: order_in_doubt },
      Firing { step: "B", outcome: order_in_doubt },
    ]
  })
}

test "an urgent grounding doesn't wait for an importer's own action" {
  sim.set_max_delay(0ms)
  runs.keeping(() => {
    var tracker = Tracker.new("N101", start)
    _ = tracker.defer("own", next_cycle, _ => { _ = tasks.sleep(10h) })
    _ = tracker.defer("G", next_cycle, ground(), is_urgent: true)

    began = Clock.monotonic()
    expect tracker.add_flight(flight).map(firing => firing.step) == ["G", "own"]
    expect Inbox.receive.calls.map(call => call.args.at - began) == [0s]
    expect Clock.monotonic() - began == 10h
  })
}
