// Calls a tracker from a task that has been canceled or is past its deadline, on simulated time.

import deferred { Flight, Grounding, Outcome, Thresholds, Totals, Tracker, WorkOrders }
import runs
import sim
import tasks
import ../helpers { date, totals_at }
import ./time_helpers { Action, SlowSystem, Stop, stop_after }
import ./tracker_helpers {
  Inbox, SilentInbox, grounding_in_doubt, grounding_unsent, order_in_doubt, order_unsent, received,
}

with Inbox = SilentInbox {}
with WorkOrders, Grounding = SlowSystem { work_time: 2s }

const start = Totals { hours: 0, cycles: 0, day: date("2027-01-07") }
const flight = Flight { hours: 1, cycles: 1, day: date("2027-01-08") }

// Makes the actions come due on one flight, whose task is stopped after `time`, and returns how
// each ended. A step's id is its position. Another flight follows, which mustn't run any of them
// again.
fn fly_until(stop: Stop, time: Duration, actions: [Action]) -> List<Outcome> {
  runs.keeping(() => {
    var tracker = Tracker.new("N101", start)
    for at, action in actions {
      _ = tracker.defer("{at}", Thresholds { cycles: 1 }, action.follow_up())
    }

    firings = stop_after(stop, time, () => tracker.add_flight(flight))
    expect tracker.add_flight(flight).is_empty()
    expect tracker.logbook.failed_steps()
      == firings.filter(firing => firing.outcome != :done).map(firing => firing.step)
    firings.map(firing => firing.outcome)
  })
}

test "work orders whose turn comes after the time has run out were never sent" {
  sim.set_max_delay(0ms)
  expect fly_until(each(Stop.all), 3s, [Action.work_order; 4])
    == [:done, order_in_doubt, order_unsent, order_unsent]
  expect received() == ["0", "1"]
}

test "groundings whose turn comes after their 5 more seconds were never sent" {
  sim.set_max_delay(0ms)
  expect fly_until(each(Stop.all), 3500ms, [Action.grounding; 7])
    == [:done, :done, :done, :done, grounding_in_doubt, grounding_unsent, grounding_unsent]
  expect received() == ["0", "1", "2", "3", "4"]
}

test "after the deadline, an ordinary grounding is sent and an urgent work order isn't" {
  sim.set_max_delay(0ms)
  runs.keeping(() => {
    var tracker = Tracker.new("N101", totals_at(1000, 500, "2027-01-07"))
    due = Thresholds { cycles: 501 }
    _ = tracker.defer("G", due, Action.grounding.follow_up())
    for id in ["U", "V", "W"] {
      _ = tracker.defer(id, due, Action.work_order.follow_up(), is_urgent: true)
    }

    began = Clock.monotonic()
    firings = tasks.limit_waits(3s, () => tracker.add_flight(flight))
    expect Clock.monotonic() - began == 5s
    expect firings.map(firing => firing.step) == ["U", "V", "W", "G"]
    expect firings.map(firing => firing.outcome) == [:done, order_in_doubt, order_unsent, :done]
    expect received() == ["U", "V", "G"] and tracker.logbook.failed_steps() == ["V", "W"]
  })
}

// The systems answer on whole seconds, so the stop often comes just as a request is to leave.
type HalfSeconds = Int where 1 <= it <= 24

test "a request is called never sent just when its system didn't receive it" (
  stop: Stop,
  time: HalfSeconds,
  actions: List<Action>,
) {
  sim.set_max_delay(0ms)
  for at, outcome in fly_until(stop, 500ms * time, actions) {
    is_received = received().has("{at}")
    match actions[at] {
      :work_order => expect if is_received {
        outcome == :done or outcome == order_in_doubt
      } else {
        outcome == order_unsent
      }
      :grounding => expect if is_received {
        outcome == :done or outcome == grounding_in_doubt
      } else {
        outcome == grounding_unsent
      }
      :own => expect outcome == if is_received { :done } else { :failed("no time") }
    }
  }
}

// A request that's lost on its way did leave, so here one that wasn't received may be in doubt.
test "whatever fails, a request that's called never sent doesn't arrive, even late" {
  (stop, time) = (each(Stop.all), each(1s, 3s))
  actions: List<Action> = [
    :work_order,
    :grounding,
    :work_order,
    :grounding,
    :grounding,
    :grounding,
    :grounding,
  ]
  for at, outcome in simulate(() => fly_until(stop, time, actions)) {
    if outcome == order_unsent or outcome == grounding_unsent { expect not received().has("{at}") }
  }
}
