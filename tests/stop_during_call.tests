// Calls whose task is stopped while their actions run, by a deadline, a cancel or a signal.

import deferred { Grounding, Outcome, Tracker, WorkOrders }
import json
import runs
import sim
import sockets
import system { FakeDisk }
import tasks
import ../helpers { totals_at }
import ./time_helpers {
  Action, SlowSystem, Stop, fire_orders_then_grounding, flight, next_cycle, save, saved, stop_after,
  until_stopped,
}
import ./tracker_helpers {
  Inbox, SilentInbox, expect_failures_listed, ground, grounding_in_doubt, grounding_unsent, inspect,
  order_in_doubt, order_unsent, received, start,
}

with Inbox = SilentInbox {}, Signals = sockets.FakeSignals.new()
with WorkOrders, Grounding = SlowSystem { work_time: 2s }
with Fs, Disk, FileInfo, FileControl = FakeDisk.new()

// Makes the actions come due on one flight, whose task is stopped after `time`, and returns how
// each ended. A step's id is its position. Another flight follows, which mustn't run any of them
// again.
fn fly_until(stop: Stop, time: Duration, actions: [Action]) -> List<Outcome> {
  runs.keeping(() => {
    var tracker = Tracker.new("N101", start)
    for at, action in actions { _ = tracker.defer("{at}", next_cycle, action.follow_up()) }

    firings = stop_after(stop, time, () => tracker.add_flight(flight))
    expect tracker.add_flight(flight).is_empty()
    expect_failures_listed(tracker.logbook, firings)
    firings.map(firing => firing.outcome)
  })
}

test "work orders whose turn comes after the time has run out were never sent" {
  sim.set_max_delay(0ms)
  expect fly_until(each(Stop.all), 3s, [Action.work_order; 4])
    == [:done, order_in_doubt, order_unsent, order_unsent]
  expect received() == ["0", "1"]
}

test "groundings whose turn comes after their 5 more seconds were never sent" {
  sim.set_max_delay(0ms)
  expect fly_until(each(Stop.all), 3500ms, [Action.grounding; 7])
    == [:done, :done, :done, :done, grounding_in_doubt, grounding_unsent, grounding_unsent]
  expect received() == ["0", "1", "2", "3", "4"]
}

test "a grounding is still sent when a work order has used up the caller's deadline" {
  expect tasks.limit_waits(10s, () => fire_orders_then_grounding(2, 100h, 1s))
    == ([order_in_doubt, order_unsent, :done], 11s)
}

test "a grounding that hangs keeps its caller 5 seconds past its deadline, and no longer" {
  expect tasks.limit_waits(10s, () => fire_orders_then_grounding(1, 100h, 100h))
    == ([order_in_doubt, grounding_in_doubt], 15s)
}

test "after the deadline, an ordinary grounding is sent and an urgent work order isn't" {
  sim.set_max_delay(0ms)
  runs.keeping(() => {
    var tracker = Tracker.new("N101", start)
    _ = tracker.defer("G", next_cycle, ground())
    for id in ["U", "V", "W"] {
      _ = tracker.defer(id, next_cycle, inspect(), is_urgent: true)
    }

    began = Clock.monotonic()
    firings = tasks.limit_waits(3s, () => tracker.add_flight(flight))
    expect Clock.monotonic() - began == 5s
    expect firings.map(firing => firing.step) == ["U", "V", "W", "G"]
    expect firings.map(firing => firing.outcome) == [:done, order_in_doubt, order_unsent, :done]
    expect received() == ["U", "V", "G"] and tracker.logbook.failed_steps() == ["V", "W"]
  })
}

// The systems answer on whole seconds, so the stop often comes just as a request is to leave.
type HalfSeconds = Int where 1 <= it <= 24

test "a request is called never sent just when its system didn't receive it" (
  stop: Stop,
  time: HalfSeconds,
  actions: List<Action>,
) {
  sim.set_max_delay(0ms)
  for at, outcome in fly_until(stop, 500ms * time, actions) {
    is_received = received().has("{at}")
    match actions[at] {
      :work_order => expect if is_received {
        outcome == :done or outcome == order_in_doubt
      } else {
        outcome == order_unsent
      }
      :grounding => expect if is_received {
        outcome == :done or outcome == grounding_in_doubt
      } else {
        outcome == grounding_unsent
      }
      :own => expect outcome == if is_received { :done } else { :failed("no time") }
    }
  }
}

// A request that's lost on its way did leave, so here one that wasn't received may be in doubt.
test "whatever fails, a request that's called never sent doesn't arrive, even late" {
  (stop, time) = (each(Stop.all), each(1s, 3s))
  actions: List<Action> = [
    :work_order,
    :grounding,
    :work_order,
    :grounding,
    :grounding,
    :grounding,
    :grounding,
  ]
  for at, outcome in simulate(() => fly_until(stop, time, actions)) {
    if outcome == order_unsent or outcome == grounding_unsent { expect not received().has("{at}") }
  }
}

test "the logbook is saved after a stop, though a grounding hangs for its 5 more seconds" {
  sim.set_max_delay(0ms)
  with Grounding = SlowSystem { hangs_on: ["H"] } {
    runs.keeping(() => {
      var tracker = Tracker.new("N101", start)
      for id in ["G", "H"] { _ = tracker.defer(id, next_cycle, ground(), is_urgent: true) }

      began = Clock.monotonic()
      Signals.after(1s, :term)
      until_stopped(() => {
        _ = tracker.add_flight(flight)
        expect Clock.monotonic() - began == 6s
        save(tracker.logbook, "logbook.json")
      })
    })
  }

  logbook = saved()
  expect logbook.totals == totals_at(1001, 501, "2027-01-08")
  expect logbook.steps["G"].has_fired() and logbook.steps["H"].has_fired()
  expect logbook.failed_steps() == ["H"]
  expect logbook.steps["H"].failure.map(Outcome.failed) == grounding_in_doubt
}

data Planned { is_grounding: Bool, is_urgent: Bool, hangs: Bool }

// Up to more than a port's 30 seconds, so a stop may come during any of several requests.
type Seconds = Int where 0 <= it <= 70

test "whenever a stop comes and whatever hangs, the call ends within 5 seconds and is saved" (
  seconds: Seconds,
  steps: List<Planned>,
) {
  sim.set_max_delay(0ms)
  var hangs_on = List<Text>()
  for at, step in steps {
    if step.hangs { hangs_on.push("{at}") }
  }

  with WorkOrders, Grounding = SlowSystem { hangs_on } {
    runs.keeping(() => {
      var tracker = Tracker.new("N101", start)
      for at, Planned { is_grounding, is_urgent, .. } in steps {
        action = if is_grounding {
          deferred.ground_tail("Why")
        } else {
          deferred.open_work_order("Do")
        }

        _ = tracker.defer("{at}", next_cycle, action, is_urgent: is_urgent)
      }

      (began, stop) = (Clock.monotonic(), 1s * seconds + 500ms)
      Signals.after(stop, :term)
      until_stopped(() => {
        expect tracker.add_flight(flight).size == steps.size
        expect Clock.monotonic() - began <= stop + 5s
        save(tracker.logbook, "logbook.json")
      })

      expect json.encode(saved()) == json.encode(tracker.logbook)
    })
  }
}
