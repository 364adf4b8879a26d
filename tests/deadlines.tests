// Calls a tracker from a task that has been canceled or is past its deadline, on simulated time.

import deferred {
  ActionFailed, Crossing, Flight, FollowUp, Grounding, Logbook, Outcome, Thresholds, Totals,
  Tracker, WorkOrders,
}
import json
import runs
import sim
import tasks
import ../helpers { date, totals_at }
import ./time_helpers { SlowSystem }
import ./tracker_helpers {
  Inbox, SilentInbox, deliver, grounding_in_doubt, grounding_unsent, order_in_doubt, order_unsent,
  received,
}

with Inbox = SilentInbox {}
with WorkOrders, Grounding = SlowSystem { work_time: 2s }

const start = Totals { hours: 0, cycles: 0, day: date("2027-01-07") }
const flight = Flight { hours: 1, cycles: 1, day: date("2027-01-08") }

fn ground(_id: Str) -> FollowUp { deferred.ground_tail("The spar is time-expired") }

// Gives the flight to each aircraft that hasn't had it, as a nightly job would.
fn log_flights(edit fleet: List<Logbook>) {
  for edit logbook in fleet {
    if logbook.totals != start { continue }
    logbook = runs.keeping(() => {
      var tracker = Tracker.restore(logbook, ground)
      _ = tracker.add_flight(flight) catch _ {}
      tracker.logbook
    })
  }
}

test "a job that runs out of time partway through a fleet loses no grounding" {
  sim.set_max_delay(0ms)
  tails = List.filled_by(8, number => "N10{number}")
  var fleet = tails.map(tail => runs.keeping(() => {
    var tracker = Tracker.new(tail, start)
    _ = tracker.defer("replace", Thresholds { cycles: 1 }, ground("replace"))
    tracker.logbook
  }))

  tasks.limit_waits(3s, () => log_flights(edit fleet))
  log_flights(edit fleet)
  expect Inbox.receive.calls.map(call => call.args.crossing.tail) == tails
  expect fleet.all(logbook => logbook.failed_steps().is_empty())
}

type Call = defer | add_flight | advance_to
type Action = work_order | grounding | own
type Stop = deadline | cancel

fn page(crossing: Crossing) {
  if tasks.sleep(1s) is not :woke { fail ActionFailed { reason: "no time" } }
  deliver(crossing)
}

fn follow_up(action: Action) -> FollowUp {
  match action {
    :work_order => deferred.open_work_order("Inspect the spar")
    :grounding => ground("replace")
    :own => page
  }
}

// Runs `f` in a task that was stopped this long ago.
fn run_late(stop: Stop, lateness: Duration, f: fn()) {
  match stop {
    :deadline => tasks.limit_waits(1s, () => after_the_stop(lateness, f))
    :cancel => tasks.cancel_when(() => after_the_stop(lateness, f), () => { _ = tasks.sleep(1s) })
  }
}

fn after_the_stop(lateness: Duration, f: fn()) {
  expect tasks.sleep(1h) is not :woke
  _ = tasks.uncanceled(1h, () => tasks.sleep(lateness))
  f()
}

// Returns a tracker that's ready for the call, which then makes a step due or falls a day short.
fn tracker_for(call: Call, action: Action, is_due: Bool) -> Tracker {
  var tracker = Tracker.new("N101", start)
  if call != :defer {
    day = if is_due { flight.day } else { date("2027-01-09") }
    _ = tracker.defer("step", Thresholds { day }, follow_up(action))
  }

  tracker
}

fn is_accepted(edit tracker: Tracker, call: Call, action: Action, is_due: Bool) -> Bool {
  {
    match call {
      :defer => {
        day = if is_due { start.day } else { flight.day }
        _ = tracker.defer("step", Thresholds { day }, follow_up(action))
      }
      :add_flight => _ = tracker.add_flight(flight)
      :advance_to => _ = tracker.advance_to(flight.day)
    }
  } catch _ {
    return false
  }

  true
}

test "a call that begins too late uses up no step, and works when it's made again" {
  (call, action, stop) = (each(Call.all), each(Action.all), each(Stop.all))
  lateness = each(0s, 4s, 6s, 10m)
  runs.keeping(() => {
    var tracker = tracker_for(call, action, is_due: true)
    before = json.encode(tracker.logbook)
    run_late(stop, lateness, () => {
      expect not is_accepted(edit tracker, call, action, is_due: true)
    })

    expect json.encode(tracker.logbook) == before and received().is_empty()
    expect is_accepted(edit tracker, call, action, is_due: true)
    expect received() == ["step"]
    expect tracker.logbook.failed_steps().is_empty()
  })
}

test "a late call that makes no step due does what a timely one does" {
  (call, stop) = (each(Call.all), each(Stop.all))
  runs.keeping(() => {
    var late = tracker_for(call, :grounding, is_due: false)
    var timely = tracker_for(call, :grounding, is_due: false)
    run_late(stop, 6s, () => {
      expect is_accepted(edit late, call, :grounding, is_due: false)
    })

    expect is_accepted(edit timely, call, :grounding, is_due: false)
    expect json.encode(late.logbook) == json.encode(timely.logbook)
  })
}

// Makes the actions come due on one flight, whose task is stopped after `time`, and returns how
// each ended. A step's id is its position. Another flight follows, which mustn't run any of them
// again.
fn fly_until(stop: Stop, time: Duration, actions: [Action]) -> List<Outcome> {
  runs.keeping(() => {
    var tracker = Tracker.new("N101", start)
    for at, action in actions {
      _ = tracker.defer("{at}", Thresholds { cycles: 1 }, follow_up(action))
    }

    firings = match stop {
      :deadline => tasks.limit_waits(time, () => tracker.add_flight(flight))
      :cancel =>
        tasks.cancel_when(() => tracker.add_flight(flight), () => { _ = tasks.sleep(time) })
    }

    expect tracker.add_flight(flight).is_empty()
    expect tracker.logbook.failed_steps()
      == firings.filter(firing => firing.outcome != :done).map(firing => firing.step)
    firings.map(firing => firing.outcome)
  })
}

test "work orders whose turn comes after the time has run out were never sent" {
  sim.set_max_delay(0ms)
  expect fly_until(each(Stop.all), 3s, [Action.work_order; 4])
    == [:done, order_in_doubt, order_unsent, order_unsent]
  expect received() == ["0", "1"]
}

test "groundings whose turn comes after their 5 more seconds were never sent" {
  sim.set_max_delay(0ms)
  expect fly_until(each(Stop.all), 3500ms, [Action.grounding; 7])
    == [:done, :done, :done, :done, grounding_in_doubt, grounding_unsent, grounding_unsent]
  expect received() == ["0", "1", "2", "3", "4"]
}

test "after the deadline, an ordinary grounding is sent and an urgent work order isn't" {
  sim.set_max_delay(0ms)
  runs.keeping(() => {
    var tracker = Tracker.new("N101", totals_at(1000, 500, "2027-01-07"))
    due = Thresholds { cycles: 501 }
    _ = tracker.defer("G", due, follow_up(:grounding))
    for id in ["U", "V", "W"] {
      _ = tracker.defer(id, due, follow_up(:work_order), is_urgent: true)
    }

    began = Clock.monotonic()
    firings = tasks.limit_waits(3s, () => tracker.add_flight(flight))
    expect Clock.monotonic() - began == 5s
    expect firings.map(firing => firing.step) == ["U", "V", "W", "G"]
    expect firings.map(firing => firing.outcome) == [:done, order_in_doubt, order_unsent, :done]
    expect received() == ["U", "V", "G"] and tracker.logbook.failed_steps() == ["V", "W"]
  })
}

// The systems answer on whole seconds, so the stop often comes just as a request is to leave.
type HalfSeconds = Int where 1 <= it <= 24

test "a request is called never sent just when its system didn't receive it" (
  stop: Stop,
  time: HalfSeconds,
  actions: List<Action>,
) {
  sim.set_max_delay(0ms)
  for at, outcome in fly_until(stop, 500ms * time, actions) {
    is_received = received().has("{at}")
    match actions[at] {
      :work_order => expect if is_received {
        outcome == :done or outcome == order_in_doubt
      } else {
        outcome == order_unsent
      }
      :grounding => expect if is_received {
        outcome == :done or outcome == grounding_in_doubt
      } else {
        outcome == grounding_unsent
      }
      :own => expect outcome == if is_received { :done } else { :failed("no time") }
    }
  }
}

// A request that's lost on its way did leave, so here one that wasn't received may be in doubt.
test "whatever fails, a request that's called never sent doesn't arrive, even late" {
  (stop, time) = (each(Stop.all), each(1s, 3s))
  actions: List<Action> = [
    :work_order,
    :grounding,
    :work_order,
    :grounding,
    :grounding,
    :grounding,
    :grounding,
  ]
  for at, outcome in simulate(() => fly_until(stop, time, actions)) {
    if outcome == order_unsent or outcome == grounding_unsent { expect not received().has("{at}") }
  }
}
