// Sends a program the stop signal, on simulated time.

import deferred {
  Crossing, Flight, FollowUp, Grounding, Intervals, Logbook, OutOfTime, Outcome, Thresholds, Totals,
  Tracker, WorkOrders,
}
import io
import json
import runs
import sim
import sockets
import system { FakeDisk }
import tasks
import ../helpers { date, totals_at }
import ./time_helpers { SlowSystem }
import ./tracker_helpers { Inbox, SilentInbox, grounding_in_doubt }

with Inbox = SilentInbox {}
with WorkOrders, Grounding = SlowSystem { hangs_on: ["H"] }
with Signals = sockets.FakeSignals.new()
with Fs, Disk, FileInfo, FileControl = FakeDisk.new()

const start = totals_at(1000, 500, "2027-01-07")
const flight = Flight { hours: 1, cycles: 1, day: date("2027-01-08") }
const due = Thresholds { cycles: 501 }

// These two are as README.md shows them.
fn save(logbook: Logbook, file: Path) {
  tasks.uncanceled(10s, () => io.save(file, json.encode(logbook)))
}

fn until_stopped<E>(work: fn() fails E) fails E {
  _ = sockets.until_signal([:term, :int], 20s, work)
}

fn saved() -> Logbook { json.decode_saved<Logbook>(io.read_text("logbook.json")) }

test "the logbook is saved after a stop, though a grounding hangs for its 5 more seconds" {
  sim.set_max_delay(0ms)
  runs.keeping(() => {
    var tracker = Tracker.new("N101", start)
    for id in ["G", "H"] {
      _ = tracker.defer(id, due, deferred.ground_tail("Time-expired"), is_urgent: true)
    }

    began = Clock.monotonic()
    Signals.after(1s, :term)
    until_stopped(() => {
      _ = tracker.add_flight(flight)
      expect Clock.monotonic() - began == 6s
      save(tracker.logbook, "logbook.json")
    })
  })

  logbook = saved()
  expect logbook.totals == totals_at(1001, 501, "2027-01-08")
  expect logbook.steps["G"].has_fired() and logbook.steps["H"].has_fired()
  expect logbook.failed_steps() == ["H"]
  expect logbook.steps["H"].failure.map(Outcome.failed) == grounding_in_doubt
}

data Planned { is_grounding: Bool, is_urgent: Bool, hangs: Bool }

// Up to more than a port's 30 seconds, so a stop may come during any of several requests.
type Seconds = Int where 0 <= it <= 70

test "whenever a stop comes and whatever hangs, the call ends within 5 seconds and is saved" (
  stop_after: Seconds,
  steps: List<Planned>,
) {
  sim.set_max_delay(0ms)
  var hangs_on = List<Text>()
  for at, step in steps {
    if step.hangs { hangs_on.push("{at}") }
  }

  with WorkOrders, Grounding = SlowSystem { hangs_on } {
    runs.keeping(() => {
      var tracker = Tracker.new("N101", start)
      for at, Planned { is_grounding, is_urgent, .. } in steps {
        action = if is_grounding {
          deferred.ground_tail("Why")
        } else {
          deferred.open_work_order("Do")
        }

        _ = tracker.defer("{at}", due, action, is_urgent: is_urgent)
      }

      (began, stop) = (Clock.monotonic(), 1s * stop_after + 500ms)
      Signals.after(stop, :term)
      until_stopped(() => {
        expect tracker.add_flight(flight).size == steps.size
        expect Clock.monotonic() - began <= stop + 5s
        save(tracker.logbook, "logbook.json")
      })

      expect json.encode(saved()) == json.encode(tracker.logbook)
    })
  }
}

// Takes this long and never waits, so the task doesn't hear of a signal that comes meanwhile.
fn compute(time: Duration) { sim.block_core(time) }

fn follow_up(id: Str) -> FollowUp {
  if id == "G" { deferred.ground_tail("Time-expired") } else { deferred.open_work_order("Inspect") }
}

fn sent() -> List<Text> {
  Grounding.ground.calls.map(call => call.args.crossing.step)
    + WorkOrders.open.calls.map(call => call.args.crossing.step)
}

test "a stop during a long computation uses up no step in the flight that follows" {
  sim.set_max_delay(0ms)
  runs.keeping(() => {
    var tracker = Tracker.new("N101", start)
    for id in ["G", "V", "W"] {
      _ = tracker.defer(id, due, follow_up(id), is_urgent: id == "G")
    }

    before = json.encode(tracker.logbook)

    Signals.after(500ms, :term)
    until_stopped(() => {
      compute(2s)
      expect tracker.add_flight(flight) fails OutOfTime {}
      expect sent().is_empty() and json.encode(tracker.logbook) == before
      expect tracker.add_flight(Flight { ..flight, cycles: 0 }).is_empty()
      save(tracker.logbook, "logbook.json")
    })

    tracker = Tracker.restore(saved(), follow_up)
    expect tracker.logbook.totals == totals_at(1001, 500, "2027-01-08")
    expect tracker.add_flight(flight).map(firing => firing.outcome) == [:done, :done, :done]
    expect sent() == ["G", "V", "W"]
  })
}

type Call = defer | add_flight | advance_to | sign_off | withdraw_sign_off

// Each call can fire one of these steps, and can be made so that it fires none.
fn ready_tracker() -> Tracker {
  var tracker = Tracker.new("N101", start)
  _ = tracker.defer("flown", Thresholds { cycles: 501, day: flight.day }, follow_up("W"))
  _ = tracker.defer("repeat", due, follow_up("W"), repeat: Intervals { cycles: 100 })
  _ = tracker.defer("overdue", Thresholds { hours: 1001 }, follow_up("W"))
  _ = tracker.defer("early", due, follow_up("W"))
  for id in ["overdue", "early"] { _ = tracker.sign_off(id, start) }
  _ = tracker.add_flight(Flight { hours: 1, cycles: 0, day: start.day })
  tracker
}

fn make(edit tracker: Tracker, call: Call, fires: Bool) {
  (cycles, day) = if fires { (1, flight.day) } else { (0, start.day) }
  match call {
    :defer => _ = tracker.defer("new", Thresholds { cycles: 501 - cycles }, follow_up("W"))
    :add_flight => _ = tracker.add_flight(Flight { hours: 1, cycles, day: start.day })
    :advance_to => _ = tracker.advance_to(day)
    :sign_off => _ = tracker.sign_off("repeat", Totals { ..start, cycles: 401 - cycles })
    :withdraw_sign_off =>
      _ = tracker.withdraw_sign_off(if fires { "overdue" } else { "early" }, follow_up("W"))
  }
}

// Runs `f` after a signal that its task hasn't heard of. It's in a unit of work, as a server's
// request is, which panics if it waits 1,000 times after a stop.
fn after_unheard_signal(f: concurrent fn(edit Tracker)) {
  sim.set_max_delay(0ms)
  Signals.after(500ms, each(:term, :int))
  until_stopped(() => tasks.isolated(() => runs.keeping(() => {
    var tracker = ready_tracker()
    compute(2s)
    expect not tasks.is_canceled()
    f(edit tracker)
  })))
}

test "each call that would fire a step after a signal is refused, however often it's made" {
  call = each(Call.all)
  after_unheard_signal(tracker => {
    before = json.encode(tracker.logbook)
    for _ in 0..1100 {
      expect make(edit tracker, call, fires: true) fails OutOfTime {}
    }

    expect sent().is_empty() and json.encode(tracker.logbook) == before
  })
}

test "each call that fires nothing is accepted after a signal, and doesn't wait" {
  call = each(Call.all)
  after_unheard_signal(tracker => {
    expect make(edit tracker, call, fires: false) succeeds
    expect sent().is_empty() and not tasks.is_canceled()
  })
}

test "any number of calls that fire nothing are accepted once the stop has been heard" {
  after_unheard_signal(tracker => {
    expect tasks.sleep(1h) is :canceled
    for number in 0..1100 {
      _ = tracker.defer("{number}", due, follow_up("W"))
      make(edit tracker, :add_flight, fires: false)
      make(edit tracker, :advance_to, fires: false)
      make(edit tracker, :withdraw_sign_off, fires: false)
      _ = tracker.sign_off("early", start)
    }

    expect sent().is_empty() and tracker.logbook.totals.hours == 2101
  })
}
