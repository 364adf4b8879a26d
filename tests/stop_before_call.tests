// Calls that begin after a deadline, a cancel or a signal has stopped their task.

import deferred {
  Flight, Grounding, Intervals, Logbook, OutOfTime, Thresholds, Totals, Tracker, WorkOrders,
}
import json
import runs
import sim
import sockets
import system { FakeDisk }
import tasks
import ../helpers { date, totals_at }
import ./time_helpers {
  Action, SlowSystem, Stop, flight, next_cycle, save, saved, too_late, until_stopped,
}
import ./tracker_helpers { Inbox, SilentInbox, action_for, ground, received, start }

with Inbox = SilentInbox {}, Signals = sockets.FakeSignals.new()
with WorkOrders, Grounding = SlowSystem { work_time: 2s }
with Fs, Disk, FileInfo, FileControl = FakeDisk.new()

// Every call that can fire a step, and the step that `make` fires with it.
table Call          | step: Str {
  defer_by_cycles   | "new"
  defer_by_day      | "new"
  flight_by_cycles  | "flown"
  flight_by_day     | "flown"
  advance_to        | "flown"
  sign_off          | "repeat #2"
  withdraw_sign_off | "overdue"
}

// Each call can fire one of these steps, and can be made so that it fires none.
fn ready_tracker(action: Action = :work_order) -> Tracker {
  var tracker = Tracker.new("N101", start)
  (far_off, follow_up) = (Thresholds { cycles: 600 }, action.follow_up())
  _ = tracker.defer("flown", Thresholds { cycles: 502, day: date("2027-01-09") }, follow_up)
  _ = tracker.defer("repeat", far_off, follow_up, repeat: Intervals { cycles: 100 })
  _ = tracker.defer("overdue", Thresholds { hours: 1001 }, follow_up)
  _ = tracker.defer("early", next_cycle, follow_up)
  for id in ["overdue", "early"] { _ = tracker.sign_off(id, start) }
  _ = tracker.add_flight(Flight { hours: 1, cycles: 0, day: start.day })
  tracker
}

fn make(edit tracker: Tracker, call: Call, fires: Bool, action: Action = :work_order) {
  follow_up = action.follow_up()
  day = date(if fires { "2027-01-09" } else { "2027-01-08" })
  due_at = if fires { start } else { Totals { ..start, cycles: 501, day } }
  match call {
    :defer_by_cycles => _ = tracker.defer("new", Thresholds { cycles: due_at.cycles }, follow_up)
    :defer_by_day => _ = tracker.defer("new", Thresholds { day: due_at.day }, follow_up)
    :flight_by_cycles =>
      _ = tracker.add_flight(Flight { ..flight, cycles: if fires { 2 } else { 0 } })
    :flight_by_day => _ = tracker.add_flight(Flight { ..flight, day })
    :advance_to => _ = tracker.advance_to(day)
    :sign_off => _ = tracker.sign_off("repeat", Totals { ..start, cycles: due_at.cycles - 100 })
    :withdraw_sign_off =>
      _ = tracker.withdraw_sign_off(if fires { "overdue" } else { "early" }, follow_up)
  }
}

test "a call that begins too late uses up no step, and works when it's made again" {
  (call, action, stop) = (each(Call.all), each(Action.all), each(Stop.all))
  lateness = each(0s, 4s, 6s, 10m)
  runs.keeping(() => {
    var tracker = ready_tracker(action)
    before = json.encode(tracker.logbook)
    too_late(stop, lateness, () => {
      expect make(edit tracker, call, fires: true, action: action) fails OutOfTime {}
    })

    expect json.encode(tracker.logbook) == before and received().is_empty()
    expect make(edit tracker, call, fires: true, action: action) succeeds
    expect received() == [call.step]
    expect tracker.logbook.failed_steps().is_empty()
  })
}

test "a late call that makes no step due does what a timely one does" {
  (call, stop) = (each(Call.all), each(Stop.all))
  runs.keeping(() => {
    var late = ready_tracker(:grounding), timely = ready_tracker(:grounding)
    too_late(stop, 6s, () => {
      expect make(edit late, call, fires: false, action: :grounding) succeeds
    })

    expect make(edit timely, call, fires: false, action: :grounding) succeeds
    expect json.encode(late.logbook) == json.encode(timely.logbook)
  })
}

// Gives the flight to each aircraft that hasn't had it, as a nightly job would.
fn log_flights(edit fleet: List<Logbook>) {
  for edit logbook in fleet {
    if logbook.totals != start { continue }
    logbook = runs.keeping(() => {
      var tracker = Tracker.restore(logbook, _ => ground())
      _ = tracker.add_flight(flight) catch _ {}
      tracker.logbook
    })
  }
}

test "a job that runs out of time partway through a fleet loses no grounding" {
  sim.set_max_delay(0ms)
  tails = List.filled_by(8, number => "N10{number}")
  var fleet = tails.map(tail => runs.keeping(() => {
    var tracker = Tracker.new(tail, start)
    _ = tracker.defer("replace", next_cycle, ground())
    tracker.logbook
  }))

  tasks.limit_waits(3s, () => log_flights(edit fleet))
  log_flights(edit fleet)
  expect Inbox.receive.calls.map(call => call.args.crossing.tail) == tails
  expect fleet.all(logbook => logbook.failed_steps().is_empty())
}

// Takes this long and never waits, so the task doesn't hear of a signal that comes meanwhile.
fn compute(time: Duration) { sim.block_core(time) }

fn sent() -> List<Text> {
  Grounding.ground.calls.map(call => call.args.crossing.step)
    + WorkOrders.open.calls.map(call => call.args.crossing.step)
}

test "a stop during a long computation uses up no step in the flight that follows" {
  sim.set_max_delay(0ms)
  runs.keeping(() => {
    var tracker = Tracker.new("N101", start)
    for id in ["G", "V", "W"] {
      _ = tracker.defer(id, next_cycle, action_for(id), is_urgent: id == "G")
    }

    before = json.encode(tracker.logbook)

    Signals.after(500ms, :term)
    until_stopped(() => {
      compute(2s)
      expect tracker.add_flight(flight) fails OutOfTime {}
      expect sent().is_empty() and json.encode(tracker.logbook) == before
      expect tracker.add_flight(Flight { ..flight, cycles: 0 }).is_empty()
      save(tracker.logbook, "logbook.json")
    })

    tracker = Tracker.restore(saved(), action_for)
    expect tracker.logbook.totals == totals_at(1001, 500, "2027-01-08")
    expect tracker.add_flight(flight).map(firing => firing.outcome) == [:done, :done, :done]
    expect sent() == ["G", "V", "W"]
  })
}

// Runs `f` after a signal that its task hasn't heard of. It's in a unit of work, as a server's
// request is, which panics if it waits 1,000 times after a stop.
fn after_unheard_signal(f: concurrent fn(edit Tracker)) {
  sim.set_max_delay(0ms)
  Signals.after(500ms, each(:term, :int))
  until_stopped(() => tasks.isolated(() => runs.keeping(() => {
    var tracker = ready_tracker()
    compute(2s)
    expect not tasks.is_canceled()
    f(edit tracker)
  })))
}

test "each call that would fire a step after a signal is refused, however often it's made" {
  call = each(Call.all)
  after_unheard_signal(tracker => {
    before = json.encode(tracker.logbook)
    for _ in 0..1100 {
      expect make(edit tracker, call, fires: true) fails OutOfTime {}
    }

    expect sent().is_empty() and json.encode(tracker.logbook) == before
  })
}

test "each call that fires nothing is accepted after a signal, and doesn't wait" {
  call = each(Call.all)
  after_unheard_signal(tracker => {
    expect make(edit tracker, call, fires: false) succeeds
    expect sent().is_empty() and not tasks.is_canceled()
  })
}

test "any number of calls that fire nothing are accepted once the stop has been heard" {
  after_unheard_signal(tracker => {
    expect tasks.sleep(1h) is :canceled
    for number in 0..1100 {
      _ = tracker.defer("{number}", next_cycle, action_for("W"))
      make(edit tracker, :flight_by_cycles, fires: false)
      make(edit tracker, :advance_to, fires: false)
      make(edit tracker, :withdraw_sign_off, fires: false)
      _ = tracker.sign_off("early", start)
    }

    expect sent().is_empty() and tracker.logbook.totals.hours == 2101
  })
}
