// Helpers for the tests about time, which is simulated. Such a test goes in one of three files, by
// when its task is stopped, whether that's by a deadline, a cancel or a signal:
// - slow_actions.tests, if it never is.
// - stop_before_call.tests, if that's before the call begins.
// - stop_during_call.tests, if that's while the call's actions run.

import deferred {
  ActionFailed, Crossing, Flight, FollowUp, Grounding, Logbook, Outcome, Thresholds, Totals,
  Tracker, WorkOrders,
}
import io
import json
import runs
import sim
import sockets
import tasks
import ../helpers { date }
import ./tracker_helpers { deliver, expect_failures_listed, ground, inspect }

// A flight from `start`, and a threshold that it just reaches.
pub const flight = Flight { hours: 1, cycles: 1, day: date("2027-01-08") }
pub const next_cycle = Thresholds { cycles: 501 }

// Provides either port, and puts each request in the Inbox. It only refuses in a simulation.
pub data SlowSystem {
  // How long it works on a request. It gives up if its caller does.
  work_time: Duration = 0s,
  // How long its answer then takes to arrive.
  answer_time: Duration = 0s,
  // The steps whose requests it never finishes.
  hangs_on: List<Text> = [],
}

pub SlowSystem is WorkOrders {
  fn open(self, crossing: Crossing, _task: Str) -> WorkOrders.open {
    deliver(crossing)
    if sim.should_fail("open") { return :not_opened("no hangar") }
    if @finishes(crossing) { :opened } else { :canceled }
  }
}

pub SlowSystem is Grounding {
  fn ground(self, crossing: Crossing, _why: Str) -> Grounding.ground {
    deliver(crossing)
    if sim.should_fail("ground") { return :not_grounded("unknown tail") }
    if @finishes(crossing) { :grounded } else { :canceled }
  }
}

fn SlowSystem.finishes(self, crossing: Crossing) -> Bool {
  time = if @hangs_on.has(crossing.step) { forever } else { @work_time }
  if time > 0s and tasks.sleep(time) is not :woke { return false }
  if @answer_time > 0s { Sim.delay(@answer_time.ms()) }
  true
}

pub type Stop = deadline | cancel

// Runs `f` in a task that's stopped after this long.
pub fn stop_after<R, E>(stop: Stop, time: Duration, f: fn() -> R fails E) -> R fails E {
  match stop {
    :deadline => tasks.limit_waits(time, f)
    :cancel => tasks.cancel_when(f, () => { _ = tasks.sleep(time) })
  }
}

// Runs `f` in a task that was stopped `lateness` ago.
pub fn too_late(stop: Stop = :deadline, lateness: Duration = 0s, f: fn()) {
  stop_after(stop, 1s, () => {
    expect tasks.sleep(1h) is not :woke
    _ = tasks.uncanceled(1h, () => tasks.sleep(lateness))
    f()
  })
}

// These two are as README.md shows them.
pub fn save(logbook: Logbook, file: Path) {
  tasks.uncanceled(10s, () => io.save(file, json.encode(logbook)))
}

pub fn until_stopped<E>(work: fn() fails E) fails E {
  _ = sockets.until_signal([:term, :int], 20s, work)
}

pub fn saved() -> Logbook { json.decode_saved<Logbook>(io.read_text("logbook.json")) }

pub type Action = work_order | grounding | own

pub fn Action.follow_up(self) -> FollowUp {
  match self {
    :work_order => inspect()
    :grounding => ground()
    :own => deliver_slowly
  }
}

fn deliver_slowly(crossing: Crossing) {
  if tasks.sleep(1s) is not :woke { fail ActionFailed { reason: "no time" } }
  deliver(crossing)
}

// Makes some work orders and then a grounding come due together. Returns how each ended, and how
// long that took.
pub fn fire_orders_then_grounding(
  orders: Int,
  orders_delay: Duration,
  grounding_delay: Duration,
) -> (List<Outcome>, Duration) {
  sim.set_max_delay(0ms)
  with WorkOrders = SlowSystem { answer_time: orders_delay },
      Grounding = SlowSystem { answer_time: grounding_delay } {
    runs.keeping(() => {
      var tracker = Tracker.new("N101", Totals { hours: 0, cycles: 0, day: date("2027-01-07") })
      due = Thresholds { day: date("2027-02-01") }
      for number in 0..orders {
        _ = tracker.defer("inspect {number}", due, deferred.open_work_order("Inspect the spar"))
      }

      _ = tracker.defer("replace", due, deferred.ground_tail("The spar is time-expired"))
      began = Clock.monotonic()
      firings = tracker.advance_to(date("2027-02-01"))
      expect_failures_listed(tracker.logbook, firings)
      (firings.map(firing => firing.outcome), Clock.monotonic() - began)
    })
  }
}
