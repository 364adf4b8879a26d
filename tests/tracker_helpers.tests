// Helpers for the tests that use a tracker as an importer would.

import deferred {
  ActionFailed, Crossing, Firing, Flight, FollowUp, Logbook, Outcome, Totals, Tracker,
}
import json
import ../helpers { totals_at }

pub const start = totals_at(1000, 500, "2027-01-07")

pub const order_in_doubt: Outcome =
  :failed("no clear answer, so the work order may or may not be open")

pub const order_unsent: Outcome = :failed("the work order was never sent")

pub const grounding_in_doubt: Outcome =
  :failed("no clear answer, so the tail may or may not be grounded")

pub const grounding_unsent: Outcome = :failed("the grounding was never sent")

// Records what reaches the outside world, and when. The `calls` of the package's ports also have
// the requests that never left.
pub port Inbox {
  receive(crossing: Crossing, at: MonotonicTime)
}

pub data SilentInbox {}

pub SilentInbox is Inbox {
  fn receive(self, _crossing: Crossing, _at: MonotonicTime) {}
}

pub fn deliver(crossing: Crossing) { Inbox.receive(crossing, Clock.monotonic()) }
pub fn received() -> List<Text> { Inbox.receive.calls.map(call => call.args.crossing.step) }

pub fn inspect() -> FollowUp { deferred.open_work_order("Inspect") }
pub fn ground() -> FollowUp { deferred.ground_tail("Time-expired") }

pub fn action_for(id: Str) -> FollowUp {
  if id == "G" { ground() } else { inspect() }
}

pub fn failing_action(_id: Str) -> FollowUp {
  crossing => {
    deliver(crossing)
    fail ActionFailed { reason: "no hangar" }
  }
}

pub fn expect_failures_listed(logbook: Logbook, firings: [Firing]) {
  expect logbook.failed_steps()
    == firings.filter(firing => firing.outcome != :done).map(firing => firing.step)
}

// Flies to these totals, and returns the ids of the steps that fired.
pub fn fly_to(edit tracker: Tracker, totals: Totals) -> List<Text> {
  from = tracker.logbook.totals
  flight = Flight {
    hours: totals.hours - from.hours,
    cycles: totals.cycles - from.cycles,
    day: totals.day,
  }

  tracker.add_flight(flight).map(firing => firing.step)
}

// Saves and restores the tracker, and returns the ids that it asked for.
pub fn restart(edit tracker: Tracker, follow_up_for: fn(Str) -> FollowUp) -> List<Text> {
  var asked = List<Text>()
  tracker = Tracker.restore(json.decode_saved<Logbook>(json.encode(tracker.logbook)), id => {
    asked.push(id)
    follow_up_for(id)
  })

  asked
}

// Restarts from JSON that was rewritten to have just these steps, in this order.
pub fn restart_with_steps(edit tracker: Tracker, ids: [Text], follow_up_for: fn(Str) -> FollowUp) {
  logbook = tracker.logbook
  (tail, totals) = (json.encode(logbook.tail), json.encode(logbook.totals))
  steps = ids.map(id => "{json.encode(id)}:{json.encode(logbook.steps[id])}").join(",")
  saved = "\{\"tail\":{tail},\"totals\":{totals},\"steps\":\{{steps}}}"
  tracker = Tracker.restore(json.decode_saved<Logbook>(saved), follow_up_for)
}
