// A small maintenance system. It defers two steps of a directive, extends one, restarts, and flies
// the aircraft until both have fired. The inspection is signed off, and so comes due again.

import deferred {
  Crossing, Firing, Flight, FollowUp, Grace, Grounding, Intervals, Logbook, Thresholds, Totals,
  Tracker, WorkOrders,
}
import json
import runs
import time { Date }

// A real system would call its own services here.
type Hangar {}

Hangar is WorkOrders {
  fn open(self, crossing: Crossing, task: Str) -> WorkOrders.open {
    Console.print("{describe(crossing)}: work order opened: {task}")
    :opened
  }
}

Hangar is Grounding {
  fn ground(self, crossing: Crossing, why: Str) -> Grounding.ground {
    Console.print("{describe(crossing)}: grounded: {why}")
    :grounded
  }
}

fn describe(crossing: Crossing) -> Text {
  Totals { hours, cycles, day } = crossing.totals
  "{day} {crossing.tail} at {hours} hours and {cycles} cycles"
}

data UnknownStep { id: Text }

// A repeat is asked for by its first step's id, so "inspect #2" isn't needed here.
fn follow_up_for(id: Str) -> FollowUp {
  match id {
    "inspect" => deferred.open_work_order("Repeat the spar inspection")
    "replace" => deferred.ground_tail("The spar fitting must be replaced")
    else => fail UnknownStep { id }
  }
}

// A failed action isn't run again, so someone has to hear of it.
fn report(fired: Firing?) {
  firing = fired else return
  if firing.outcome is :failed(reason) { Log.line("follow up {firing.step} by hand: {reason}") }
}

// Returns the logbook as it would be saved.
fn plan(first_action: Totals) -> Text {
  var tracker = Tracker.new("N101", first_action)
  inspect = Thresholds.after(first_action, hours: 600, cycles: 400, calendar: :months(12))
  replace = Thresholds.after(first_action, calendar: :months(18))

  repeat = Intervals { hours: 600, cycles: 400, calendar: :months(12) }
  margin = Grace { hours: 60 }
  report(tracker.defer("inspect", inspect, follow_up_for("inspect"), margin, repeat: repeat))

  // The grounding is urgent, so that it never waits behind a work order.
  report(tracker.defer("replace", replace, follow_up_for("replace"), is_urgent: true))

  for _ in 0..2 {
    tracker.extend("inspect", Grace { hours: 25 }) catch e {
      Console.print("Extension refused: {e}")
      continue
    }

    Console.print("Extension granted: 25 hours")
  }

  json.encode(tracker.logbook)
}

fn sign_off(edit tracker: Tracker, id: Str, done_at: Totals) {
  next = tracker.sign_off(id, done_at) else return
  Console.print("Signed off {id} at {done_at.hours} hours, and deferred {next.id}")

  // If the paperwork came very late, the next step was already due.
  if next.outcome is some(outcome) { report(Firing { step: next.id, outcome }) }
}

fn fly_daily(edit tracker: Tracker, days: Int) {
  for _ in 0..days {
    day = tracker.logbook.totals.day.plus_days(1) else panic("the demo ends long before 9999")
    for firing in tracker.add_flight(Flight { hours: 7.3, cycles: 2, day }) { report(firing) }
  }
}

fn fly(saved: Str) {
  var tracker = Tracker.restore(json.decode_saved<Logbook>(saved), follow_up_for)
  fly_daily(edit tracker, days: 86)

  // The inspection has just come due. It's done that night, and its paperwork comes a week later.
  inspected_at = tracker.logbook.totals
  fly_daily(edit tracker, days: 7)
  sign_off(edit tracker, "inspect", inspected_at)
  fly_daily(edit tracker, days: 81)

  // The aircraft is parked, and the calendar runs on.
  for firing in tracker.advance_to(Date { year: 2028, month: 7, day: 7 }) { report(firing) }
}

fn main() {
  first_action = Totals { hours: 12_000, cycles: 8000, day: Date { year: 2027, month: 1, day: 7 } }
  with WorkOrders = Hangar {}, Grounding = Hangar {} {
    saved = runs.keeping(() => plan(first_action))
    runs.keeping(() => fly(saved))
  }
}
