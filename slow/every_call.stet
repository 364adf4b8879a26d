// Makes every call, with a work order, a grounding and an action of its own. importer.sh releases
// it as a program of its own.

import deferred {
  Crossing, Flight, FollowUp, Grace, Grounding, Intervals, Logbook, Thresholds, Totals, Tracker,
  WorkOrders,
}
import json
import runs
import time { Date }

type Hangar {}

Hangar is WorkOrders {
  fn open(self, crossing: Crossing, _task: Str) -> WorkOrders.open {
    Console.print("refused {crossing.step}")
    :not_opened("no hangar")
  }
}

Hangar is Grounding {
  fn ground(self, crossing: Crossing, _why: Str) -> Grounding.ground {
    Console.print("grounded {crossing.step}")
    :grounded
  }
}

fn page(crossing: Crossing) { Console.print("paged {crossing.step}") }

fn follow_up_for(id: Str) -> FollowUp {
  match id {
    "W" => deferred.open_work_order("Inspect")
    "G" => deferred.ground_tail("Time-expired")
    else => page
  }
}

fn make_every_call() {
  start = Totals { hours: 1000, cycles: 500, day: Date { year: 2027, month: 1, day: 7 } }
  var tracker = Tracker.new("N101", start)
  due = Thresholds.after(start, cycles: 1)
  _ = tracker.defer("W", due, follow_up_for("W"), Grace { cycles: 1 })
  _ = tracker.defer("G", due, follow_up_for("G"), is_urgent: true, repeat: Intervals { cycles: 9 })
  _ = tracker.defer("P", Thresholds.after(start, calendar: :days(1)), follow_up_for("P"))
  tracker.extend("W", Grace { cycles: 1 })
  _ = tracker.sign_off("G", start)

  tracker = Tracker.restore(json.decode_saved<Logbook>(json.encode(tracker.logbook)), follow_up_for)
  _ = tracker.add_flight(Flight { hours: 2, cycles: 2, day: start.day })
  _ = tracker.advance_to(Date { year: 2027, month: 1, day: 8 })
  _ = tracker.withdraw_sign_off("G", follow_up_for("G"))
  for id in tracker.logbook.failed_steps() { Console.print("failed {id}") }
}

fn main() {
  with WorkOrders = Hangar {}, Grounding = Hangar {} { runs.keeping(make_every_call) }
}
