// Crashes before a save, with a provider that ignores duplicates as README.md says.

import deferred { Crossing, FollowUp, Grace, Grounding, Intervals, Logbook, Thresholds, Tracker }
import json
import runs
import ../helpers { totals_at }
import ./tracker_helpers { fly_to }

fn is_duplicate(crossing: Crossing, earlier: Crossing) -> Bool {
  crossing.tail == earlier.tail and crossing.step == earlier.step
}

shared type CarefulGrounding { acted_on: List<Crossing> = [] }

CarefulGrounding is Grounding {
  fn ground(edit self, crossing: Crossing, _why: Str) -> Grounding.ground {
    if not @acted_on.any(earlier => is_duplicate(crossing, earlier)) { @acted_on.push(crossing) }
    :grounded
  }
}

with Grounding = CarefulGrounding {}

fn ground() -> FollowUp { deferred.ground_tail("Time-expired") }

fn acted_on() -> List<(Text, Thresholds)> {
  Grounding.acted_on.map(crossing => (crossing.step, crossing.thresholds))
}

// "A" is due at 1600 hours and every 600 after its work, and the aircraft is at 1510.
fn new_tracker(tail: Str = "N101") -> Tracker {
  var tracker = Tracker.new(tail, totals_at(1000, 500, "2027-01-07"))
  (due, repeat) = (Thresholds { hours: 1600 }, Intervals { hours: 600 })
  _ = tracker.defer("A", due, ground(), Grace { hours: 60 }, is_urgent: true, repeat: repeat)
  expect fly_to(edit tracker, totals_at(1510, 700, "2027-04-01")).is_empty()
  tracker
}

fn restore(saved: Str) -> Tracker {
  Tracker.restore(json.decode_saved<Logbook>(saved), _ => ground())
}

test "a repeat that fired for a typo before a crash still grounds the tail when it's due" {
  runs.keeping(() => {
    var tracker = new_tracker()
    saved = json.encode(tracker.logbook)
    _ = tracker.sign_off("A", totals_at(151, 700, "2027-04-01"))
    expect acted_on() == [("A #2", Thresholds { hours: 751 })]

    tracker = restore(saved)
    _ = tracker.sign_off("A", totals_at(1510, 700, "2027-04-01"))
    expect fly_to(edit tracker, totals_at(2110, 900, "2027-08-01")) == ["A #2"]
    expect acted_on() == [("A #2", Thresholds { hours: 751 }), ("A #2", Thresholds { hours: 2110 })]
  })
}

test "a step that fires again after a crash is ignored, though the totals differ" {
  runs.keeping(() => {
    var tracker = new_tracker()
    saved = json.encode(tracker.logbook)
    expect fly_to(edit tracker, totals_at(1600, 750, "2027-04-20")) == ["A"]

    tracker = restore(saved)
    expect fly_to(edit tracker, totals_at(1605, 752, "2027-04-21")) == ["A"]
    expect Grounding.ground.calls.size == 2
    expect acted_on() == [("A", Thresholds { hours: 1600 })]
  })
}
