// Crashes before a save, with a provider that ignores duplicates as README.md says.

import deferred {
  Crossing, Flight, Grace, Grounding, Intervals, Logbook, Thresholds, Totals, Tracker,
}
import json
import runs
import ../helpers { totals_at }
import ./tracker_helpers { fly_to, ground, start }

fn is_duplicate(crossing: Crossing, earlier: Crossing) -> Bool {
  crossing.tail == earlier.tail
    and crossing.step == earlier.step
    and crossing.thresholds == earlier.thresholds
}

shared type CarefulGrounding { acted_on: List<Crossing> = [] }

CarefulGrounding is Grounding {
  fn ground(edit self, crossing: Crossing, _why: Str) -> Grounding.ground {
    if not @acted_on.any(earlier => is_duplicate(crossing, earlier)) { @acted_on.push(crossing) }
    :grounded
  }
}

with Grounding = CarefulGrounding {}

fn acted_on() -> List<(Text, Thresholds)> {
  Grounding.acted_on.map(crossing => (crossing.step, crossing.thresholds))
}

// "A" is due at 1600 hours and every 600 after its work, and the aircraft is at 1510.
fn new_tracker(tail: Str = "N101") -> Tracker {
  var tracker = Tracker.new(tail, start)
  (due, repeat) = (Thresholds { hours: 1600 }, Intervals { hours: 600 })
  _ = tracker.defer("A", due, ground(), Grace { hours: 60 }, is_urgent: true, repeat: repeat)
  expect fly_to(edit tracker, totals_at(1510, 700, "2027-04-01")).is_empty()
  tracker
}

// Unlike `restart`, this goes back to an earlier save.
fn restore(saved: Str) -> Tracker {
  Tracker.restore(json.decode_saved<Logbook>(saved), _ => ground())
}

test "a repeat that fired for a typo before a crash still grounds the tail when it's due" {
  runs.keeping(() => {
    var tracker = new_tracker()
    saved = json.encode(tracker.logbook)
    _ = tracker.sign_off("A", totals_at(151, 700, "2027-04-01"))
    expect acted_on() == [("A #2", Thresholds { hours: 751 })]

    tracker = restore(saved)
    _ = tracker.sign_off("A", totals_at(1510, 700, "2027-04-01"))
    expect fly_to(edit tracker, totals_at(2110, 900, "2027-08-01")) == ["A #2"]
    expect acted_on() == [("A #2", Thresholds { hours: 751 }), ("A #2", Thresholds { hours: 2110 })]
  })
}

test "a step that fires again after a crash is ignored, though the totals differ" {
  runs.keeping(() => {
    var tracker = new_tracker()
    saved = json.encode(tracker.logbook)
    expect fly_to(edit tracker, totals_at(1600, 750, "2027-04-20")) == ["A"]

    tracker = restore(saved)
    expect fly_to(edit tracker, totals_at(1605, 752, "2027-04-21")) == ["A"]
    expect Grounding.ground.calls.size == 2
    expect acted_on() == [("A", Thresholds { hours: 1600 })]
  })
}

test "a step that's extended after a crash is sent again" {
  runs.keeping(() => {
    var tracker = new_tracker()
    saved = json.encode(tracker.logbook)
    expect fly_to(edit tracker, totals_at(1600, 750, "2027-04-20")) == ["A"]

    tracker = restore(saved)
    tracker.extend("A", Grace { hours: 25 })
    expect fly_to(edit tracker, totals_at(1625, 760, "2027-04-25")) == ["A"]
    expect acted_on() == [("A", Thresholds { hours: 1600 }), ("A", Thresholds { hours: 1625 })]
  })
}

type Call = fly | extend | sign_off | mistype_sign_off | withdraw | defer_by_cycles | defer_by_day

// Any call may be refused. Those that need a step take the newest, or withdraw the one before it.
fn make(edit tracker: Tracker, call: Call) {
  ids = tracker.logbook.steps.keys()
  (newest, now) = (ids[ids.size - 1], tracker.logbook.totals)
  match call {
    :fly => _ = tracker.add_flight(Flight { hours: 350, cycles: 100, day: now.day })
    :extend => tracker.extend(newest, Grace { hours: 25 })
    :sign_off => _ = tracker.sign_off(newest, now)
    :mistype_sign_off => _ = tracker.sign_off(newest, Totals { ..now, hours: 151 })
    :withdraw => _ = tracker.withdraw_sign_off(ids[max(ids.size - 2, 0)], ground())
    :defer_by_cycles => _ = tracker.defer("B", Thresholds { cycles: now.cycles }, ground())
    :defer_by_day => _ = tracker.defer("B", Thresholds { day: now.day }, ground())
  }
}

test "whichever saves are lost, each step that has fired was acted on once, for its thresholds" (
  calls: List<(Call, Bool)>,
) {
  for tail in ["N101", "N102"] {
    runs.keeping(() => {
      var tracker = new_tracker(tail)
      for (call, is_saved) in calls {
        saved = json.encode(tracker.logbook)
        make(edit tracker, call) catch _ {}
        for id, step in tracker.logbook.steps {
          if not step.has_fired() { continue }
          expect Grounding.acted_on.count(crossing => {
            (crossing.tail, crossing.step, crossing.thresholds) == (tail, id, step.thresholds)
          }) == 1
        }

        if not is_saved { tracker = restore(saved) }
      }
    })
  }
}
