// Signs off steps that don't repeat.

import deferred { Flight, Grace, Grounding, Logbook, Thresholds, Totals, Tracker, WorkOrders }
import json
import runs
import ../helpers { date, totals_at }
import ./tracker_helpers { action_for, ground, inspect, restart, start }

with deferred

test "a fitting that's been replaced doesn't ground the tail" {
  runs.keeping(() => {
    var tracker = Tracker.new("N101", start)
    due = Thresholds { cycles: 510 }
    _ = tracker.defer("G", due, ground(), Grace { cycles: 5 }, is_urgent: true)
    _ = tracker.add_flight(Flight { hours: 12, cycles: 9, day: date("2027-01-10") })

    done_at = totals_at(1012, 509, "2027-01-10")
    expect tracker.sign_off("G", done_at) is none
    expect tracker.extend("G", Grace { cycles: 1 }) fails :signed_off
    expect tracker.sign_off("G", each(done_at, start)) fails :already_signed_off
    expect tracker.defer("G", due, ground()) fails :duplicate_id

    if each(false, true) { expect restart(edit tracker, action_for).is_empty() }

    expect tracker.add_flight(Flight { hours: 5, cycles: 5, day: done_at.day }).is_empty()
    expect Grounding.ground.calls.is_empty()
    expect tracker.logbook.steps["G"].sign_off?.done_at == done_at
    expect not tracker.logbook.steps["G"].has_fired()
  })
}

test "a sign-off may be behind the tracker's totals, but not ahead of any" {
  runs.keeping(() => {
    var tracker = Tracker.new("N101", start)
    _ = tracker.defer("A", Thresholds { cycles: 600 }, inspect())
    before = json.encode(tracker.logbook)
    for ahead in [
      totals_at(1000.1, 500, "2027-01-07"),
      totals_at(1000, 501, "2027-01-07"),
      totals_at(1000, 500, "2027-01-08"),
      totals_at(900, 501, "2026-12-01"),
    ] {
      expect tracker.sign_off("A", ahead) fails :ahead_of_tracker
      expect tracker.sign_off("B", ahead) fails :unknown_step
    }

    expect json.encode(tracker.logbook) == before
    expect tracker.sign_off("A", totals_at(900, 450, "2026-12-01")) is none
    expect tracker.logbook.totals == start
    expect tracker.sign_off("A", Totals { ..start, cycles: 501 }) fails :already_signed_off
  })
}

// As it was written before steps could be signed off. W is waiting, and F's action failed.
const old_logbook =
  `{"tail":"N101","totals":{"hours":1000.0,"cycles":500,"day":"2027-01-07"},"steps":{`
    + `"W":{"original":{"cycles":510},"margin":{"hours":0.0,"cycles":0,"days":0},`
    + `"is_urgent":false,"thresholds":{"cycles":510}},`
    + `"F":{"original":{"cycles":500},"margin":{"hours":0.0,"cycles":0,"days":0},`
    + `"is_urgent":false,"thresholds":{"cycles":500},`
    + `"fired_at":{"hours":1000.0,"cycles":500,"day":"2027-01-07"},"failure":"no hangar"}}}`

test "an older logbook opens, and its waiting and failed steps can be signed off" {
  runs.keeping(() => {
    var tracker = Tracker.restore(json.decode_saved<Logbook>(old_logbook), deferred.open_work_order)
    expect tracker.logbook.steps.all((_, step) => step.repeat is none and not step.is_signed_off())
    expect tracker.logbook.failed_steps() == ["F"]

    expect tracker.sign_off("W", start) is none
    expect tracker.sign_off("F", start) is none
    expect tracker.logbook.failed_steps().is_empty()
    expect tracker.logbook.steps["F"].fired_at == start
    expect tracker.logbook.steps["F"].failure == "no hangar"
    expect tracker.extend("F", Grace { cycles: 1 }) fails :signed_off
    expect tracker.add_flight(Flight { hours: 0, cycles: 10, day: start.day }).is_empty()
    expect WorkOrders.open.calls.is_empty()

    // The aircraft is now at 510 cycles, so W's sign-off can be edited up to there.
    saved = json.encode(tracker.logbook)
    (before_sign_off, rest) =
      saved.cut_text(`"done_at":{"hours":1000.0,"cycles":500,"day":"2027-01-07"}`)
    after_sign_off = rest else panic("W's sign-off wasn't saved")
    (done_at, is_possible) = each(
      (`{"hours":1000.0,"cycles":510,"day":"2027-01-07"}`, true),
      (`{"hours":1000.0,"cycles":511,"day":"2027-01-07"}`, false),
      (`{"hours":1000.1,"cycles":500,"day":"2027-01-07"}`, false),
      (`{"hours":1000.0,"cycles":500,"day":"2027-01-08"}`, false),
    )

    edited = "{before_sign_off}\"done_at\":{done_at}{after_sign_off}"
    if is_possible {
      expect json.decode_saved<Logbook>(edited).steps["W"].sign_off?.done_at.cycles == 510
    } else {
      expect json.decode_saved<Logbook>(edited) fails json.Error { .. }
    }
  })
}
