// Which reason a planner is given when several apply, and its words.

import deferred {
  DeferRefusal, ExtendRefusal, Grace, OutOfTime, SignOffRefusal, Thresholds, Tracker,
  WithdrawRefusal,
}
import runs
import ../helpers { totals_at }
import ./tracker_helpers { fly_to, inspect, start }

test "an extension is refused with the first reason that applies" with deferred {
  runs.keeping(() => {
    var tracker = Tracker.new("N101", start)
    margin = Grace { cycles: 5 }
    _ = tracker.defer("A", Thresholds { cycles: 510 }, inspect(), margin)
    expect tracker.extend("A", Grace { hours: 0.1, cycles: 5 }) fails :beyond_margin

    // This one would move nothing, too.
    expect tracker.extend("A", Grace { hours: 0.1 }) fails :beyond_margin
    tracker.extend("A", margin)

    too_much = Grace { cycles: 6 }
    expect tracker.extend("A", too_much) fails :already_extended
    expect fly_to(edit tracker, totals_at(1000, 515, "2027-01-07")) == ["A"]
    expect tracker.extend("A", too_much) fails :already_fired
    _ = tracker.sign_off("A", tracker.logbook.totals)
    expect tracker.extend("A", too_much) fails :signed_off
  })
}

test "each refusal of a new step is shown in a planner's words" {
  expect DeferRefusal.all.map(reason => (reason, "{reason}")) == [
    (:duplicate_id, "the aircraft already has a step with that id"),
    (:no_threshold, "the step has no threshold, so it would never be due"),
    (:bad_repeat, "a repeat needs at least one interval, and none may be 0"),
  ]
}

test "each refusal of an extension is shown in a planner's words" {
  expect ExtendRefusal.all.map(reason => (reason, "{reason}")) == [
    (:unknown_step, "the aircraft has no step with that id"),
    (:signed_off, "the step is signed off"),
    (:already_fired, "the step has already fired"),
    (:already_extended, "the step has already had its one extension"),
    (:beyond_margin, "the extension is more than the directive's margin"),
    (:moves_nothing, "the extension moves none of the step's thresholds"),
    (:out_of_range, "an extended threshold would be out of range"),
  ]
}

test "each refusal of a sign-off is shown in a planner's words" {
  expect SignOffRefusal.all.map(reason => (reason, "{reason}")) == [
    (:unknown_step, "the aircraft has no step with that id"),
    (:already_signed_off, "the step is already signed off"),
    (:ahead_of_tracker, "the hours, cycles or day are ahead of the tracker's"),
    (:behind_last_sign_off, "the hours, cycles or day are behind the last sign-off"),
    (:out_of_range, "a threshold of the next step would be out of range"),
  ]
}

test "each refusal of a withdrawal is shown in a planner's words" {
  expect WithdrawRefusal.all.map(reason => (reason, "{reason}")) == [
    (:unknown_step, "the aircraft has no step with that id"),
    (:not_signed_off, "the step isn't signed off"),
    (:next_step_missing, "the step that the sign-off deferred isn't in the logbook"),
    (:next_step_fired, "the step that the sign-off deferred has already fired"),
    (:next_step_extended, "the step that the sign-off deferred has been extended"),
    (:next_step_came_due, "the step that the sign-off deferred came due while it was signed off"),
    (:next_step_signed_off, "the step that the sign-off deferred is signed off"),
  ]
}

test "a lack of time is shown in a planner's words" {
  expect "{OutOfTime {}}" == "there was no time left to run a follow-up, so nothing was changed"
}
