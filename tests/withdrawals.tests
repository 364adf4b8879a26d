// Withdraws sign-offs that were made by mistake.

import deferred {
  Firing, Grace, Grounding, Hours, Intervals, OutOfTime, Thresholds, Tracker, WorkOrders,
}
import json
import runs
import ../helpers { date, totals_at }
import ./time_helpers { too_late }
import ./tracker_helpers { fly_to, ground, inspect, restart, restart_with_steps, start }

with deferred

fn orders() -> List<(Text, Text)> { WorkOrders.opened.map(order => (order.step, order.task)) }

test "a grounding that was signed off in error grounds the tail after all" {
  runs.keeping(() => {
    var tracker = Tracker.new("N101", start)
    _ = tracker.defer("G", Thresholds { cycles: 510 }, ground(), is_urgent: true)
    before = json.encode(tracker.logbook)
    _ = tracker.sign_off("G", start, is_final: each(false, true))
    expect tracker.withdraw_sign_off("G", ground()) is none
    expect json.encode(tracker.logbook) == before

    expect fly_to(edit tracker, totals_at(1000, 509, "2027-01-07")).is_empty()
    expect Grounding.ground.calls.is_empty()
    expect fly_to(edit tracker, totals_at(1000, 510, "2027-01-07")) == ["G"]
    expect fly_to(edit tracker, totals_at(1000, 511, "2027-01-07")).is_empty()
    expect Grounding.grounded.map(each => each.step) == ["G"]
  })
}

test "the step keeps its extension and its place, and has the action that was given again" {
  runs.keeping(() => {
    var tracker = Tracker.new("N101", start)
    _ = tracker.defer("A", Thresholds { cycles: 510 }, inspect(), Grace { cycles: 5 })
    tracker.extend("A", Grace { cycles: 5 })
    _ = tracker.defer("B", Thresholds { cycles: 515 }, inspect())
    _ = tracker.sign_off("A", start)
    expect restart(edit tracker, _ => inspect()) == ["B"]

    expect tracker.withdraw_sign_off("A", deferred.open_work_order("Inspect again")) is none
    expect tracker.extend("A", Grace { cycles: 1 }) fails :already_extended
    expect fly_to(edit tracker, totals_at(1000, 514, "2027-01-07")).is_empty()
    expect orders().is_empty()
    expect fly_to(edit tracker, totals_at(1000, 515, "2027-01-07")) == ["A", "B"]
    expect orders() == [("A", "Inspect again"), ("B", "Inspect")]
  })
}

test "a step whose action failed is listed again, and doesn't fire again" {
  runs.keeping(() => {
    var tracker = Tracker.new("N101", start)
    _ = tracker.defer("F", Thresholds { cycles: 501 }, inspect())
    WorkOrders.open.answer_next(:not_opened("no hangar"))
    done_at = totals_at(1001, 501, "2027-01-08")
    expect fly_to(edit tracker, done_at) == ["F"]
    _ = tracker.sign_off("F", done_at)
    expect tracker.logbook.failed_steps().is_empty()

    expect tracker.withdraw_sign_off("F", inspect()) is none
    expect tracker.logbook.failed_steps() == ["F"]
    expect tracker.logbook.steps["F"].failure == "no hangar"
    expect restart(edit tracker, _ => inspect()).is_empty()
    expect tracker.logbook.failed_steps() == ["F"] and WorkOrders.open.calls.size == 1
  })
}

test "a withdrawal is refused if there's no such step, or it isn't signed off" {
  runs.keeping(() => {
    var tracker = Tracker.new("N101", start)
    _ = tracker.defer("A", Thresholds { cycles: 600 }, inspect())
    before = json.encode(tracker.logbook)
    expect tracker.withdraw_sign_off("B", ground()) fails :unknown_step
    expect tracker.withdraw_sign_off("A", ground()) fails :not_signed_off
    expect json.encode(tracker.logbook) == before

    _ = tracker.sign_off("A", start)
    expect tracker.withdraw_sign_off("A", inspect()) is none
    expect tracker.withdraw_sign_off("A", ground()) fails :not_signed_off
    expect json.encode(tracker.logbook) == before

    // A refused call's action isn't kept.
    expect fly_to(edit tracker, totals_at(1000, 600, "2027-01-07")) == ["A"]
    expect orders() == [("A", "Inspect")] and Grounding.ground.calls.is_empty()
  })
}

test "a step that came due while it was signed off fires in the withdrawal, if there's time" {
  due = each(
    Thresholds { hours: 1020 },
    Thresholds { cycles: 510 },
    Thresholds { day: date("2027-01-20") },
  )

  runs.keeping(() => {
    var tracker = Tracker.new("N101", start)
    _ = tracker.defer("G", due, inspect())
    _ = tracker.sign_off("G", start)
    now = totals_at(1020, 530, "2027-01-20")
    expect fly_to(edit tracker, now).is_empty()

    before = json.encode(tracker.logbook)
    too_late(() => {
      expect tracker.withdraw_sign_off("G", ground()) fails OutOfTime {}
    })

    expect json.encode(tracker.logbook) == before and Grounding.ground.calls.is_empty()

    expect tracker.withdraw_sign_off("G", ground()) == Firing { step: "G", outcome: :done }
    told = Grounding.ground.calls[0].args.crossing
    expect told.thresholds == due and told.totals == now
    expect tracker.logbook.steps["G"].fired_at == now

    // It has fired now, so another withdrawal runs nothing and needs no time.
    _ = tracker.sign_off("G", start)
    too_late(() => { expect tracker.withdraw_sign_off("G", ground()) is none })
    expect Grounding.ground.calls.size == 1 and orders().is_empty()
  })
}

test "an action that fails in a withdrawal is returned and listed" {
  runs.keeping(() => {
    var tracker = Tracker.new("N101", start)
    _ = tracker.defer("A", Thresholds { cycles: 501 }, inspect())
    _ = tracker.sign_off("A", start)
    _ = fly_to(edit tracker, totals_at(1001, 501, "2027-01-08"))
    WorkOrders.open.answer_next(:not_opened("no hangar"))
    expect tracker.withdraw_sign_off("A", inspect())?.outcome == :failed("no hangar")
    expect tracker.logbook.failed_steps() == ["A"]
  })
}

test "a mistyped sign-off is mended by withdrawing it and making the right one" {
  runs.keeping(() => {
    var tracker = Tracker.new("N101", start)
    _ = tracker.defer("A", Thresholds { hours: 1600 }, inspect(), repeat: Intervals { hours: 600 })
    done_at = totals_at(1510, 700, "2027-04-01")
    expect fly_to(edit tracker, done_at).is_empty()
    _ = tracker.sign_off("A", totals_at(1150, 700, "2027-04-01"))
    expect tracker.logbook.steps["A #2"].thresholds == Thresholds { hours: 1750 }

    expect tracker.withdraw_sign_off("A", deferred.open_work_order("Inspect again")) is none
    expect tracker.logbook.steps.keys() == ["A"] and tracker.logbook.steps["A"].is_waiting()
    expect tracker.sign_off("A", done_at)?.id == "A #2"
    expect tracker.logbook.steps["A #2"].thresholds == Thresholds { hours: 2110 }

    expect fly_to(edit tracker, totals_at(2109.9, 900, "2027-08-01")).is_empty()
    expect orders().is_empty()
    expect fly_to(edit tracker, totals_at(2110, 900, "2027-08-01")) == ["A #2"]
    expect orders() == [("A #2", "Inspect again")]
  })
}

// "A" has been signed off, so "A #2" is due at 600 cycles.
fn repeating_tracker() -> Tracker {
  var tracker = Tracker.new("N101", start)
  (due, repeat) = (Thresholds { cycles: 550 }, Intervals { cycles: 100 })
  _ = tracker.defer("A", due, inspect(), Grace { cycles: 5 }, repeat: repeat)
  _ = tracker.sign_off("A", start)
  expect tracker.logbook.steps["A #2"].thresholds == Thresholds { cycles: 600 }
  tracker
}

test "an inspection repeats again once its final sign-off is withdrawn" {
  runs.keeping(() => {
    var tracker = repeating_tracker()
    done_at = totals_at(1030, 520, "2027-01-20")
    _ = fly_to(edit tracker, done_at)
    _ = tracker.sign_off("A #2", done_at, is_final: true)

    expect tracker.withdraw_sign_off("A #2", inspect()) is none
    expect tracker.logbook.steps["A #2"].is_waiting() and tracker.logbook.steps["A"].is_signed_off()
    expect restart(edit tracker, _ => inspect()) == ["A"]
    expect tracker.sign_off("A #2", done_at)?.id == "A #3"
    expect tracker.logbook.steps["A #3"].thresholds == Thresholds { cycles: 620 }
  })
}

// As `repeating_tracker`, but a withdrawal has given "A #2" a grounding in place of its work order.
fn repeat_with_new_action() -> Tracker {
  var tracker = repeating_tracker()
  _ = tracker.sign_off("A #2", start, is_final: true)
  expect tracker.withdraw_sign_off("A #2", ground()) is none
  tracker
}

test "the action that a withdrawal gives a repeat is handed on to the next" {
  runs.keeping(() => {
    var tracker = repeat_with_new_action()
    done_at = totals_at(1000, 600, "2027-01-07")
    expect fly_to(edit tracker, done_at) == ["A #2"]
    _ = tracker.sign_off("A #2", done_at)
    expect fly_to(edit tracker, totals_at(1000, 700, "2027-01-07")) == ["A #3"]
    expect Grounding.grounded.map(each => each.step) == ["A #2", "A #3"] and orders().is_empty()
  })
}

test "a restart undoes that action, unless it's kept under the first step's id" {
  runs.keeping(() => {
    var tracker = repeat_with_new_action()
    expect restart(edit tracker, _ => inspect()) == ["A"]
    expect fly_to(edit tracker, totals_at(1000, 600, "2027-01-07")) == ["A #2"]
    expect orders() == [("A #2", "Inspect")] and Grounding.ground.calls.is_empty()
  })
}

test "the next step's id is free again, and the steps after it keep their order" {
  runs.keeping(() => {
    var tracker = repeating_tracker()
    due = Thresholds { cycles: 550 }
    for id in ["B", "A #3", "C"] { _ = tracker.defer(id, due, inspect()) }
    expect tracker.withdraw_sign_off("A", inspect()) is none
    expect tracker.logbook.steps.keys() == ["A", "B", "A #3", "C"]

    // The planner's own "A #2" and "A #3" are other inspections, so a withdrawal leaves them.
    _ = tracker.defer("A #2", due, inspect())
    expect tracker.sign_off("A", start)?.id == "A #4"
    expect tracker.withdraw_sign_off("A", inspect()) is none
    expect fly_to(edit tracker, totals_at(1000, 600, "2027-01-07"))
      == ["A", "B", "A #3", "C", "A #2"]
  })
}

test "a sign-off stands once its next step has fired or been extended" {
  (is_extended, has_fired) = each((true, false), (false, true), (true, true))
  runs.keeping(() => {
    var tracker = repeating_tracker()
    if is_extended { tracker.extend("A #2", Grace { cycles: 5 }) }
    if has_fired {
      WorkOrders.open.answer_next(each(:opened, :not_opened("no hangar")))
      expect fly_to(edit tracker, totals_at(1100, 605, "2027-02-01")) == ["A #2"]
    }

    if each(false, true) { _ = tracker.sign_off("A #2", tracker.logbook.totals) }
    before = json.encode(tracker.logbook)
    if has_fired {
      expect tracker.withdraw_sign_off("A", ground()) fails :next_step_fired
      too_late(() => {
        expect tracker.withdraw_sign_off("A", ground()) fails :next_step_fired
      })
    } else {
      expect tracker.withdraw_sign_off("A", ground()) fails :next_step_extended
    }

    expect json.encode(tracker.logbook) == before and Grounding.ground.calls.is_empty()
  })
}

test "sign-offs at the same totals are withdrawn latest first, however the JSON is ordered" {
  runs.keeping(() => {
    var tracker = repeating_tracker()
    for number in 2..12 { _ = tracker.sign_off("A #{number}", start) }
    ids = tracker.logbook.steps.keys()
    restart_with_steps(edit tracker, each(ids, ids.sorted(), ids.reversed()), _ => inspect())

    for latest in reverse 0..11 {
      for id in ids[..latest] {
        expect tracker.withdraw_sign_off(id, inspect()) fails :next_step_signed_off
      }

      expect tracker.withdraw_sign_off(ids[latest], inspect()) is none
      expect tracker.logbook.steps.keys().sorted() == ids[..latest + 1].sorted()
    }

    expect tracker.logbook.steps["A"].is_waiting()
  })
}

test "a sign-off whose next step was edited out stands" {
  runs.keeping(() => {
    var tracker = repeating_tracker()
    done_at = totals_at(1030, 520, "2027-01-20")
    _ = fly_to(edit tracker, done_at)
    _ = tracker.sign_off("A #2", done_at)
    restart_with_steps(edit tracker, ["A", "A #3"], _ => inspect())
    expect tracker.withdraw_sign_off("A", inspect()) fails :next_step_missing
  })
}

// The sign-off of "A" was mistyped, which left "A #2" due at 1750 hours. That was signed off at
// 1700, and the aircraft has flown on to these hours.
fn twice_signed_off(hours: Hours) -> Tracker {
  var tracker = Tracker.new("N101", start)
  (due, repeat) = (Thresholds { hours: 1600 }, Intervals { hours: 600 })
  _ = tracker.defer("A", due, ground(), is_urgent: true, repeat: repeat)
  _ = fly_to(edit tracker, totals_at(1510, 700, "2027-04-01"))
  _ = tracker.sign_off("A", totals_at(1150, 700, "2027-04-01"))
  _ = fly_to(edit tracker, totals_at(1700, 800, "2027-05-01"))
  _ = tracker.sign_off("A #2", totals_at(1700, 800, "2027-05-01"))
  _ = fly_to(edit tracker, totals_at(hours, 820, "2027-05-10"))
  expect tracker.logbook.steps["A #2"].thresholds == Thresholds { hours: 1750 }
  tracker
}

test "while the next step isn't due, its sign-off is withdrawn first, and that fires nothing" {
  runs.keeping(() => {
    var tracker = twice_signed_off(1749.9)
    expect tracker.withdraw_sign_off("A", ground()) fails :next_step_signed_off
    expect tracker.withdraw_sign_off("A #2", ground()) is none
    expect Grounding.ground.calls.is_empty()
    expect tracker.withdraw_sign_off("A", ground()) == Firing { step: "A", outcome: :done }
    expect Grounding.grounded.map(each => each.step) == ["A"]
  })
}

test "a sign-off stands once its next step has come due, though that's signed off" {
  runs.keeping(() => {
    var tracker = twice_signed_off(1750)
    before = json.encode(tracker.logbook)
    expect tracker.withdraw_sign_off("A", ground()) fails :next_step_came_due
    expect json.encode(tracker.logbook) == before and Grounding.ground.calls.is_empty()
    expect tracker.logbook.steps["A #3"].is_waiting()
    expect tracker.logbook.steps["A #3"].thresholds == Thresholds { hours: 2300 }

    // The next step's own sign-off can still be withdrawn, but that doesn't help.
    expect tracker.withdraw_sign_off("A #2", ground()) == Firing { step: "A #2", outcome: :done }
    expect tracker.withdraw_sign_off("A", ground()) fails :next_step_fired
  })
}

test "a next step that was signed off as final comes due too, on its date" {
  runs.keeping(() => {
    var tracker = Tracker.new("N101", start)
    (due, repeat) = (Thresholds { day: date("2027-02-01") }, Intervals { calendar: :days(30) })
    _ = tracker.defer("B", due, inspect(), repeat: repeat)
    _ = tracker.sign_off("B", start)
    _ = tracker.advance_to(date("2027-01-20"))
    _ = tracker.sign_off("B #2", totals_at(1000, 500, "2027-01-20"), is_final: true)

    _ = tracker.advance_to(date("2027-02-05"))
    expect tracker.withdraw_sign_off("B", inspect()) fails :next_step_signed_off
    _ = tracker.advance_to(date("2027-02-06"))
    if each(false, true) { _ = restart(edit tracker, _ => inspect()) }
    expect tracker.withdraw_sign_off("B", inspect()) fails :next_step_came_due
    too_late(() => {
      expect tracker.withdraw_sign_off("B", inspect()) fails :next_step_came_due
    })

    expect orders().is_empty()
  })
}
