// Defers steps that repeat, and signs them off.

import deferred {
  Firing, Flight, Grace, Intervals, Logbook, NextStep, OpenedOrder, OutOfTime, Thresholds, Tracker,
  WorkOrders,
}
import json
import runs
import ../helpers { date, totals_at }
import ./time_helpers { too_late }
import ./tracker_helpers { Inbox, SilentInbox, failing_action, fly_to, inspect, restart, start }

with deferred
with Inbox = SilentInbox {}

fn waiting(id: Str) -> NextStep { NextStep { id, outcome: none } }

test "a repeat with no interval, or with one of 0, is refused" {
  repeat = each(
    Intervals {},
    Intervals { hours: 600, cycles: 0 },
    Intervals { hours: 0, cycles: 400 },
    Intervals { cycles: 400, calendar: :days(0) },
    Intervals { calendar: :months(0) },
  )

  runs.keeping(() => {
    var tracker = Tracker.new("N101", start)
    due = Thresholds { cycles: 600 }
    _ = tracker.defer("A", due, inspect())
    expect tracker.defer("B", due, inspect(), repeat: repeat) fails :bad_repeat
    expect tracker.sign_off("B", start) fails :unknown_step

    // That reason comes after the other two, and before a lack of time.
    expect tracker.defer("A", due, inspect(), repeat: repeat) fails :duplicate_id
    expect tracker.defer("B", Thresholds {}, inspect(), repeat: repeat) fails :no_threshold
    too_late(() => {
      overdue = Thresholds { cycles: 500 }
      expect tracker.defer("B", overdue, inspect(), repeat: repeat) fails :bad_repeat
    })
  })
}

test "a step's intervals are saved, and needn't be of the same kinds as its thresholds" {
  repeat = each(
    Intervals { hours: 0.1 },
    Intervals { calendar: :days(1) },
    Intervals { calendar: :months(1) },
  )
  runs.keeping(() => {
    var tracker = Tracker.new("N101", start)
    _ = tracker.defer("A", Thresholds { cycles: 600 }, inspect(), repeat: repeat)
    expect json.decode_saved<Logbook>(json.encode(tracker.logbook)).steps["A"].repeat == repeat
  })
}

test "the next step counts from the sign-off, and has its own extension" {
  runs.keeping(() => {
    var tracker = Tracker.new("N101", start)
    repeat = Intervals { hours: 600, cycles: 400, calendar: :months(12) }
    _ = tracker.defer(
      "A",
      Thresholds { hours: 1600 },
      inspect(),
      Grace { hours: 60 },
      repeat: repeat,
    )
    tracker.extend("A", Grace { hours: 25 })
    done_at = totals_at(1610, 800, "2027-05-31")
    expect fly_to(edit tracker, done_at).is_empty()
    expect tracker.sign_off("A", done_at) == waiting("A #2")
    expect tracker.logbook.steps["A #2"].thresholds
      == Thresholds { hours: 2210, cycles: 1200, day: date("2028-05-31") }

    tracker.extend("A #2", Grace { hours: 60 })
    expect tracker.extend("A #2", Grace { hours: 1 }) fails :already_extended
    expect fly_to(edit tracker, totals_at(2269.9, 1100, "2027-10-01")).is_empty()
    expect WorkOrders.opened.is_empty()
    expect fly_to(edit tracker, totals_at(2270, 1100, "2027-10-01")) == ["A #2"]
    expect WorkOrders.opened == [OpenedOrder { tail: "N101", step: "A #2", task: "Inspect" }]
  })
}

test "a step whose action failed repeats once it's signed off, across restarts" {
  runs.keeping(() => {
    var tracker = Tracker.new("N101", start)
    (due, repeat) = (Thresholds { cycles: 501 }, Intervals { cycles: 10 })
    _ = tracker.defer("A", due, failing_action("A"), is_urgent: true, repeat: repeat)
    done_at = totals_at(1001, 501, "2027-01-08")
    expect fly_to(edit tracker, done_at) == ["A"]
    expect tracker.logbook.failed_steps() == ["A"] and tracker.logbook.steps.keys() == ["A"]
    expect restart(edit tracker, failing_action) == ["A"]

    expect tracker.sign_off("A", done_at) == waiting("A #2")
    expect tracker.logbook.failed_steps().is_empty()
    (first, next) = (tracker.logbook.steps["A"], tracker.logbook.steps["A #2"])
    expect first.fired_at == done_at and first.failure == "no hangar"
    expect next.is_urgent and next.thresholds == Thresholds { cycles: 511 }
    expect restart(edit tracker, failing_action) == ["A"]

    expect tracker.add_flight(Flight { hours: 10, cycles: 10, day: done_at.day })
      == [Firing { step: "A #2", outcome: :failed("no hangar") }]
    expect tracker.logbook.failed_steps() == ["A #2"]
  })
}

test "late paperwork fires the next step in the same call, if there's time" {
  runs.keeping(() => {
    var tracker = Tracker.new("N101", start)
    _ = tracker.defer("A", Thresholds { cycles: 505 }, inspect(), repeat: Intervals { cycles: 10 })
    now = totals_at(1020, 530, "2027-01-20")
    expect fly_to(edit tracker, now) == ["A"]

    done_at = totals_at(1003, 504, "2027-01-09")
    before = json.encode(tracker.logbook)
    too_late(() => { expect tracker.sign_off("A", done_at) fails OutOfTime {} })
    expect json.encode(tracker.logbook) == before and WorkOrders.open.calls.size == 1

    expect tracker.sign_off("A", done_at) == NextStep { id: "A #2", outcome: :done }
    expect WorkOrders.opened.map(order => order.step) == ["A", "A #2"]
    told = WorkOrders.open.calls[1].args.crossing
    expect told.thresholds == Thresholds { cycles: 514 } and told.totals == now

    behind = each(
      totals_at(1010, 503, "2027-01-15"),
      totals_at(1002.9, 510, "2027-01-15"),
      totals_at(1010, 510, "2027-01-08"),
    )

    expect tracker.sign_off("A #2", behind, is_final: each(false, true)) fails :behind_last_sign_off
    too_late(() => {
      expect tracker.sign_off("A #2", behind) fails :behind_last_sign_off
      expect tracker.sign_off("A #2", totals_at(1020.1, 503, "2027-01-15")) fails :ahead_of_tracker
      expect tracker.sign_off("A #2", now) == waiting("A #3")
    })

    next = tracker.logbook.steps["A #3"]
    expect next.is_waiting() and next.thresholds == Thresholds { cycles: 540 }
  })
}

test "the next step skips an id that's used, and a final sign-off ends the repeats" {
  runs.keeping(() => {
    var tracker = Tracker.new("N101", start)
    (due, repeat) = (Thresholds { day: date("2027-02-15") }, Intervals { calendar: :months(1) })
    month_end = Thresholds { day: date("2027-02-28") }
    _ = tracker.defer("A", due, deferred.open_work_order("A"), repeat: repeat)
    _ = tracker.defer("A #2", month_end, deferred.open_work_order("A #2"))
    _ = tracker.advance_to(date("2027-01-31"))
    expect tracker.sign_off("A", totals_at(1000, 500, "2027-01-31")) == waiting("A #3")
    expect tracker.logbook.steps["A #3"].thresholds == month_end
    if each(false, true) {
      expect restart(edit tracker, deferred.open_work_order) == ["A #2", "A"]
    }

    _ = tracker.advance_to(date("2027-02-28"))
    expect WorkOrders.opened.map(order => (order.step, order.task))
      == [("A #2", "A #2"), ("A #3", "A")]
    expect tracker.sign_off("A #3", tracker.logbook.totals, is_final: true) is none
    expect restart(edit tracker, deferred.open_work_order).is_empty()
    expect tracker.logbook.steps.map((_, step) => step.sign_off?.is_final) == [false, none, true]
    expect tracker.advance_to(date("2030-01-01")).is_empty()
  })
}

test "a sign-off whose next step would be out of range is only accepted as final" {
  repeat = each(
    Intervals { calendar: :months(96_000) },
    Intervals { hours: deferred.Hours.units(Int.max_value()) },
    Intervals { cycles: Int.max_value(), calendar: :days(1) },
  )

  runs.keeping(() => {
    var tracker = Tracker.new("N101", start)
    day = date("2027-06-01")
    _ = tracker.defer("A", Thresholds { day }, inspect(), repeat: repeat)
    expect tracker.sign_off("A", start) fails :out_of_range
    expect tracker.advance_to(day) == [Firing { step: "A", outcome: :done }]
    too_late(() => { expect tracker.sign_off("A", start) fails :out_of_range })
    expect tracker.sign_off("A", start, is_final: true) is none
  })
}

test "a planner's id that looks like a repeat's is a first step's id" {
  runs.keeping(() => {
    var tracker = Tracker.new("N101", start)
    (due, repeat) = (Thresholds { cycles: 510 }, Intervals { cycles: 10 })
    _ = tracker.defer("A #2", due, inspect(), repeat: repeat)
    expect tracker.sign_off("A #2", start) == waiting("A #2 #2")
    expect restart(edit tracker, _ => inspect()) == ["A #2"]
    expect tracker.sign_off("A #2 #2", start) == waiting("A #2 #3")
    expect fly_to(edit tracker, totals_at(1000, 510, "2027-01-07")) == ["A #2 #3"]
    expect WorkOrders.opened.map(order => order.step) == ["A #2 #3"]
  })
}

test "a monthly repeat that a short month has moved doesn't go back to the month's end" {
  runs.keeping(() => {
    var tracker = Tracker.new("N101", start)
    (due, repeat) = (Thresholds { day: date("2027-01-31") }, Intervals { calendar: :months(1) })
    _ = tracker.defer("M", due, inspect(), repeat: repeat)
    expect tracker.advance_to(date("2027-01-31")) == [Firing { step: "M", outcome: :done }]
    expect tracker.sign_off("M", tracker.logbook.totals) == waiting("M #2")
    expect tracker.logbook.steps["M #2"].thresholds == Thresholds { day: date("2027-02-28") }

    expect tracker.advance_to(date("2027-02-28")) == [Firing { step: "M #2", outcome: :done }]
    expect tracker.sign_off("M #2", tracker.logbook.totals) == waiting("M #3")
    expect tracker.advance_to(date("2027-03-27")).is_empty()
    expect tracker.advance_to(date("2027-03-28")) == [Firing { step: "M #3", outcome: :done }]
  })
}
