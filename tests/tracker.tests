import deferred { ActionFailed, Crossing, Firing, Flight, Grace, Thresholds, Totals, Tracker }
import runs
import ../helpers { date, totals_at }
import ./tracker_helpers { Inbox, SilentInbox, deliver, fly_to, inspect, received, start }

with Inbox = SilentInbox {}

fn new_tracker() -> Tracker {
  Tracker.new("N101", Totals { hours: 0, cycles: 0, day: date("2027-01-07") })
}

fn done(step: Str) -> Firing { Firing { step, outcome: :done } }

test "a new tracker starts from what it was given" (tail: Text, totals: Totals) {
  runs.keeping(() => {
    tracker = Tracker.new(tail, totals)
    expect tracker.logbook.tail == tail and tracker.logbook.totals == totals
    expect tracker.logbook.steps.is_empty()
  })
}

test "an old aircraft's step counts from its lifetime totals" {
  runs.keeping(() => {
    day = date("2027-01-07")
    var tracker = Tracker.new("N101", Totals { hours: 90_000.5, cycles: 60_000, day })
    expect tracker.defer("inspect", Thresholds { cycles: 60_002 }, deliver) is none
    expect tracker.add_flight(Flight { hours: 1, cycles: 1, day }).is_empty()
    expect tracker.add_flight(Flight { hours: 1, cycles: 1, day }) == [done("inspect")]
    expect tracker.logbook.totals == Totals { hours: 90_002.5, cycles: 60_002, day }
  })
}

test "an action runs at the first crossing, and never again" {
  runs.keeping(() => {
    var tracker = new_tracker()
    due = Thresholds { hours: 600, cycles: 400, day: date("2028-01-07") }
    expect tracker.defer("inspect", due, deliver) is none

    day = date("2027-06-01")
    expect tracker.add_flight(Flight { hours: 599.9, cycles: 399, day }).is_empty()
    expect received().is_empty()
    expect tracker.add_flight(Flight { hours: 0.1, cycles: 0, day }) == [done("inspect")]
    expect tracker.add_flight(Flight { hours: 5, cycles: 5, day }).is_empty()
    expect tracker.advance_to(date("2030-01-01")).is_empty()

    totals = Totals { hours: 600, cycles: 399, day }
    expect Inbox.receive.calls.map(call => call.args.crossing)
      == [Crossing { tail: "N101", step: "inspect", thresholds: due, totals }]
  })
}

test "a parked aircraft's step fires on its date" {
  runs.keeping(() => {
    var tracker = new_tracker()
    _ = tracker.defer("inspect", Thresholds { day: date("2027-02-01") }, deliver)
    expect tracker.advance_to(date("2027-01-31")).is_empty()
    expect tracker.advance_to(date("2027-02-01")) == [done("inspect")]
    expect tracker.advance_to(date("2027-01-01")).is_empty()
    expect tracker.logbook.totals == Totals { hours: 0, cycles: 0, day: date("2027-02-01") }
  })
}

test "an overdue step's action runs as it's deferred" {
  runs.keeping(() => {
    var tracker = new_tracker()
    expect tracker.defer("late", Thresholds { day: date("2027-01-07") }, deliver) == done("late")
    expect tracker.advance_to(date("2027-01-08")).is_empty()
    expect received() == ["late"]
  })
}

test "a refused step doesn't replace the stored action" {
  runs.keeping(() => {
    var tracker = new_tracker()
    due = Thresholds { day: date("2027-02-01") }
    _ = tracker.defer("inspect", due, deliver)
    expect tracker.defer("inspect", due, _ => panic("the wrong action ran")) fails :duplicate_id
    expect tracker.advance_to(date("2027-02-01")) == [done("inspect")]
  })
}

test "a failed action is reported, isn't run again, and doesn't hold up the next" {
  runs.keeping(() => {
    var tracker = new_tracker()
    due = Thresholds { day: date("2027-02-01") }
    _ = tracker.defer("first", due, crossing => {
      deliver(crossing)
      fail ActionFailed { reason: "no hangar" }
    })

    _ = tracker.defer("second", due, deliver)
    expect tracker.advance_to(date("2027-02-01"))
      == [Firing { step: "first", outcome: :failed("no hangar") }, done("second")]
    expect tracker.advance_to(date("2027-02-02")).is_empty()
    expect received() == ["first", "second"]
    expect tracker.logbook.failed_steps() == ["first"]
    expect tracker.logbook.steps["first"].failure == "no hangar"
  })
}

test "a flight that's refused changes nothing and runs nothing" {
  runs.keeping(() => {
    var tracker = new_tracker()
    day = date("2027-01-08")
    _ = tracker.defer("inspect", Thresholds { hours: 10 }, deliver)
    _ = tracker.add_flight(Flight { hours: 1, cycles: 1, day })
    expect tracker.add_flight(Flight {
      hours: 20,
      cycles: Int.max_value(),
      day,
    }) fails deferred.OutOfRange {}

    expect tracker.logbook.totals == Totals { hours: 1, cycles: 1, day }
    expect received().is_empty()
  })
}

test "an extended step fires at its new threshold, and can't be extended again" {
  runs.keeping(() => {
    var tracker = new_tracker()
    day = date("2027-01-08")
    _ = tracker.defer("inspect", Thresholds { hours: 600 }, deliver, margin: Grace { hours: 60 })
    tracker.extend("inspect", Grace { hours: 25 })
    expect tracker.extend("inspect", Grace { hours: 1 }) fails :already_extended
    expect tracker.add_flight(Flight { hours: 624.9, cycles: 1, day }).is_empty()
    expect tracker.add_flight(Flight { hours: 0.1, cycles: 1, day }) == [done("inspect")]
    expect Inbox.receive.calls[0].args.crossing.thresholds == Thresholds { hours: 625 }
  })
}

test "only a known step with a margin can be extended" {
  runs.keeping(() => {
    var tracker = new_tracker()
    _ = tracker.defer("inspect", Thresholds { hours: 600 }, deliver)
    expect tracker.extend("inspect", Grace { hours: 0.1 }) fails :beyond_margin
    expect tracker.extend("other", Grace { hours: 0.1 }) fails :unknown_step
  })
}

test "a late flight counts against an extension, each time that it's given" with deferred {
  runs.keeping(() => {
    var tracker = Tracker.new("N101", start)
    margin = Grace { hours: 60 }
    _ = tracker.defer("A", Thresholds { hours: 1600 }, inspect(), margin)
    expect fly_to(edit tracker, totals_at(1595, 700, "2027-04-01")).is_empty()
    tracker.extend("A", margin)

    late = Flight { hours: 10, cycles: 1, day: date("2027-03-31") }
    for _ in 0..2 { expect tracker.add_flight(late).is_empty() }
    expect tracker.logbook.totals == totals_at(1615, 702, "2027-04-01")
    expect fly_to(edit tracker, totals_at(1659.9, 702, "2027-04-01")).is_empty()
    expect tracker.logbook.steps["A"].is_waiting()
    expect fly_to(edit tracker, totals_at(1660, 702, "2027-04-01")) == ["A"]
  })
}
