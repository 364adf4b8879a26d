import deferred {
  ActionFailed, Firing, Flight, FollowUp, Grace, Intervals, Logbook, Thresholds, Totals, Tracker,
  WorkOrders,
}
import json
import runs
import ../helpers { date, totals_at }
import ./tracker_helpers {
  Inbox, SilentInbox, action_for, failing_action, fly_to, inspect, received, restart,
  restart_with_steps, start,
}

with deferred
with Inbox = SilentInbox {}

// "failed" has fired and its action failed, and "extended" is urgent and still waiting.
const saved = `{"tail":"N101","totals":{"hours":10.5,"cycles":4,"day":"2027-01-07"},"steps":{`
  + `"failed":{"original":{"cycles":4},"margin":{"hours":0.0,"cycles":0,"days":0},`
  + `"is_urgent":false,"thresholds":{"cycles":4},`
  + `"fired_at":{"hours":10.5,"cycles":4,"day":"2027-01-07"},"failure":"no hangar"},`
  + `"extended":{"original":{"day":"2027-02-01"},"margin":{"hours":0.0,"cycles":0,"days":9},`
  + `"is_urgent":true,"thresholds":{"day":"2027-02-06"}}}}`

test "a logbook is saved as JSON" {
  runs.keeping(() => {
    var tracker = Tracker.new("N101", Totals { hours: 10.5, cycles: 4, day: date("2027-01-07") })
    WorkOrders.open.answer_next(:not_opened("no hangar"))
    _ = tracker.defer("failed", Thresholds { cycles: 4 }, inspect())
    due = Thresholds { day: date("2027-02-01") }
    _ = tracker.defer("extended", due, inspect(), Grace { days: 9 }, is_urgent: true)
    tracker.extend("extended", Grace { days: 5 })
    expect json.encode(tracker.logbook) == saved
  })
}

test "a restart forgets no firing, failure or extension" {
  runs.keeping(() => {
    var tracker = Tracker.restore(json.decode_saved<Logbook>(saved), id => {
      expect id == "extended"
      inspect()
    })

    expect tracker.logbook.failed_steps() == ["failed"]
    expect tracker.extend("extended", Grace { days: 1 }) fails :already_extended
    expect tracker.advance_to(date("2027-02-05")).is_empty()
    expect tracker.advance_to(date("2027-02-06")) == [Firing { step: "extended", outcome: :done }]
    expect WorkOrders.opened.map(order => order.step) == ["extended"]
  })
}

// As it was written before steps could be urgent.
const saved_without_marks =
  `{"tail":"N101","totals":{"hours":0.0,"cycles":0,"day":"2027-01-07"},"steps":{`
    + `"inspect":{"original":{"cycles":1},"margin":{"hours":0.0,"cycles":0,"days":0},`
    + `"thresholds":{"cycles":1}},`
    + `"replace":{"original":{"cycles":1},"margin":{"hours":0.0,"cycles":0,"days":0},`
    + `"thresholds":{"cycles":1}}}}`

test "a logbook that was saved without marks opens, and its steps are ordinary" {
  runs.keeping(() => {
    var tracker = Tracker.restore(json.decode_saved<Logbook>(saved_without_marks), id => {
      if id == "inspect" { inspect() } else { deferred.ground_tail("Expired") }
    })

    expect tracker.logbook.steps.map((_, step) => step.is_urgent) == [false, false]
    expect tracker.add_flight(Flight { hours: 1, cycles: 1, day: date("2027-01-07") })
      == [Firing { step: "inspect", outcome: :done }, Firing { step: "replace", outcome: :done }]
  })
}

test "a store that reorders the steps changes the order of firing within each group" {
  runs.keeping(() => {
    var tracker = Tracker.new("N101", start)
    for id in ["20", "3", "G"] {
      _ = tracker.defer(id, Thresholds { cycles: 501 }, action_for(id), is_urgent: id == "G")
    }

    restart_with_steps(edit tracker, ["3", "20", "G"], action_for)
    expect fly_to(edit tracker, totals_at(1000, 501, "2027-01-07")) == ["G", "3", "20"]
  })
}

data UnknownStep { id: Text }

test "a waiting step can't be restored without its action" {
  runs.keeping(() => {
    expect Tracker.restore(json.decode_saved<Logbook>(saved), id => fail UnknownStep {
      id,
    }) fails UnknownStep { id: "extended" }
  })
}

fn expect_rejected(edited: Str) {
  expect json.decode_saved<Logbook>(edited) fails json.Error { .. }

  // An importer that ignores README.md can't get around the logbook's claims either.
  expect json.decode<Logbook>(edited) fails json.Error { .. }
}

test "a saved logbook that breaks a rule is rejected" {
  (good, bad) = each(
    (`"2027-02-06"`, `"2027-02-11"`),                    // beyond the margin
    (`"2027-02-06"`, `"2027-01-31"`),                    // before the original
    (`{"day":"2027-02-06"}`, `{}`),                      // a threshold is lost
    (`{"cycles":4}`, `{}`),                              // no threshold at all
    (`{"cycles":4}`, `{"cycles":5}`),                    // fired early
    (`"2027-01-07"},"steps"`, `"2027-02-06"},"steps"`),  // due, and not fired
    (`10.5`, `-10.5`),
    (`10.5`, `10.55`),
    (`"extended"`, `"failed"`),  // two steps with one id
  )

  expect saved.contains(good)
  expect_rejected(saved.replace(good, bad))
}

test "a step can't have fired at totals that the aircraft hasn't reached" {
  totals = `"totals":{"hours":10.5,"cycles":4,"day":"2027-01-07"}`
  behind = each(
    `"totals":{"hours":10.5,"cycles":1,"day":"2027-01-07"}`,  // Its action would never run.
    `"totals":{"hours":10.5,"cycles":3,"day":"2027-01-07"}`,
    `"totals":{"hours":10.4,"cycles":4,"day":"2027-01-07"}`,
    `"totals":{"hours":10.5,"cycles":4,"day":"2027-01-06"}`,
  )

  expect saved.contains(totals)
  expect_rejected(saved.replace(totals, behind))
}

test "the largest totals, the first and last dates, and odd names read back" {
  runs.keeping(() => {
    most = Int.max_value()
    hours = deferred.Hours.units(most)
    name = each("", "\"é\"\n\\")
    var tracker = Tracker.new(name, Totals { hours, cycles: most - 1, day: date("0000-01-01") })
    due = Thresholds { cycles: most, day: date("9999-12-31") }
    _ = tracker.defer(name, due, _ => {}, Grace { hours, cycles: most, days: 1 << 56 })
    again = json.decode_saved<Logbook>(json.encode(tracker.logbook))
    expect again.tail == name and again.totals == tracker.logbook.totals
    expect again.steps == tracker.logbook.steps
  })
}

// Fails with the id that it was made for, so a step that runs another's action shows.
fn signed_action(id: Str) -> FollowUp { _ => fail ActionFailed { reason: id } }

test "each of many steps runs its own action, with or without a restart" {
  is_restarted = each(false, true)
  runs.keeping(() => {
    day = date("2027-01-07")
    var tracker = Tracker.new("N101", Totals { hours: 0, cycles: 0, day })

    // Some ids differ only in case or spacing, and the steps come due out of order.
    var ids: List<Text> = ["AD-27-01 (h)", "ad-27-01 (h)", "AD-27-01 (h) ", "AD-27-01(h)", ""]
    for number in 0..40 { ids.push("AD-27-02 repeat {number}") }
    due_at = List.filled_by(ids.size, at => 1 + at * 7 % 10)
    for at, id in ids {
      expect tracker.defer(id, Thresholds { cycles: due_at[at] }, signed_action(id)) is none
    }

    for cycles in 1..=10 {
      if is_restarted { _ = restart(edit tracker, signed_action) }

      var expected = List<Firing>()
      for at, id in ids {
        if due_at[at] == cycles { expected.push(Firing { step: id, outcome: :failed(id) }) }
      }

      expect tracker.add_flight(Flight { hours: 1, cycles: 1, day }) == expected
    }

    expect tracker.logbook.failed_steps() == ids
  })
}

// "A" was signed off early, and "A #2" has had a final sign-off.
const saved_repeat =
  `{"tail":"N101","totals":{"hours":10.5,"cycles":4,"day":"2027-01-07"},"steps":{`
    + `"A":{"original":{"cycles":9},"margin":{"hours":0.0,"cycles":0,"days":0},"is_urgent":false,`
    + `"repeat":{"hours":20.0,"calendar":{"months":1}},"thresholds":{"cycles":9},`
    + `"sign_off":{"done_at":{"hours":8.0,"cycles":2,"day":"2026-12-31"},"is_final":false}},`
    + `"A #2":{"original":{"hours":28.0,"day":"2027-01-31"},`
    + `"margin":{"hours":0.0,"cycles":0,"days":0},"is_urgent":false,`
    + `"repeat":{"hours":20.0,"calendar":{"months":1}},`
    + `"origin":{"first_step":"A","done_at":{"hours":8.0,"cycles":2,"day":"2026-12-31"}},`
    + `"thresholds":{"hours":28.0,"day":"2027-01-31"},`
    + `"sign_off":{"done_at":{"hours":9.0,"cycles":3,"day":"2027-01-05"},"is_final":true}}}}`

test "sign-offs and intervals are saved as JSON" {
  runs.keeping(() => {
    var tracker = Tracker.new("N101", totals_at(10.5, 4, "2027-01-07"))
    repeat = Intervals { hours: 20, calendar: :months(1) }
    _ = tracker.defer("A", Thresholds { cycles: 9 }, _ => {}, repeat: repeat)
    _ = tracker.sign_off("A", totals_at(8, 2, "2026-12-31"))
    _ = tracker.sign_off("A #2", totals_at(9, 3, "2027-01-05"), is_final: true)
    expect json.encode(tracker.logbook) == saved_repeat
    expect json.decode_saved<Logbook>(saved_repeat).steps == tracker.logbook.steps
  })
}

test "a saved repeat that breaks a rule is rejected" {
  (good, bad) = each(
    (`"cycles":3`, `"cycles":5`),  // signed off ahead of the totals
    (`"cycles":3`, `"cycles":1`),  // signed off behind the last sign-off
    (`28.0`, `28.1`),              // not its interval after the last sign-off
    (`"2027-01-31"`, `"2027-02-01"`),
    (`{"months":1}},"thresholds"`, `{"months":0}},"thresholds"`),
    (`{"hours":20.0,"calendar":{"months":1}},"thresholds"`, `{},"thresholds"`),
    (`"repeat":{"hours":20.0,"calendar":{"months":1}},"origin"`, `"origin"`),  // no longer repeats
    (`,"is_final":true`, ""),
  )

  expect saved_repeat.contains(good)
  expect_rejected(saved_repeat.replace(good, bad))
}

test "sign-offs that were saved before there were withdrawals can be withdrawn" {
  runs.keeping(() => {
    var tracker = Tracker.restore(json.decode_saved<Logbook>(saved_repeat), signed_action)
    expect tracker.withdraw_sign_off("A", _ => {}) fails :next_step_signed_off
    expect tracker.withdraw_sign_off("A #2", _ => {}) is none
    expect tracker.withdraw_sign_off("A", _ => {}) is none

    // No record of either is left.
    var fresh = Tracker.new("N101", totals_at(10.5, 4, "2027-01-07"))
    repeat = Intervals { hours: 20, calendar: :months(1) }
    _ = fresh.defer("A", Thresholds { cycles: 9 }, _ => {}, repeat: repeat)
    expect json.encode(tracker.logbook) == json.encode(fresh.logbook)
  })
}

test "the mark outlasts an extension and a restart, and doesn't reorder the failed steps" {
  runs.keeping(() => {
    var tracker = Tracker.new("N101", start)
    for (id, day, is_urgent) in [
      ("P", "2027-02-01", false),
      ("U1", "2027-02-01", true),
      ("W", "2027-02-01", false),
      ("U2", "2027-01-31", true),
    ] {
      due = Thresholds { day: date(day) }
      _ = tracker.defer(id, due, failing_action(id), Grace { days: 1 }, is_urgent)
    }

    tracker.extend("U2", Grace { days: 1 })
    _ = restart(edit tracker, failing_action)

    firings = tracker.advance_to(date("2027-02-01"))
    expect received() == ["U1", "U2", "P", "W"]
    expect firings.map(firing => firing.step) == ["U1", "U2", "P", "W"]
    expect tracker.logbook.failed_steps() == ["P", "U1", "W", "U2"]
    expect tracker.logbook.steps.map((_, step) => step.is_urgent) == [false, true, false, true]
  })
}
