import deferred {
  Firing, GroundedTail, Grounding, OpenedOrder, Thresholds, Totals, Tracker, WorkOrders,
}
import runs
import ../helpers { date }
import ./tracker_helpers { expect_failures_listed, order_in_doubt }

with deferred

// Makes a work order and a grounding come due together, and then lets another day pass.
fn fire_both() -> List<Firing> {
  runs.keeping(() => {
    var tracker = Tracker.new("N101", Totals { hours: 0, cycles: 0, day: date("2027-01-07") })
    due = Thresholds { day: date("2027-02-01") }
    _ = tracker.defer("inspect", due, deferred.open_work_order("Inspect the spar"))
    _ = tracker.defer("replace", due, deferred.ground_tail("The spar is time-expired"))
    firings = tracker.advance_to(date("2027-02-01"))
    expect tracker.advance_to(date("2027-02-02")).is_empty()
    expect_failures_listed(tracker.logbook, firings)
    firings
  })
}

test "the actions open a work order and ground the tail" {
  expect fire_both().map(firing => firing.outcome) == [:done, :done]
  expect WorkOrders.opened
    == [OpenedOrder { tail: "N101", step: "inspect", task: "Inspect the spar" }]
  expect Grounding.grounded
    == [GroundedTail { tail: "N101", step: "replace", why: "The spar is time-expired" }]
}

test "a refusal's reason is reported" {
  WorkOrders.refusal = "no hangar"
  Grounding.refusal = "unknown tail"
  expect fire_both().map(firing => firing.outcome)
    == [:failed("no hangar"), :failed("unknown tail")]
  expect WorkOrders.opened.is_empty() and Grounding.grounded.is_empty()
}

test "a work order that gets no answer doesn't stop the grounding" {
  WorkOrders.open.answer_next(each(:timed_out, :malformed))
  expect fire_both().map(firing => firing.outcome) == [order_in_doubt, :done]
  expect Grounding.grounded.size == 1
}

test "whatever fails, each action is tried once, and is only called done if it was" {
  firings = simulate(() => fire_both())
  expect firings.map(firing => firing.step) == ["inspect", "replace"]
  expect WorkOrders.open.calls.size == 1 and Grounding.ground.calls.size == 1
  expect firings[0].outcome != :done or WorkOrders.opened.size == 1
  expect firings[1].outcome != :done or Grounding.grounded.size == 1
}

// An importer's test of "only once" relies on this.
test "the fakes keep a request that's made twice" {
  _ = fire_both()
  _ = fire_both()
  expect WorkOrders.opened.map(order => order.step) == ["inspect", "inspect"]
  expect Grounding.grounded.map(tail => tail.step) == ["replace", "replace"]
}
