import ./helpers { date, totals_at }

fn new_logbook() -> Logbook { Logbook.new("N101", totals_at(0, 0, "2027-01-07")) }

// Returns whether the step fired at once.
fn Logbook.plan_and_defer(edit self, id: Str, due: Thresholds) -> Bool {
  plan = @plan_defer(id, due, Grace {})
  @defer(id, plan)
  plan.fires
}

test "a step fires at its first threshold, and not again at the others" {
  var logbook = new_logbook()
  expect not logbook.plan_and_defer("a", Thresholds {
    hours: 600,
    cycles: 400,
    day: date("2028-01-07"),
  })

  expect logbook.move_to(totals_at(500, 399, "2027-01-08")).is_empty()
  expect logbook.move_to(totals_at(501, 400, "2027-01-08")) == ["a"]
  fired_at = logbook.totals
  expect logbook.move_to(totals_at(701, 401, "2029-01-01")).is_empty()
  expect logbook.steps["a"].fired_at == fired_at
}

test "steps that one flight crosses fire in the order that they were deferred" {
  var logbook = new_logbook()
  _ = logbook.plan_and_defer("c", Thresholds { hours: 5 })
  _ = logbook.plan_and_defer("b", Thresholds { hours: 50 })
  _ = logbook.plan_and_defer("a", Thresholds { hours: 1, cycles: 1 })
  expect logbook.move_to(totals_at(5, 1, "2027-01-08")) == ["c", "a"]
}

test "a step that's already overdue fires at once" {
  var logbook = new_logbook()
  expect logbook.plan_and_defer("a", Thresholds { day: date("2026-06-01") })
  expect logbook.move_to(totals_at(1, 1, "2027-01-08")).is_empty()
}

test "an id can't be used twice, even after its step has fired" {
  var logbook = new_logbook()
  _ = logbook.plan_and_defer("a", Thresholds { hours: 1 })
  expect logbook.plan_and_defer("a", Thresholds { hours: 9 }) fails :duplicate_id
  expect logbook.move_to(totals_at(1, 1, "2027-01-08")) == ["a"]
  expect logbook.plan_and_defer("a", Thresholds { hours: 9 }) fails :duplicate_id
}

test "a step needs a threshold" {
  var logbook = new_logbook()
  expect logbook.plan_and_defer("a", Thresholds {}) fails :no_threshold
  expect logbook.steps.is_empty()
}
