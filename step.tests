import ./helpers { date }

const margin = Grace { hours: 60, cycles: 40, days: 30 }

fn new_step() -> Step {
  Step.new(Thresholds { hours: 600, cycles: 400, day: date("2028-02-07") }, margin)
}

test "the whole margin can be granted" {
  var step = new_step()
  step.extend(margin)
  expect step.thresholds == Thresholds { hours: 660, cycles: 440, day: date("2028-03-08") }
  expect step.original == new_step().original and step.is_extended()
}

test "a little more than the margin is refused, and leaves the extension unused" {
  var step = new_step()
  expect step.extend(
    each(Grace { hours: 60.1 }, Grace { cycles: 41 }, Grace { hours: 1, days: 31 })
  ) fails :beyond_margin
  expect step == new_step()
}

test "a second extension is refused, even of another threshold" {
  var step = new_step()
  step.extend(Grace { hours: 1 })
  expect step.extend(each(Grace { hours: 1 }, Grace { days: 1 })) fails :already_extended
  expect step.thresholds == Thresholds { ..step.original, hours: 601 }
}

test "a step that has fired can't be extended" {
  var step = new_step()
  expect step.fire_if_due(Totals { hours: 600, cycles: 1, day: date("2027-06-01") })
  expect step.extend(margin) fails :already_fired
}

test "grace only moves the thresholds that a step has" {
  var step = Step.new(Thresholds { cycles: 400 }, margin)
  expect step.extend(each(Grace {}, Grace { hours: 5, days: 5 })) fails :moves_nothing
  step.extend(margin)
  expect step.thresholds == Thresholds { cycles: 440 }
}

test "a threshold can't be extended out of range" {
  due = each(Thresholds { cycles: Int.max_value() }, Thresholds { day: date("9999-12-31") })
  var step = Step.new(due, margin)
  expect step.extend(margin) fails :out_of_range
}
