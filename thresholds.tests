import ./helpers { date }

fn totals_on(day: Str, hours: Hours = 0, cycles: Cycles = 0) -> Totals {
  Totals { hours, cycles, day: date(day) }
}

test "any one threshold is crossed as soon as it's reached" {
  due = Thresholds { hours: 600, cycles: 400, day: date("2028-01-07") }
  expect not due.is_crossed_by(totals_on("2028-01-06", hours: 599.9, cycles: 399))
  expect due.is_crossed_by(totals_on("2028-01-06", hours: 600, cycles: 399))
  expect due.is_crossed_by(totals_on("2028-01-06", hours: 599.9, cycles: 400))
  expect due.is_crossed_by(totals_on("2028-01-07", hours: 599.9, cycles: 399))
}

test "a threshold that's left out is never crossed" {
  expect not Thresholds { cycles: 400 }.is_crossed_by(totals_on("9999-12-31", hours: 1_000_000))
}

test "intervals count from the first action" {
  first_action = totals_on("2027-01-07", hours: 12_000.5, cycles: 8000)
  expect Thresholds.after(first_action, hours: 600, cycles: 400, calendar: :months(12))
    == Thresholds { hours: 12_600.5, cycles: 8400, day: date("2028-01-07") }
  expect Thresholds.after(first_action, calendar: :days(90))
    == Thresholds { day: date("2027-04-07") }
}

test "each interval becomes its threshold, whichever others are given" {
  first_action = totals_on("2027-01-07", hours: 12_000.5, cycles: 8000)
  (hours, due_hours): (Hours?, Hours?) = each((none, none), (0, 12_000.5), (600, 12_600.5))
  (cycles, due_cycles): (Cycles?, Cycles?) = each((none, none), (0, 8000), (400, 8400))
  (calendar, due_day): (CalendarTime?, Date?) = each(
    (none, none),
    (:days(0), date("2027-01-07")),
    (:months(0), date("2027-01-07")),
    (:days(365), date("2028-01-07")),
    (:months(14), date("2028-03-07")),
  )

  expect Thresholds.after(first_action, hours, cycles, calendar)
    == Thresholds { hours: due_hours, cycles: due_cycles, day: due_day }
}

test "months that end in a short one end on its last day" {
  expect Thresholds.after(totals_on("2028-02-29"), calendar: :months(12)).day == date("2029-02-28")
  expect Thresholds.after(totals_on("2027-08-31"), calendar: :months(6)).day == date("2028-02-29")
}

test "an interval that wouldn't fit is refused" {
  first_action = totals_on("9999-12-31", hours: 1, cycles: 1)
  most = Int.max_value()
  expect Thresholds.after(first_action, hours: Hours.units(most)) fails OutOfRange {}
  expect Thresholds.after(first_action, cycles: most) fails OutOfRange {}
  expect Thresholds.after(
    first_action,
    calendar: each(:days(1), :months(1), :months(1 << 56)),
  ) fails OutOfRange {}
}

test "an interval may end on the last hour, cycle and day that fit" {
  first_action = totals_on("9999-10-31", hours: 0.1, cycles: 1)
  most = Int.max_value()
  expect Thresholds.after(
    first_action,
    Hours.units(most - 1),
    most - 1,
    each(:days(61), :months(2)),
  ) == Thresholds { hours: Hours.units(most), cycles: most, day: date("9999-12-31") }
}
