import ./helpers { date, totals_at }

test "any one threshold is crossed as soon as it's reached" {
  due = Thresholds { hours: 600, cycles: 400, day: date("2028-01-07") }
  expect not due.is_crossed_by(totals_at(599.9, 399, "2028-01-06"))
  expect due.is_crossed_by(totals_at(600, 399, "2028-01-06"))
  expect due.is_crossed_by(totals_at(599.9, 400, "2028-01-06"))
  expect due.is_crossed_by(totals_at(599.9, 399, "2028-01-07"))
}

test "a threshold that's left out is never crossed" {
  expect not Thresholds { cycles: 400 }.is_crossed_by(totals_at(1_000_000, 0, "9999-12-31"))
}

test "intervals count from the first action" {
  first_action = totals_at(12_000.5, 8000, "2027-01-07")
  expect Thresholds.after(first_action, hours: 600, cycles: 400, calendar: :months(12))
    == Thresholds { hours: 12_600.5, cycles: 8400, day: date("2028-01-07") }
  expect Thresholds.after(first_action, calendar: :days(90))
    == Thresholds { day: date("2027-04-07") }
}

test "each interval becomes its threshold, whichever others are given" {
  first_action = totals_at(12_000.5, 8000, "2027-01-07")
  (hours, due_hours): (Hours?, Hours?) = each((none, none), (0, 12_000.5), (600, 12_600.5))
  (cycles, due_cycles): (Cycles?, Cycles?) = each((none, none), (0, 8000), (400, 8400))
  (calendar, due_day): (CalendarTime?, Date?) = each(
    (none, none),
    (:days(0), date("2027-01-07")),
    (:months(0), date("2027-01-07")),
    (:days(365), date("2028-01-07")),
    (:months(14), date("2028-03-07")),
  )

  expect Thresholds.after(first_action, hours, cycles, calendar)
    == Thresholds { hours: due_hours, cycles: due_cycles, day: due_day }
}

test "months that end in a short one end on its last day" {
  expect Thresholds.after(totals_at(0, 0, "2028-02-29"), calendar: :months(12)).day
    == date("2029-02-28")
  expect Thresholds.after(totals_at(0, 0, "2027-08-31"), calendar: :months(6)).day
    == date("2028-02-29")
}

test "an interval that wouldn't fit is refused" {
  first_action = totals_at(1, 1, "9999-12-31")
  most = Int.max_value()
  expect Thresholds.after(first_action, hours: Hours.units(most)) fails OutOfRange {}
  expect Thresholds.after(first_action, cycles: most) fails OutOfRange {}
  expect Thresholds.after(
    first_action,
    calendar: each(:days(1), :months(1), :months(1 << 56)),
  ) fails OutOfRange {}
}

test "an interval may end on the last hour, cycle and day that fit" {
  first_action = totals_at(0.1, 1, "9999-10-31")
  most = Int.max_value()
  expect Thresholds.after(
    first_action,
    Hours.units(most - 1),
    most - 1,
    each(:days(61), :months(2)),
  ) == Thresholds { hours: Hours.units(most), cycles: most, day: date("9999-12-31") }
}
