import ./helpers { date }

fn start() -> Totals { Totals { hours: 100, cycles: 50, day: date("2027-01-07") } }

test "a flight adds its hours and cycles, and moves the calendar" {
  flight = Flight { hours: 2.3, cycles: 2, day: date("2027-01-08") }
  expect start().plus(flight) == Totals { hours: 102.3, cycles: 52, day: date("2027-01-08") }
}

test "tenths add up exactly" {
  var totals = start()
  for _ in 0..1000 {
    totals = totals.plus(Flight { hours: 0.1, cycles: 0, day: totals.day })
  }

  expect totals.hours == 200
}

test "a flight that's logged late counts, and leaves the calendar alone" {
  flight = Flight { hours: 1, cycles: 1, day: date("2026-12-31") }
  expect start().plus(flight) == Totals { hours: 101, cycles: 51, day: date("2027-01-07") }
}

test "a total that wouldn't fit is refused" {
  day = date("2027-01-08")
  most = Int.max_value()
  expect start().plus(Flight { hours: Hours.units(most), cycles: 0, day }) fails OutOfRange {}
  expect start().plus(Flight { hours: 0, cycles: most - 49, day }) fails OutOfRange {}
  expect start().plus(Flight { hours: 0, cycles: most - 50, day }).cycles == most
}
