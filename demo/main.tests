import system { FakeLog, FakeStdout }

test "the inspection fires at its extended hours, and the grounding on its date" {
  var stdout = FakeStdout.new()
  code = with Console = edit stdout, Log = FakeLog.new() { main() }
  expect code == 0
  expect stdout.out.utf8_lossy().lines() == [
    "Extension granted: 25 hours",
    "Extension refused: the step has already had its one extension",
    "2027-04-03 N101 at 12627.8 hours and 8172 cycles: work order opened: Repeat the spar inspection",
    "2028-07-07 N101 at 13270.2 hours and 8348 cycles: grounded: The spar fitting must be replaced",
  ]
}
