import system { FakeLog, FakeStdout }

test "the inspection fires at its extended hours and repeats, and the grounding is on its date" {
  var stdout = FakeStdout.new()
  code = with Console = edit stdout, Log = FakeLog.new() { main() }
  expect code == 0
  expect stdout.out.utf8_lossy().lines() == [
    "Extension granted: 25 hours",
    "Extension refused: the step has already had its one extension",
    "2027-04-03 N101 at 12627.8 hours and 8172 cycles: work order opened: Repeat the spar inspection",
    "Signed off inspect at 12627.8 hours, and deferred inspect #2",
    "2027-06-25 N101 at 13233.7 hours and 8338 cycles: work order opened: Repeat the spar inspection",
    "2028-07-07 N101 at 13270.2 hours and 8348 cycles: grounded: The spar fitting must be replaced",
  ]
}

// Skipping the name would leave a possible logbook, whose inspection is never due by its cycles.
test "a saved logbook with a name that isn't known is rejected" with deferred {
  first_action = Totals { hours: 12_000, cycles: 8000, day: Date { year: 2027, month: 1, day: 7 } }
  with Console = FakeStdout.new(), Log = FakeLog.new() {
    saved = runs.keeping(() => plan(first_action))
    expect saved.contains(`"cycles":8400`)
    misspelled = saved.replace(`"cycles":8400`, `"cycle":8400`)
    expect runs.keeping(() => fly(misspelled)) fails json.Error { .. }
  }
}

test "the grounding is urgent, and the inspection isn't" with deferred {
  first_action = Totals { hours: 12_000, cycles: 8000, day: Date { year: 2027, month: 1, day: 7 } }
  with Console = FakeStdout.new(), Log = FakeLog.new() {
    steps = json.decode_saved<Logbook>(runs.keeping(() => plan(first_action))).steps
    expect steps["replace"].is_urgent and not steps["inspect"].is_urgent
  }
}
