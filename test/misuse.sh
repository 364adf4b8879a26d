#!/bin/sh
# The proofs are about one tracker's calls. This checks that an importer can't go around those, by
# copying a tracker, interrupting a call or changing its logbook.
set -eu

program=tmp/misuse.stet
mkdir -p tmp
trap 'rm -f "$program"' EXIT

# Checks an importer's program that has the given line in it.
check() {
  cat > "$program" <<END
import deferred { Flight, Grace, Thresholds, Totals, Tracker }
import runs
import tasks
import time { Date }

fn main() {
  runs.keeping(() => {
    day = Date { year: 2027, month: 1, day: 7 }
    flight = Flight { hours: 1, cycles: 1, day }
    var tracker = Tracker.new("N101", Totals { hours: 0, cycles: 0, day })
    _ = tracker.defer("a", Thresholds { hours: 1 }, _ => {}, Grace { hours: 1 })
    $1
    _ = tracker.add_flight(flight)
  })
}
END
  stet check "$program" 2>&1
}

# Takes the error that's expected, and the line.
refused() {
  if output=$(check "$2") || ! echo "$output" | grep -q "error: $1:"; then
    printf 'Expected %s for: %s\n%s\n' "$1" "$2" "$output"
    exit 1
  fi
}

check 'tracker.extend("a", Grace { hours: 1 })'

# A second tracker would run the action again.
refused unmet-trait 'var twin = copy tracker; _ = twin.add_flight(flight)'

# While a flight's actions run, some steps have fired and are still waiting for their turn. Another
# task mustn't see the tracker then, and nor must code that carries on after an action's panic.
refused edit-overlap '_ = tasks.all(() => tracker.add_flight(flight), () => tracker.advance_to(day))'
refused capture-edited '_ = tasks.isolated(() => tracker.advance_to(day))'

# A changed logbook could be restored, with a step fired and its action never run.
# An importer can't make a plan either, so a panic stands in for one.
book='var book = copy tracker.logbook'
refused not-public "$book; _ = book.move_to(book.totals)"
refused not-public "$book; book.defer(\"b\", panic(\"a plan\"))"
refused not-public "$book; _ = book.sign_off(\"a\", deferred.SignOff { done_at: book.totals, is_final: true }, none)"
refused not-public "$book; book.withdraw_sign_off(\"a\", panic(\"a plan\"))"
refused private-field "$book; book.totals.cycles = 0"
refused private-field "$book; book.steps.clear()"
refused private-field "$book; tracker.logbook = book"
refused private-field 'tracker.follow_ups.clear()'
