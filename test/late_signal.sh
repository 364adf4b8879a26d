#!/bin/sh
# When a signal reaches a task is up to the real runtime, so this sends one to a built program while
# it computes. The flight that it then adds has to be refused.
set -eu

folder=tmp/late_signal
mkdir -p "$folder"
trap 'rm -rf "$folder"' EXIT

cat > "$folder/main.stet" <<'END'
import deferred { Flight, Thresholds, Totals, Tracker }
import io
import runs
import sockets
import time { Date }

// Never waits, and ends a second and a half after the signal.
fn compute() {
  Log.line("computing")
  began = Clock.monotonic()
  while not io.exists("signaled") and Clock.monotonic() - began < 60s {}
  signaled = Clock.monotonic()
  while Clock.monotonic() - signaled < 1500ms {}
}

fn fly() {
  day = Date { year: 2027, month: 1, day: 7 }
  var tracker = Tracker.new("N101", Totals { hours: 1000, cycles: 500, day })
  _ = tracker.defer("W", Thresholds { cycles: 501 }, _ => Console.print("fired"))

  compute()
  _ = tracker.add_flight(Flight { hours: 1, cycles: 1, day }) catch e { Console.print("{e}") }
  _ = tracker.add_flight(Flight { hours: 1, cycles: 0, day })
  Console.print("{tracker.logbook.totals.hours} {tracker.logbook.totals.cycles}")
}

fn main() { _ = sockets.until_signal([:term], 60s, () => runs.keeping(fly)) }
END
stet build "$folder/main.stet" --dev -o "$folder/program"

mkfifo "$folder/log"
(cd "$folder" && exec ./program > printed 2> log) &
exec 3< "$folder/log"
read -r _ <&3
kill -TERM $!
touch "$folder/signaled"
cat <&3
wait $!

diff - "$folder/printed" <<END
there was no time left to run a follow-up, so nothing was changed
1001.0 500
END
