#!/bin/sh
# Builds README.md's code for stopping into a program, and sends that a real signal.
set -eu

folder=tmp/stopping
mkdir -p "$folder"
trap 'rm -rf "$folder"' EXIT

{
  echo 'import deferred { Crossing, Flight, Grounding, Logbook, Thresholds, Totals, Tracker }'
  echo 'import runs'
  echo 'import time { Date }'
  sed -n '/^### Stopping$/,/^```$/p' README.md | sed '1,/^```stet/d; $d'
  cat <<'END'

type Hangar {}

Hangar is Grounding {
  fn ground(self, crossing: Crossing, _why: Str) -> Grounding.ground {
    if crossing.step == "G" { return :grounded }
    Log.line("hanging")
    if tasks.sleep(forever) is :woke { :grounded } else { :canceled }
  }
}

fn fly() {
  day = Date { year: 2027, month: 1, day: 7 }
  var tracker = Tracker.new("N101", Totals { hours: 1000, cycles: 500, day })
  for id in ["G", "H"] {
    _ = tracker.defer(id, Thresholds { cycles: 501 }, deferred.ground_tail("Why"), is_urgent: true)
  }

  _ = tracker.add_flight(Flight { hours: 1, cycles: 1, day: Date { ..day, day: 8 } })
  save(tracker.logbook, "logbook.json")
}

fn main() {
  with Grounding = Hangar {} { until_stopped(() => runs.keeping(fly)) }

  saved = json.decode_saved<Logbook>(io.read_text("logbook.json"))
  Console.print("{saved.totals.hours} {saved.totals.cycles} {saved.totals.day}")
  for id, step in saved.steps { Console.print("{id} {step.has_fired()} {step.failure else "done"}") }
}
END
} > "$folder/main.stet"
stet build "$folder/main.stet" --dev -o "$folder/program"

mkfifo "$folder/log"
(cd "$folder" && exec ./program > printed 2> log) &
exec 3< "$folder/log"
read -r _ <&3
kill -TERM $!
cat <&3
wait $!

diff - "$folder/printed" <<END
1001.0 501 2027-01-08
G true done
H true no clear answer, so the tail may or may not be grounded
END
