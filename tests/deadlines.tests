// Calls a tracker from a task that has been canceled or is past its deadline, on simulated time.

import deferred { Crossing, Flight, FollowUp, Grounding, Logbook, Thresholds, Totals, Tracker }
import runs
import sim
import tasks
import ../helpers { date }

// Records the requests that reach a system. A port's own `calls` also has those that never left.
port Inbox {
  receive(crossing: Crossing)
}

shared type FakeInbox { received: List<Crossing> = [] }

FakeInbox is Inbox {
  fn receive(edit self, crossing: Crossing) { @received.push(crossing) }
}

// A system that works, and takes two seconds to answer.
type SteadySystem {}

SteadySystem is Grounding {
  fn ground(self, crossing: Crossing, _why: Str) -> Grounding.ground {
    Inbox.receive(crossing)
    if tasks.sleep(2s) is :woke { :grounded } else { :canceled }
  }
}

with Inbox = FakeInbox {}, Grounding = SteadySystem {}

const start = Totals { hours: 0, cycles: 0, day: date("2027-01-07") }
const flight = Flight { hours: 1, cycles: 1, day: date("2027-01-08") }

fn ground(_id: Str) -> FollowUp { deferred.ground_tail("The spar is time-expired") }

// Gives the flight to each aircraft that hasn't had it, as a nightly job would.
fn log_flights(edit fleet: List<Logbook>) {
  for edit logbook in fleet {
    if logbook.totals != start { continue }
    logbook = runs.keeping(() => {
      var tracker = Tracker.restore(logbook, ground)
      _ = tracker.add_flight(flight) catch _ {}
      tracker.logbook
    })
  }
}

test "a job that runs out of time partway through a fleet loses no grounding" {
  sim.set_max_delay(0ms)
  tails = List.filled_by(8, number => "N10{number}")
  var fleet = tails.map(tail => runs.keeping(() => {
    var tracker = Tracker.new(tail, start)
    _ = tracker.defer("replace", Thresholds { cycles: 1 }, ground("replace"))
    tracker.logbook
  }))

  tasks.limit_waits(3s, () => log_flights(edit fleet))
  log_flights(edit fleet)
  expect Inbox.received.map(crossing => crossing.tail) == tails
  expect fleet.all(logbook => logbook.failed_steps().is_empty())
}
