import deferred { Crossing, Grounding, WorkOrders }
import sim
import tasks
import ./tracker_helpers { deliver }

// Provides either port, and puts each request in the Inbox. It only refuses in a simulation.
pub data SlowSystem {
  // How long it works on a request. It gives up if its caller does.
  work_time: Duration = 0s,
  // How long its answer then takes to arrive.
  answer_time: Duration = 0s,
  // The steps whose requests it never finishes.
  hangs_on: List<Text> = [],
}

pub SlowSystem is WorkOrders {
  fn open(self, crossing: Crossing, _task: Str) -> WorkOrders.open {
    deliver(crossing)
    if sim.should_fail("open") { return :not_opened("no hangar") }
    if @finishes(crossing) { :opened } else { :canceled }
  }
}

pub SlowSystem is Grounding {
  fn ground(self, crossing: Crossing, _why: Str) -> Grounding.ground {
    deliver(crossing)
    if sim.should_fail("ground") { return :not_grounded("unknown tail") }
    if @finishes(crossing) { :grounded } else { :canceled }
  }
}

fn SlowSystem.finishes(self, crossing: Crossing) -> Bool {
  time = if @hangs_on.has(crossing.step) { forever } else { @work_time }
  if time > 0s and tasks.sleep(time) is not :woke { return false }
  if @answer_time > 0s { Sim.delay(@answer_time.ms()) }
  true
}
