// The terms that the claims in tracker.stet and running.stet use.

part of deferred

// Whether this names the aircraft, its totals, this step and the thresholds that are in force for
// it.
spec fn Crossing.is_of(self, id: Str, logbook: Logbook) -> Bool {
  logbook.steps.get(id) is some(step)
    and self == Crossing {
      tail: logbook.tail,
      step: id,
      thresholds: step.thresholds,
      totals: logbook.totals,
    }
}

// Whether this names the aircraft, a waiting step that its totals reach, and the thresholds that
// are in force for that step.
spec fn Crossing.is_due_in(self, logbook: Logbook) -> Bool {
  @tail == logbook.tail
    and logbook.is_due_at(@step, @totals)
    and @thresholds == logbook.steps[@step].thresholds
}

// Whether this is of an ordinary step, while an urgent one is due whose action hasn't run to its
// end.
spec fn Crossing.holds_up_urgent_step(self, logbook: Logbook) -> Bool {
  not logbook.is_urgent(@step) and any id: Text {
    logbook.is_urgent(id) and logbook.is_due_at(id, @totals) and not run_action(id) returned _
  }
}

spec fn Firing.is_recorded_in(self, logbook: Logbook) -> Bool {
  logbook.steps.get(@step) is some(step) and match @outcome {
    :done => step.failure is none
    :failed(reason) => step.failure == reason
  }
}

// Whether `firings` has just what `run_action` has returned, in order, and the logbook agrees.
spec fn reports_each_action(firings: [Firing], logbook: Logbook) -> Bool {
  run_action.calls.size == firings.size
    and (every at, firing in firings { run_action.calls[at].result == firing })
    and every firing in firings { firing.is_recorded_in(logbook) }
}

spec fn is_in_order(firings: [Firing], ids: [Text]) -> Bool {
  firings.size == ids.size and every at, firing in firings { firing.step == ids[at] }
}

// Whether just the steps that `after`'s totals make due have fired, and one action has run for each
// of those, and none for any other.
spec fn fired_each_due_step_once(before: Logbook, after: Logbook) -> Bool {
  after.is_advanced_from(before) and every id: Text {
    run_action(id).calls.size == if before.is_due_at(id, after.totals) { 1 } else { 0 }
  }
}

// Whether the urgent steps' actions ran and then the ordinary ones', and `firings` says how each
// ended.
spec fn reports_in_firing_order(firings: [Firing], before: Logbook, after: Logbook) -> Bool {
  reports_each_action(firings, after) and is_in_order(firings, before.firing_order(after.totals))
}

// Whether just these steps' actions have run, in this order, and the logbook has only gained their
// failures.
spec fn has_run_in_order(ids: [Text], firings: [Firing], before: Logbook, after: Logbook) -> Bool {
  reports_each_action(firings, after)
    and is_in_order(firings, ids)
    and (every id: Text { run_action(id).calls.size == ids.count(each => each == id) })
    and (every id in ids { run_action(id) returned _ })
    and after.differs_only_in_failures_of(ids, before)
}
