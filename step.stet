// One deferred step of a directive, without its action.

import ./thresholds { Thresholds }
import ./totals { Totals }

pub type Step {
  pub readonly thresholds: Thresholds,
  // The aircraft's totals when the step fired, or none while it's waiting.
  pub readonly fired_at: Totals? = none,
  // Why the step's action failed, if it did.
  pub readonly failure: Text? = none,
}
  claim if @failure is not none { @fired_at is not none }
  claim if @fired_at is some(totals) { not @thresholds.is_ahead_of(totals) }

internal fn Step.new(thresholds: Thresholds) -> Step { Step { thresholds } }

pub fn Step.has_fired(self) -> Bool { @fired_at is not none }

// Marks the step as fired if it's due, and returns whether this call did so.
internal fn Step.fire_if_due(edit self, totals: Totals) -> Bool {
  claim result == (old self).is_due_at(totals)
  claim @follows(old self, totals)

  if @has_fired() or not @thresholds.is_crossed_by(totals) { return false }
  @fired_at = totals
  true
}

internal fn Step.note_failure(edit self, reason: Str) {
  require @has_fired()

  @failure = reason
}

internal spec fn Step.is_due_at(self, totals: Totals) -> Bool {
  @fired_at is none and not @thresholds.is_ahead_of(totals)
}

// Whether this is what `before` becomes when the aircraft reaches `totals`.
internal spec fn Step.follows(self, before: Step, totals: Totals) -> Bool {
  @thresholds == before.thresholds
    and @failure == before.failure
    and @fired_at == if before.is_due_at(totals) { some(totals) } else { before.fired_at }
}

// What no change to a logbook may undo: a step that has fired stays as it was.
internal spec fn Step.continues(self, before: Step) -> Bool {
  if before.has_fired() {
    @fired_at == before.fired_at and @thresholds == before.thresholds
  }
}
