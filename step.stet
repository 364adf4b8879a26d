// One deferred step of a directive, without its action.

import json { Json }
import ./thresholds { Grace, Intervals, Thresholds }
import ./totals { Totals }

pub type Step {
  // What the directive says, and the most grace that it allows.
  pub readonly original: Thresholds,
  pub readonly margin: Grace,
  // A logbook that was saved without this mark has only ordinary steps.
  pub readonly is_urgent: Bool = false,
  pub readonly repeat: Intervals? = none,
  // This is none for a step that was given to `defer`.
  pub readonly origin: Origin? = none,
  // The thresholds in force. They differ from the original ones once the step has been extended.
  pub readonly thresholds: Thresholds,
  // The aircraft's totals when the step fired, or none if it hasn't.
  pub readonly fired_at: Totals? = none,
  // Why the step's action failed, if it did.
  pub readonly failure: Text? = none,
  // A step is waiting until it fires or is signed off.
  pub readonly sign_off: SignOff? = none,
}
  claim @original != Thresholds {}
  claim @thresholds.is_within(@original, @margin)
  claim if @fired_at is some(totals) { not @thresholds.is_ahead_of(totals) }
  claim if @failure is not none { @fired_at is not none }
  claim if @repeat is some(intervals) { intervals.are_positive() }
  // A repeat counts from when the work was last done, and not from when that was due.
  claim if @origin is some(origin) {
    @repeat is some(intervals) and @original.are_after(origin.done_at, intervals)
  }
  claim if @origin is some(origin) and @sign_off is some(sign_off) {
    sign_off.done_at.is_at_least(origin.done_at)
  }

pub Step is Json

// A planner's word that a step's work was done, and the aircraft's totals when it was. A final
// one ends a step's repeats.
pub data SignOff { done_at: Totals, is_final: Bool }

SignOff is Json

// Where a repeat came from: the id of its inspection's first step, and the totals of the sign-off
// that deferred it.
pub data Origin { first_step: Text, done_at: Totals }

Origin is Json

pub type SignOffRefusal =
  | unknown_step
  | already_signed_off
  | ahead_of_tracker
  | behind_last_sign_off
  | out_of_range

SignOffRefusal is Shown {
  fn text(self) -> Text {
    match self {
      :unknown_step => "the aircraft has no step with that id"
      :already_signed_off => "the step is already signed off"
      :ahead_of_tracker => "the hours, cycles or day are ahead of the tracker's"
      :behind_last_sign_off => "the hours, cycles or day are behind the last sign-off"
      :out_of_range => "a threshold of the next step would be out of range"
    }
  }
}

pub type WithdrawRefusal =
  | unknown_step
  | not_signed_off
  | next_step_missing
  | next_step_fired
  | next_step_extended
  | next_step_came_due
  | next_step_signed_off

WithdrawRefusal is Shown {
  fn text(self) -> Text {
    match self {
      :unknown_step => "the aircraft has no step with that id"
      :not_signed_off => "the step isn't signed off"
      :next_step_missing => "the step that the sign-off deferred isn't in the logbook"
      :next_step_fired => "the step that the sign-off deferred has already fired"
      :next_step_extended => "the step that the sign-off deferred has been extended"
      :next_step_came_due => "the step that the sign-off deferred came due while it was signed off"
      :next_step_signed_off => "the step that the sign-off deferred is signed off"
    }
  }
}

pub type ExtendRefusal =
  | unknown_step
  | signed_off
  | already_fired
  | already_extended
  | beyond_margin
  | moves_nothing
  | out_of_range

ExtendRefusal is Shown {
  fn text(self) -> Text {
    match self {
      :unknown_step => "the aircraft has no step with that id"
      :signed_off => "the step is signed off"
      :already_fired => "the step has already fired"
      :already_extended => "the step has already had its one extension"
      :beyond_margin => "the extension is more than the directive's margin"
      :moves_nothing => "the extension moves none of the step's thresholds"
      :out_of_range => "an extended threshold would be out of range"
    }
  }
}

internal fn Step.new(
  due: Thresholds,
  margin: Grace,
  is_urgent: Bool = false,
  repeat: Intervals? = none,
) -> Step {
  require not due.is_empty()
  require if repeat is some(intervals) { intervals.can_repeat() }

  Step { original: due, margin, is_urgent, repeat, thresholds: due }
}

pub fn Step.has_fired(self) -> Bool { @fired_at is not none }
pub fn Step.is_extended(self) -> Bool { @thresholds != @original }
pub fn Step.is_signed_off(self) -> Bool { @sign_off is not none }
pub fn Step.is_waiting(self) -> Bool { not @has_fired() and not @is_signed_off() }

// Takes this step's own id. The steps of a repeating inspection all give the same answer.
internal fn Step.first_id(self, id: Str) -> Text {
  claim result == match @origin {
    some(origin) => origin.first_step
    none => id
  }

  if @origin is some(origin) { origin.first_step } else { id }
}

// A repeating step's action is handed on when it's signed off, so it's kept after it has run.
internal fn Step.needs_action(self) -> Bool {
  @is_waiting() or (@repeat is not none and not @is_signed_off())
}

// Returns the step that this sign-off would defer, if any. `id` is this step's.
internal fn Step.next(self, id: Str, sign_off: SignOff) -> Step? fails SignOffRefusal {
  if sign_off.is_final { return none }
  Intervals { hours, cycles, calendar } = try @repeat
  due = Thresholds.after(sign_off.done_at, hours, cycles, calendar) catch _ { fail :out_of_range }
  origin = Origin { first_step: @first_id(id), done_at: sign_off.done_at }
  Step { ..Step.new(due, @margin, @is_urgent, @repeat), origin }
}

internal fn Step.would_fire(self, totals: Totals) -> Bool {
  // Every flight asks this of every step, so the sign-off is only read when it matters.
  not @has_fired() and @thresholds.is_crossed_by(totals) and not @is_signed_off()
}

// Marks the step as fired if it's due, and returns whether this call did so.
internal fn Step.fire_if_due(edit self, totals: Totals) -> Bool {
  claim result == (old self).is_due_at(totals)
  claim @is_advance_of(old self, totals) and @failure == old @failure

  if not @would_fire(totals) { return false }
  @fired_at = totals
  true
}

internal fn Step.extend(edit self, grace: Grace) fails ExtendRefusal {
  claim succeeds == (old self).may_extend_by(grace)
  claim if succeeds { @is_extension_of(old self, grace) } else { self == old self }

  if @is_signed_off() { fail :signed_off }
  if @has_fired() { fail :already_fired }
  if @is_extended() { fail :already_extended }
  if not grace.is_within(@margin) { fail :beyond_margin }
  moved = @original.moved_by(grace) else fail :out_of_range

  // A planner who gave hours to a step that has only a date would think that it had been extended.
  if moved == @original { fail :moves_nothing }
  @thresholds = moved
}

internal fn Step.note_failure(edit self, reason: Str) {
  require @has_fired() and @failure is none

  @failure = reason
}

internal fn Step.note_sign_off(edit self, sign_off: SignOff) {
  require not @is_signed_off()
  proved require if @origin is some(origin) { sign_off.done_at.is_at_least(origin.done_at) }

  @sign_off = sign_off
}

internal fn Step.withdraw_sign_off(edit self) { @sign_off = none }

// The rest are the terms that claims use. They repeat some of the code above on purpose, so that a
// slip there can't change them too.

// What `would_fire` has to answer.
internal spec fn Step.is_due_at(self, totals: Totals) -> Bool {
  @fired_at is none and @sign_off is none and not @thresholds.is_ahead_of(totals)
}

// Whether it would be due if any sign-off were withdrawn.
internal spec fn Step.is_due_ignoring_sign_off(self, totals: Totals) -> Bool {
  @fired_at is none and not @thresholds.is_ahead_of(totals)
}

// Whether this is what `before` becomes when the aircraft advances to `totals`: fired if it's due
// there.
internal spec fn Step.is_advance_of(self, before: Step, totals: Totals) -> Bool {
  @has_same_terms(before)
    and @thresholds == before.thresholds
    and @sign_off == before.sign_off
    and @fired_at == if before.is_due_at(totals) { some(totals) } else { before.fired_at }
}

internal spec fn Step.may_extend_by(self, grace: Grace) -> Bool {
  @fired_at is none
    and @sign_off is none
    and @thresholds == @original
    and grace.hours <= @margin.hours
    and grace.cycles <= @margin.cycles
    and grace.days <= @margin.days
    and @original.has_room_for(grace)
    and not @original.is_moved(@original, grace)
}

internal spec fn Step.is_extension_of(self, before: Step, grace: Grace) -> Bool {
  @has_same_terms(before)
    and @fired_at is none
    and @sign_off is none
    and @thresholds != @original
    and @thresholds.is_moved(@original, grace)
}

// Whether this is `before` with a sign-off, and no other change.
internal spec fn Step.is_sign_off_of(self, before: Step, sign_off: SignOff) -> Bool {
  @has_same_terms(before)
    and @thresholds == before.thresholds
    and @fired_at == before.fired_at
    and @failure == before.failure
    and @sign_off == sign_off
}

// Whether this is `before` without its sign-off, and fired if that left it due at `totals`.
internal spec fn Step.is_withdrawal_of(self, before: Step, totals: Totals) -> Bool {
  @has_same_terms(before)
    and @thresholds == before.thresholds
    and @sign_off is none
    and (if before.is_due_ignoring_sign_off(totals) {
      @fired_at == totals
    } else {
      @fired_at == before.fired_at and @failure == before.failure
    })
}

// Whether this is the step that's deferred when `before`, whose id is `before_id`, is signed off.
internal spec fn Step.is_repeat_of(self, before: Step, before_id: Str, done_at: Totals) -> Bool {
  before.repeat is some(intervals)
    and @original.are_after(done_at, intervals)
    and @thresholds == @original
    and @margin == before.margin
    and @is_urgent == before.is_urgent
    and @repeat == intervals
    and @origin == Origin { first_step: before.first_id(before_id), done_at }
    and @sign_off is none
}

// What no change to a logbook but a withdrawal may undo: the terms that the step was deferred on, a
// firing, a failure, an extension and a sign-off. A step that's signed off doesn't fire or move
// either.
internal spec fn Step.keeps_history_of(self, before: Step) -> Bool {
  @has_same_terms(before)
    and (if before.fired_at is not none { @fired_at == before.fired_at })
    and (if before.failure is not none { @failure == before.failure })
    and (if before.fired_at is not none or before.thresholds != before.original {
      @thresholds == before.thresholds
    })
    and (if before.sign_off is some(sign_off) {
      @sign_off == sign_off and @fired_at == before.fired_at and @thresholds == before.thresholds
    })
}

spec fn Step.has_same_terms(self, other: Step) -> Bool {
  @original == other.original
    and @margin == other.margin
    and @is_urgent == other.is_urgent
    and @repeat == other.repeat
    and @origin == other.origin
}
