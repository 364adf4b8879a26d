// The terms that claims use of a logbook. They repeat some of its code on purpose, so that a slip
// there can't change them too.

part of logbook

// ---- One step

internal spec fn Logbook.is_due_at(self, id: Str, totals: Totals) -> Bool {
  @steps.get(id) is some(step) and step.is_due_at(totals)
}

internal spec fn Logbook.is_urgent(self, id: Str) -> Bool {
  @steps.get(id) is some(step) and step.is_urgent
}

internal spec fn Logbook.has_sign_off(self, id: Str) -> Bool {
  @steps.get(id) is some(step) and step.sign_off is not none
}

// Whether the step isn't signed off, and is either waiting or repeating.
internal spec fn Logbook.must_keep_action(self, id: Str) -> Bool {
  @steps.get(id) is some(step)
    and step.sign_off is none
    and (step.fired_at is none or step.repeat is not none)
}

// Whether the step has fired, and has neither a failure nor a sign-off.
internal spec fn Logbook.may_run_action(self, id: Str) -> Bool {
  @steps.get(id) is some(step)
    and step.fired_at is not none
    and step.failure is none
    and step.sign_off is none
}

// ---- What changes keep

// It's the same aircraft, no total has gone down, and no step, firing, failure, extension or
// sign-off has been lost or changed.
internal spec fn Logbook.keeps_history_of(self, before: Logbook) -> Bool {
  @tail == before.tail
    and @totals.is_at_least(before.totals)
    and every id, step in before.steps { @steps.has(id) and @steps[id].keeps_history_of(step) }
}

// Whether each repeating inspection has exactly one step that either isn't signed off or was signed
// off as final.
internal spec fn Logbook.keeps_each_repeat(self) -> Bool {
  (every id, step in @steps {
    @steps.get(step.first_id(id)) is some(first) and first.origin is none
  })
    and (every id, step in @steps {
      if step.repeat is not none {
        any other: Text { @is_last_of(step.first_id(id), other) }
      }
    })
    and every first_id: Text {
      every id: Text {
        every other: Text {
          if @is_last_of(first_id, id) and @is_last_of(first_id, other) { other == id }
        }
      }
    }
}

// Whether `id` is a step of this repeating inspection that has deferred no next step.
spec fn Logbook.is_last_of(self, first_id: Str, id: Str) -> Bool {
  @steps.get(id) is some(step)
    and step.repeat is not none
    and step.first_id(id) == first_id
    and (if step.sign_off is some(sign_off) { sign_off.is_final })
}

// Whether the totals and every other step are as they were in `before`.
internal spec fn Logbook.changed_only(self, id: Str, before: Logbook) -> Bool {
  @totals == before.totals
    and every other: Text { other == id or @steps.get(other) == before.steps.get(other) }
}

// ---- Deferring

// Whether the step is as it was given to `defer`, and has fired just if it's already due.
internal spec fn Logbook.has_new_step(
  self,
  id: Str,
  due: Thresholds,
  margin: Grace,
  is_urgent: Bool,
  repeat: Intervals?,
) -> Bool {
  @steps.get(id) is some(step)
    and step.original == due
    and step.margin == margin
    and step.is_urgent == is_urgent
    and step.repeat == repeat
    and step.origin is none
    and step.thresholds == due
    and step.sign_off is none
    and step.fired_at == if due.is_ahead_of(@totals) { none } else { some(@totals) }
}

// ---- Signing off

// Whether this is `before` with one step signed off, the next step added if there's to be one,
// and no other change.
internal spec fn Logbook.is_signed_off_from(
  self,
  before: Logbook,
  id: Str,
  sign_off: SignOff,
  next_id: Text?,
) -> Bool {
  before.steps.get(id) is some(was)
    and @totals == before.totals
    and @steps.has(id)
    and @steps[id].is_sign_off_of(was, sign_off)
    and (every other: Text {
      other == id or other == next_id or @steps.get(other) == before.steps.get(other)
    })
    and (next_id is not none) == (was.repeat is not none and not sign_off.is_final)
    and if next_id is some(new_id) {
      before.is_lowest_unused(new_id, was.first_id(id))
        and @steps.get(new_id) is some(next)
        and next.is_repeat_of(was, id, sign_off.done_at)
        and next.fired_at == if next.thresholds.is_ahead_of(@totals) { none } else { some(@totals) }
    }
}

// Whether `id` is `first_id` with the lowest number from 2 up that no step has.
internal spec fn Logbook.is_lowest_unused(self, id: Str, first_id: Str) -> Bool {
  not @steps.has(id) and any number: Int {
    number >= 2
      and id == numbered(first_id, number)
      and every lower in 2..number { @steps.has(numbered(first_id, lower)) }
  }
}

// ---- Withdrawing

// The first reason in README.md's list that applies, apart from a lack of time.
internal spec fn Logbook.refusal_to_withdraw(self, id: Str) -> WithdrawRefusal? {
  step = @steps.get(id) else return :unknown_step
  if step.sign_off is none { return :not_signed_off }

  match @next_step(id) {
    none if step.repeat is not none and step.sign_off?.is_final == false => :next_step_missing
    some(next) if next.fired_at is not none => :next_step_fired
    some(next) if next.thresholds != next.original => :next_step_extended
    some(next) if next.sign_off is not none => if next.thresholds.is_ahead_of(@totals) {
      :next_step_signed_off
    } else {
      :next_step_came_due
    }
    else => none
  }
}

// Whether this is `before` with one sign-off withdrawn, the step that it deferred taken out, and no
// other change.
internal spec fn Logbook.is_withdrawn_from(self, before: Logbook, id: Str) -> Bool {
  before.steps.get(id) is some(was)
    and @tail == before.tail
    and @totals == before.totals
    and @steps.has(id)
    and @steps[id].is_withdrawal_of(was, @totals)
    and every other: Text {
      if before.is_next_step(other, id) {
        not @steps.has(other)
      } else {
        other == id or @steps.get(other) == before.steps.get(other)
      }
    }
}

internal spec fn Logbook.ids_without_next_step(self, id: Str) -> [Text] {
  @steps.keys().filter(other => not @is_next_step(other, id))
}

// Whether any other step that has changed or left is of this inspection, and nothing had happened
// to it.
internal spec fn Logbook.lost_only_untouched_repeats_of(self, id: Str, before: Logbook) -> Bool {
  every other, step in before.steps {
    other == id
      or @steps.get(other) == step
      or (before.steps.get(id) is some(own)
        and step.first_id(other) == own.first_id(id)
        and step.fired_at is none
        and step.thresholds == step.original
        and step.sign_off is none)
  }
}

// The step that the sign-off of `id` deferred, if it's in the logbook.
internal spec fn Logbook.next_step(self, id: Str) -> Step? {
  claim every other, step in @steps {
    if @is_next_step(other, id) { result == step }
  }

  @steps.get(try @steps.keys().first_where(other => @is_next_step(other, id)))
}

// Whether `next_id` is the step that the sign-off of `id` deferred.
spec fn Logbook.is_next_step(self, next_id: Str, id: Str) -> Bool {
  @steps.get(id) is some(step)
    and step.repeat is not none
    and step.sign_off is some(SignOff { done_at, is_final: false })
    and @is_repeat_after(next_id, id, Origin { first_step: step.first_id(id), done_at })
}

// Whether `next_id` has the lowest number of the repeats that have this origin and come after `id`.
spec fn Logbook.is_repeat_after(self, next_id: Str, id: Str, origin: Origin) -> Bool {
  @steps.get(next_id) is some(next)
    and next.origin == origin
    and is_numbered_before(id, next_id)
    and every other, step in @steps {
      if step.origin == origin and is_numbered_before(id, other) {
        other == next_id or is_numbered_before(next_id, other)
      }
    }
}

spec fn Logbook.has_repeat_after(self, id: Str, origin: Origin) -> Bool {
  any other, step in @steps { step.origin == origin and is_numbered_before(id, other) }
}

// ---- Flights and days

// Whether these are the steps that there were before, with just the ones that are now due fired.
internal spec fn Logbook.is_advanced_from(self, before: Logbook) -> Bool {
  (every id: Text { @steps.has(id) == before.steps.has(id) }) and every id, step in before.steps {
    @steps.has(id) and @steps[id].is_advance_of(step, @totals)
  }
}

// The urgent steps that are due and then the ordinary ones, each in the order that they were
// deferred.
internal spec fn Logbook.firing_order(self, totals: Totals) -> [Text] {
  @due_steps(totals, is_urgent: true) + @due_steps(totals, is_urgent: false)
}

spec fn Logbook.due_steps(self, totals: Totals, is_urgent: Bool) -> [Text] {
  @steps.keys().filter(id => @is_due_at(id, totals) and @is_urgent(id) == is_urgent)
}

// Whether this is `before`, apart from the failures of these steps.
internal spec fn Logbook.differs_only_in_failures_of(self, ids: [Text], before: Logbook) -> Bool {
  @tail == before.tail
    and @totals == before.totals
    and @is_advanced_from(before)
    and every id, step in before.steps { ids.has(id) or @steps[id].failure == step.failure }
}
