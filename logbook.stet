// One aircraft's totals and steps. A logbook is plain data: it decides which steps fire, and runs
// nothing. The methods that change it are internal, so that an importer can't fire a step without
// running its action.

import json { Json }
import ./step { ExtendRefusal, Origin, SignOff, SignOffRefusal, Step, WithdrawRefusal }
import ./thresholds { Grace, Intervals, Thresholds }
import ./totals { Totals }

pub type Logbook {
  pub readonly tail: Text,
  pub readonly totals: Totals,
  // By id, in the order that they were deferred. A step stays here once it has fired or is signed
  // off, so that its id can't be deferred again. A repeat leaves if the sign-off that deferred it
  // is withdrawn.
  pub readonly steps: Map<Text, Step>,
}
  // No step is left waiting once the aircraft has reached one of its thresholds.
  claim every _, step in @steps { not step.is_due_at(@totals) }
  // No step has fired at totals that are still to come, which would keep its action from running.
  claim every _, step in @steps {
    if step.fired_at is some(then) { @totals.is_at_least(then) }
  }
  // No work is signed off before the aircraft has got that far.
  claim every _, step in @steps {
    if step.sign_off is some(sign_off) { @totals.is_at_least(sign_off.done_at) }
  }
  claim every _, step in @steps {
    if step.origin is some(origin) { @totals.is_at_least(origin.done_at) }
  }
  claim every method except [withdraw_sign_off] { @keeps_history_of(old self) }
  // No repeat is forgotten or doubled. Testing this on each read would compare every pair of steps.
  claim every method {
    if (old self).keeps_each_repeat() { @keeps_each_repeat() }
  }

// Reading tests the claims above and Step's, so a saved logbook that breaks one is rejected.
pub Logbook is Json { is_saved = true }

// No logbook is rejected or changed by being saved and read again.
pub proof fn reads_back(logbook: Logbook) {
  claim if json.encode(logbook) returns saved and json.try_decode<Logbook>(saved) returns again {
    identical(again, some(logbook))
  }

  claim if json.encode(logbook) returns saved {
    json.decode_saved<Logbook>(saved) returns again and identical(again, logbook)
  }

  proof maps_go_by_entries()
}

pub type DeferRefusal = duplicate_id | no_threshold | bad_repeat

DeferRefusal is Shown {
  fn text(self) -> Text {
    match self {
      :duplicate_id => "the aircraft already has a step with that id"
      :no_threshold => "the step has no threshold, so it would never be due"
      :bad_repeat => "a repeat needs at least one interval, and none may be 0"
    }
  }
}

internal fn Logbook.new(tail: Str, totals: Totals) -> Logbook {
  Logbook { tail, totals, steps: Map() }
}

// Code that runs actions looks its steps up here. An importer's release checks that code again
// without the claims, and would reject an index whose proof needs them.
internal fn Logbook.step(self, id: Str) -> read Step {
  proved require @steps.has(id)

  @steps[id]
}

// Deferring, signing off and withdrawing each take two calls, since the tracker has to check for
// time after it knows that a step would fire, and before anything has changed. A `plan_…` method
// refuses or decides, and changes nothing. Its partner carries that very plan out, as its `proved
// require` makes sure, and decides nothing again.
internal data Plan {
  // The new step, the next step or the withdrawn one, as it's to be stored.
  step: Step,
  // Whether it's this call that fires it.
  fires: Bool,
  // The step that a withdrawal takes out.
  removed_id: Text? = none,
}

// A step that's already due fires at once. Refusing it would leave it without its follow-up.
fn Logbook.plan_to_store(self, take step: Step) -> Plan {
  fires = step.fire_if_due(@totals)
  Plan { step, fires }
}

// Plans a new step, or fails with the first reason that there is to refuse it.
internal fn Logbook.plan_defer(
  self,
  id: Str,
  due: Thresholds,
  margin: Grace,
  is_urgent: Bool = false,
  repeat: Intervals? = none,
) -> Plan fails DeferRefusal {
  claim fails
    == (@steps.has(id)
      or due == Thresholds {}
      or (repeat is some(intervals) and not intervals.are_positive()))

  if @steps.has(id) { fail :duplicate_id }
  if due.is_empty() { fail :no_threshold }
  if repeat is some(intervals) and not intervals.can_repeat() { fail :bad_repeat }
  @plan_to_store(Step.new(due, margin, is_urgent, repeat))
}

internal fn Logbook.defer(edit self, id: Str, plan: Plan) {
  spec new = plan.step

  proved require @plan_defer(id, new.original, new.margin, new.is_urgent, new.repeat) returns plan
  claim @has_new_step(id, new.original, new.margin, new.is_urgent, new.repeat)
  claim plan.fires == @steps[id].has_fired()
  claim @changed_only(id, old self)

  @steps[id] = plan.step
}

internal fn Logbook.extend(edit self, id: Str, grace: Grace) fails ExtendRefusal {
  claim succeeds == ((old @steps).get(id) is some(step) and step.may_extend_by(grace))
  claim if fails { identical(self, old self) }
  claim if succeeds { @steps[id].is_extension_of((old @steps)[id], grace) }
  claim @changed_only(id, old self)

  edit step = @steps.get(id) else fail :unknown_step
  step.extend(grace)
}

// Plans the step that this sign-off would defer, if any, or fails with the first reason that there
// is to refuse it.
internal fn Logbook.plan_sign_off(self, id: Str, sign_off: SignOff) -> Plan? fails SignOffRefusal {
  step = @steps.get(id) else fail :unknown_step
  if step.is_signed_off() { fail :already_signed_off }
  if @totals.is_behind(sign_off.done_at) { fail :ahead_of_tracker }
  if step.origin is some(origin) and sign_off.done_at.is_behind(origin.done_at) {
    fail :behind_last_sign_off
  }

  @plan_to_store(try step.next(id, sign_off))
}

// Signs a step off. If that defers a next step, it returns its id.
internal fn Logbook.sign_off(edit self, id: Str, sign_off: SignOff, plan: Plan?) -> Text? {
  proved require @plan_sign_off(id, sign_off) returns plan
  claim @is_signed_off_from(old self, id, sign_off, result)
  claim if result is some(next_id) { @steps[next_id].failure is none }

  @steps[id].note_sign_off(sign_off)
  next = try plan
  next_id = @unused_id(@steps[id].first_id(id))
  @steps[next_id] = next.step
  next_id
}

// Numbers a repeat. Any number may be taken, since a planner can give a step such an id too.
fn Logbook.unused_id(self, first_id: Str) -> Text {
  claim @is_lowest_unused(result, first_id)

  var number = 2
  while @steps.has(numbered(first_id, number)) { number += 1 }
  numbered(first_id, number)
}

fn numbered(first_id: Str, number: Int) -> Text { "{first_id} #{number}" }

// Plans a step without its sign-off, or fails with the first reason that there is to refuse that.
// The step fires if the aircraft reached one of its thresholds while it was signed off.
internal fn Logbook.plan_withdrawal(self, id: Str) -> Plan fails WithdrawRefusal {
  claim match @refusal_to_withdraw(id) {
    some(reason) => fails WithdrawRefusal(given) and given == reason
    none => succeeds
  }

  claim if succeeds {
    result.step.is_withdrawal_of(@steps[id], @totals)
      and result.step.failure == @steps[id].failure
      and result.fires == @steps[id].is_due_ignoring_sign_off(@totals)
      and every other: Text { @is_next_step(other, id) == (result.removed_id == other) }
  }

  removed_id = @check_withdrawal(id)
  var step = @steps[id]
  step.withdraw_sign_off()
  Plan { ..@plan_to_store(step), removed_id }
}

// Returns the id of the step that would leave with this step's sign-off, if any, or fails with the
// first reason that there is to refuse the withdrawal.
fn Logbook.check_withdrawal(self, id: Str) -> Text? fails WithdrawRefusal {
  claim if succeeds {
    every other: Text { @is_next_step(other, id) == (result == other) }
  }

  step = @steps.get(id) else fail :unknown_step
  sign_off = step.sign_off else fail :not_signed_off
  if step.repeat is none or sign_off.is_final { return none }

  origin = Origin { first_step: step.first_id(id), done_at: sign_off.done_at }
  next_id = @repeat_after(id, origin) else fail :next_step_missing
  next = @steps[next_id]

  // Another sign-off would bring its id back, to fire or be extended a second time. These three
  // come first because they're for good, so nobody withdraws the next step's sign-off in vain.
  if next.has_fired() { fail :next_step_fired }
  if next.is_extended() { fail :next_step_extended }

  // Only its own sign-off has kept it from firing, so it would fire if that were withdrawn.
  if next.thresholds.is_crossed_by(@totals) { fail :next_step_came_due }
  if next.is_signed_off() { fail :next_step_signed_off }
  next_id
}

// Finds the repeat with this origin that comes next after `id`. Sign-offs at the same totals give
// several repeats one origin, so their numbers decide. The logbook's order would tell too, but not
// after a store has sorted the keys of its JSON.
fn Logbook.repeat_after(self, id: Str, origin: Origin) -> Text? {
  claim match result {
    some(next_id) => @is_repeat_after(next_id, id, origin)
    none => not @has_repeat_after(id, origin)
  }

  var next_id: Text? = none
  for other, step in @steps {
    if step.origin != origin or not is_numbered_before(id, other) { continue }
    if next_id is some(lowest) and is_numbered_before(lowest, other) { continue }
    next_id = other
  }

  next_id
}

// Compares two ids of one inspection, whose order is "A", "A #2" and on to "A #9" and "A #10".
fn is_numbered_before(id: Str, other: Str) -> Bool {
  id.size < other.size or (id.size == other.size and id < other)
}

// Withdraws a step's sign-off, and takes out any step that it deferred.
internal fn Logbook.withdraw_sign_off(edit self, id: Str, plan: Plan) {
  proved require @plan_withdrawal(id) returns plan
  claim @is_withdrawn_from(old self, id)
  claim plan.fires == (old @steps)[id].is_due_ignoring_sign_off(@totals)
  claim @steps[id].failure == (old @steps)[id].failure
  claim @steps.keys() == (old self).ids_without_next_step(id)

  // `swap_remove` would change the order of the other steps.
  if plan.removed_id is some(next_id) {
    @steps.retain((other, _) => other != next_id)
    prove @steps.keys() == (old @steps).keys().filter(other => other != next_id)
  }

  prove @steps.keys() == (old self).ids_without_next_step(id)
  @steps[id] = plan.step
  proof withdrawals_keep_repeats(old self, self, id)
}

// Takes the aircraft to these totals. Returns the ids of the steps that they fired, in the order
// that their actions are to run.
internal fn Logbook.move_to(edit self, totals: Totals) -> List<Text> {
  proved require totals.is_at_least(@totals)
  claim @totals == totals
  claim @is_advanced_from(old self)
  claim every id, step in old @steps { @steps[id].failure == step.failure }
  claim every id: Text {
    result.count(each => each == id) == if (old self).is_due_at(id, totals) { 1 } else { 0 }
  }

  claim result == (old self).firing_order(totals)
  claim every id in result { @may_run_action(id) }

  // No urgent step comes after an ordinary one.
  claim every at in 0..result.size {
    every later in at..result.size {
      if (old self).is_urgent(result[later]) { (old self).is_urgent(result[at]) }
    }
  }

  @totals = totals
  var urgent = List<Text>(), ordinary = List<Text>()
  for id, edit step in @steps {
    invariant every other: Text {
      urgent.count(each => each == other) + ordinary.count(each => each == other)
        == if not _rest.has(other) and (old self).is_due_at(other, @totals) { 1 } else { 0 }
    }

    if not step.fire_if_due(@totals) { continue }
    if step.is_urgent { urgent.push(id) } else { ordinary.push(id) }
  }

  prove urgent == (old self).due_steps(totals, is_urgent: true)
  prove ordinary == (old self).due_steps(totals, is_urgent: false)
  proof flights_keep_repeats(old self, self)
  urgent + ordinary
}

// Does the same for totals that are known to make no step due, and so needn't look at the steps.
internal fn Logbook.move_without_firing(edit self, totals: Totals) {
  proved require totals.is_at_least(@totals) and not @would_fire_any(totals)
  claim @totals == totals
  claim @is_advanced_from(old self)

  @totals = totals
}

internal fn Logbook.would_fire_any(self, totals: Totals) -> Bool {
  claim result == any id: Text { @is_due_at(id, totals) }

  @steps.any((_, step) => step.would_fire(totals))
}

internal fn Logbook.note_failure(edit self, id: Str, reason: Str) {
  proved require @steps.get(id) is some(step) and step.has_fired() and step.failure is none
  claim @steps[id].failure == reason
  claim @changed_only(id, old self)

  @steps[id].note_failure(reason)
}

// Returns the ids of the steps whose actions failed and that aren't signed off, which someone has
// to follow up by hand.
pub fn Logbook.failed_steps(self) -> List<Text> {
  claim every id: Text {
    result.has(id)
      == (@steps.get(id) is some(step) and step.failure is not none and step.sign_off is none)
  }

  @steps.filter_map((id, step) => if step.failure is none or step.is_signed_off() {
    none
  } else {
    id
  })
}

internal spec fn Logbook.changed_only(self, id: Str, before: Logbook) -> Bool {
  @totals == before.totals
    and every other: Text { other == id or @steps.get(other) == before.steps.get(other) }
}

internal spec fn Logbook.has_new_step(
  self,
  id: Str,
  due: Thresholds,
  margin: Grace,
  is_urgent: Bool,
  repeat: Intervals?,
) -> Bool {
  @steps.get(id) is some(step)
    and step.original == due
    and step.margin == margin
    and step.is_urgent == is_urgent
    and step.repeat == repeat
    and step.origin is none
    and step.thresholds == due
    and step.sign_off is none
    and step.fired_at == if due.is_ahead_of(@totals) { none } else { some(@totals) }
}

// Whether this is `before` with one step signed off, the next step added if there's to be one,
// and no other change.
internal spec fn Logbook.is_signed_off_from(
  self,
  before: Logbook,
  id: Str,
  sign_off: SignOff,
  next_id: Text?,
) -> Bool {
  before.steps.get(id) is some(was)
    and @totals == before.totals
    and @steps.has(id)
    and @steps[id].is_sign_off_of(was, sign_off)
    and (every other: Text {
      other == id or other == next_id or @steps.get(other) == before.steps.get(other)
    })
    and (next_id is not none) == (was.repeat is not none and not sign_off.is_final)
    and if next_id is some(new_id) {
      before.is_lowest_unused(new_id, was.first_id(id))
        and @steps.get(new_id) is some(next)
        and next.is_repeat_of(was, id, sign_off.done_at)
        and next.fired_at == if next.thresholds.is_ahead_of(@totals) { none } else { some(@totals) }
    }
}

// Whether this is `before` with one sign-off withdrawn, the step that it deferred taken out, and no
// other change.
internal spec fn Logbook.is_withdrawn_from(self, before: Logbook, id: Str) -> Bool {
  before.steps.get(id) is some(was)
    and @tail == before.tail
    and @totals == before.totals
    and @steps.has(id)
    and @steps[id].is_withdrawal_of(was, @totals)
    and every other: Text {
      if before.is_next_step(other, id) {
        not @steps.has(other)
      } else {
        other == id or @steps.get(other) == before.steps.get(other)
      }
    }
}

internal spec fn Logbook.ids_without_next_step(self, id: Str) -> [Text] {
  @steps.keys().filter(other => not @is_next_step(other, id))
}

// Whether any other step that has changed or left is of this inspection, and nothing had happened
// to it.
internal spec fn Logbook.lost_only_untouched_repeats_of(self, id: Str, before: Logbook) -> Bool {
  every other, step in before.steps {
    other == id
      or @steps.get(other) == step
      or (before.steps.get(id) is some(own)
        and step.first_id(other) == own.first_id(id)
        and step.fired_at is none
        and step.thresholds == step.original
        and step.sign_off is none)
  }
}

// The first reason in README.md's list that applies, apart from a lack of time.
internal spec fn Logbook.refusal_to_withdraw(self, id: Str) -> WithdrawRefusal? {
  step = @steps.get(id) else return :unknown_step
  if step.sign_off is none { return :not_signed_off }

  match @next_step(id) {
    none if step.repeat is not none and step.sign_off?.is_final == false => :next_step_missing
    some(next) if next.fired_at is not none => :next_step_fired
    some(next) if next.thresholds != next.original => :next_step_extended
    some(next) if next.sign_off is not none => if next.thresholds.is_ahead_of(@totals) {
      :next_step_signed_off
    } else {
      :next_step_came_due
    }
    else => none
  }
}

// The step that the sign-off of `id` deferred, if it's in the logbook.
internal spec fn Logbook.next_step(self, id: Str) -> Step? {
  claim every other, step in @steps {
    if @is_next_step(other, id) { result == step }
  }

  @steps.get(try @steps.keys().first_where(other => @is_next_step(other, id)))
}

// Whether `next_id` is the step that the sign-off of `id` deferred.
spec fn Logbook.is_next_step(self, next_id: Str, id: Str) -> Bool {
  @steps.get(id) is some(step)
    and step.repeat is not none
    and step.sign_off is some(SignOff { done_at, is_final: false })
    and @is_repeat_after(next_id, id, Origin { first_step: step.first_id(id), done_at })
}

// Whether `next_id` has the lowest number of the repeats that have this origin and come after `id`.
spec fn Logbook.is_repeat_after(self, next_id: Str, id: Str, origin: Origin) -> Bool {
  @steps.get(next_id) is some(next)
    and next.origin == origin
    and is_numbered_before(id, next_id)
    and every other, step in @steps {
      if step.origin == origin and is_numbered_before(id, other) {
        other == next_id or is_numbered_before(next_id, other)
      }
    }
}

spec fn Logbook.has_repeat_after(self, id: Str, origin: Origin) -> Bool {
  any other, step in @steps { step.origin == origin and is_numbered_before(id, other) }
}

internal spec fn Logbook.is_lowest_unused(self, id: Str, first_id: Str) -> Bool {
  not @steps.has(id) and any number: Int {
    number >= 2
      and id == numbered(first_id, number)
      and every lower in 2..number { @steps.has(numbered(first_id, lower)) }
  }
}

// Whether these are the steps that there were before, with just the ones that are now due fired.
internal spec fn Logbook.is_advanced_from(self, before: Logbook) -> Bool {
  (every id: Text { @steps.has(id) == before.steps.has(id) }) and every id, step in before.steps {
    @steps.has(id) and @steps[id].is_advance_of(step, @totals)
  }
}

internal spec fn Logbook.is_due_at(self, id: Str, totals: Totals) -> Bool {
  @steps.get(id) is some(step) and step.is_due_at(totals)
}

// The urgent steps that are due and then the ordinary ones, each in the order that they were
// deferred.
internal spec fn Logbook.firing_order(self, totals: Totals) -> [Text] {
  @due_steps(totals, is_urgent: true) + @due_steps(totals, is_urgent: false)
}

spec fn Logbook.due_steps(self, totals: Totals, is_urgent: Bool) -> [Text] {
  @steps.keys().filter(id => @is_due_at(id, totals) and @is_urgent(id) == is_urgent)
}

// Whether the step isn't signed off, and is either waiting or repeating.
internal spec fn Logbook.must_keep_action(self, id: Str) -> Bool {
  @steps.get(id) is some(step)
    and step.sign_off is none
    and (step.fired_at is none or step.repeat is not none)
}

// Whether the step has fired, and has neither a failure nor a sign-off.
internal spec fn Logbook.may_run_action(self, id: Str) -> Bool {
  @steps.get(id) is some(step)
    and step.fired_at is not none
    and step.failure is none
    and step.sign_off is none
}

// Whether this is `before`, apart from the failures of these steps.
internal spec fn Logbook.differs_only_in_failures_of(self, ids: [Text], before: Logbook) -> Bool {
  @tail == before.tail
    and @totals == before.totals
    and @is_advanced_from(before)
    and every id, step in before.steps { ids.has(id) or @steps[id].failure == step.failure }
}

internal spec fn Logbook.has_sign_off(self, id: Str) -> Bool {
  @steps.get(id) is some(step) and step.sign_off is not none
}

internal spec fn Logbook.is_urgent(self, id: Str) -> Bool {
  @steps.get(id) is some(step) and step.is_urgent
}

// Whether each repeating inspection has exactly one step that either isn't signed off or was signed
// off as final.
internal spec fn Logbook.keeps_each_repeat(self) -> Bool {
  (every id, step in @steps {
    @steps.get(step.first_id(id)) is some(first) and first.origin is none
  })
    and (every id, step in @steps {
      if step.repeat is not none {
        any other: Text { @is_last_of(step.first_id(id), other) }
      }
    })
    and every first_id: Text {
      every id: Text {
        every other: Text {
          if @is_last_of(first_id, id) and @is_last_of(first_id, other) { other == id }
        }
      }
    }
}

// A flight changes nothing that says which step is an inspection's last.
internal proof fn flights_keep_repeats(before: Logbook, after: Logbook) {
  require after.is_advanced_from(before)
  claim if before.keeps_each_repeat() { after.keeps_each_repeat() }

  prove every first_id: Text {
    every id: Text {
      after.is_last_of(first_id, id) == before.is_last_of(first_id, id)
    }
  }
}

// A withdrawn step becomes its inspection's last, in place of the step that leaves.
proof fn withdrawals_keep_repeats(before: Logbook, after: Logbook, id: Str) {
  require after.is_withdrawn_from(before, id)
  require before.steps[id].sign_off is some(sign_off)
    and if before.steps[id].repeat is not none and not sign_off.is_final {
      any next_id, next in before.steps {
        before.is_next_step(next_id, id) and next.sign_off is none
      }
    }

  claim if before.keeps_each_repeat() { after.keeps_each_repeat() }

  if not before.keeps_each_repeat() { return }
  spec first = before.steps[id].first_id(id)
  prove every first_id: Text {
    every other: Text {
      after.is_last_of(first_id, other)
        == if first_id == first and before.steps[id].repeat is not none {
          other == id
        } else {
          before.is_last_of(first_id, other)
        }
    }
  }
}

spec fn Logbook.is_last_of(self, first_id: Str, id: Str) -> Bool {
  @steps.get(id) is some(step)
    and step.repeat is not none
    and step.first_id(id) == first_id
    and (if step.sign_off is some(sign_off) { sign_off.is_final })
}

// It's the same aircraft, no total has gone down, and no step, firing, failure, extension or
// sign-off has been lost or changed.
internal spec fn Logbook.keeps_history_of(self, before: Logbook) -> Bool {
  @tail == before.tail
    and @totals.is_at_least(before.totals)
    and every id, step in before.steps { @steps.has(id) and @steps[id].keeps_history_of(step) }
}
