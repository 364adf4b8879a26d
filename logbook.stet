// One aircraft's totals and steps. A logbook is plain data: it decides which steps fire, and runs
// nothing. The methods that change it are internal, so that an importer can't fire a step without
// running its action.

import json { Json }
import ./step { ExtendRefusal, Origin, SignOff, SignOffRefusal, Step, WithdrawRefusal }
import ./thresholds { Grace, Intervals, Thresholds }
import ./totals { Totals }

part logbook_specs, logbook_proofs

pub type Logbook {
  pub readonly tail: Text,
  pub readonly totals: Totals,
  // By id, in the order that they were deferred. A step stays here once it has fired or is signed
  // off, so that its id can't be deferred again. A repeat leaves if the sign-off that deferred it
  // is withdrawn.
  pub readonly steps: Map<Text, Step>,
}
  // No step is left waiting once the aircraft has reached one of its thresholds.
  claim every _, step in @steps { not step.is_due_at(@totals) }
  // No step has fired at totals that are still to come, which would keep its action from running.
  claim every _, step in @steps {
    if step.fired_at is some(then) { @totals.is_at_least(then) }
  }
  // No work is signed off before the aircraft has got that far.
  claim every _, step in @steps {
    if step.sign_off is some(sign_off) { @totals.is_at_least(sign_off.done_at) }
  }
  claim every _, step in @steps {
    if step.origin is some(origin) { @totals.is_at_least(origin.done_at) }
  }
  claim every method except [withdraw_sign_off] { @keeps_history_of(old self) }
  // No repeat is forgotten or doubled. Testing this on each read would compare every pair of steps.
  claim every method {
    if (old self).keeps_each_repeat() { @keeps_each_repeat() }
  }

// Reading tests the claims above and Step's, so a saved logbook that breaks one is rejected.
pub Logbook is Json { is_saved = true }

// No logbook is rejected or changed by being saved and read again.
pub proof fn reads_back(logbook: Logbook) {
  claim if json.encode(logbook) returns saved and json.try_decode<Logbook>(saved) returns again {
    identical(again, some(logbook))
  }

  claim if json.encode(logbook) returns saved {
    json.decode_saved<Logbook>(saved) returns again and identical(again, logbook)
  }

  proof maps_go_by_entries()
}

pub type DeferRefusal = duplicate_id | no_threshold | bad_repeat

DeferRefusal is Shown {
  fn text(self) -> Text {
    match self {
      :duplicate_id => "the aircraft already has a step with that id"
      :no_threshold => "the step has no threshold, so it would never be due"
      :bad_repeat => "a repeat needs at least one interval, and none may be 0"
    }
  }
}

internal fn Logbook.new(tail: Str, totals: Totals) -> Logbook {
  Logbook { tail, totals, steps: Map() }
}

// Code that runs actions looks its steps up here. An importer's release checks that code again
// without the claims, and would reject an index whose proof needs them.
internal fn Logbook.step(self, id: Str) -> read Step {
  proved require @steps.has(id)

  @steps[id]
}

// Deferring, signing off and withdrawing each take two calls, since the tracker has to check for
// time after it knows that a step would fire, and before anything has changed. A `plan_…` method
// refuses or decides, and changes nothing. Its partner carries that very plan out, as its `proved
// require` makes sure, and decides nothing again.
internal data Plan {
  // The new step, the next step or the withdrawn one, as it's to be stored.
  step: Step,
  // Whether it's this call that fires it.
  fires: Bool,
  // The step that a withdrawal takes out.
  removed_id: Text? = none,
}

// A step that's already due fires at once. Refusing it would leave it without its follow-up.
fn Logbook.plan_to_store(self, take step: Step) -> Plan {
  fires = step.fire_if_due(@totals)
  Plan { step, fires }
}

// Plans a new step, or fails with the first reason that there is to refuse it.
internal fn Logbook.plan_defer(
  self,
  id: Str,
  due: Thresholds,
  margin: Grace,
  is_urgent: Bool = false,
  repeat: Intervals? = none,
) -> Plan fails DeferRefusal {
  claim fails
    == (@steps.has(id)
      or due == Thresholds {}
      or (repeat is some(intervals) and not intervals.are_positive()))

  if @steps.has(id) { fail :duplicate_id }
  if due.is_empty() { fail :no_threshold }
  if repeat is some(intervals) and not intervals.can_repeat() { fail :bad_repeat }
  @plan_to_store(Step.new(due, margin, is_urgent, repeat))
}

internal fn Logbook.defer(edit self, id: Str, plan: Plan) {
  spec new = plan.step

  proved require @plan_defer(id, new.original, new.margin, new.is_urgent, new.repeat) returns plan
  claim @has_new_step(id, new.original, new.margin, new.is_urgent, new.repeat)
  claim plan.fires == @steps[id].has_fired()
  claim @changed_only(id, old self)

  @steps[id] = plan.step
}

internal fn Logbook.extend(edit self, id: Str, grace: Grace) fails ExtendRefusal {
  claim succeeds == ((old @steps).get(id) is some(step) and step.may_extend_by(grace))
  claim if fails { identical(self, old self) }
  claim if succeeds { @steps[id].is_extension_of((old @steps)[id], grace) }
  claim @changed_only(id, old self)

  edit step = @steps.get(id) else fail :unknown_step
  step.extend(grace)
}

// Plans the step that this sign-off would defer, if any, or fails with the first reason that there
// is to refuse it.
internal fn Logbook.plan_sign_off(self, id: Str, sign_off: SignOff) -> Plan? fails SignOffRefusal {
  step = @steps.get(id) else fail :unknown_step
  if step.is_signed_off() { fail :already_signed_off }
  if @totals.is_behind(sign_off.done_at) { fail :ahead_of_tracker }
  if step.origin is some(origin) and sign_off.done_at.is_behind(origin.done_at) {
    fail :behind_last_sign_off
  }

  @plan_to_store(try step.next(id, sign_off))
}

// Signs a step off. If that defers a next step, it returns its id.
internal fn Logbook.sign_off(edit self, id: Str, sign_off: SignOff, take plan: Plan?) -> Text? {
  proved require @plan_sign_off(id, sign_off) returns plan
  claim @is_signed_off_from(old self, id, sign_off, result)
  claim if result is some(next_id) { @steps[next_id].failure is none }

  @steps[id].note_sign_off(sign_off)
  next = try plan
  next_id = @unused_id(@steps[id].first_id(id))
  @steps[next_id] = next.step
  next_id
}

// Numbers a repeat. Any number may be taken, since a planner can give a step such an id too.
fn Logbook.unused_id(self, first_id: Str) -> Text {
  claim @is_lowest_unused(result, first_id)

  // There are more numbers from 2 to this one than there are steps, so one of them is free.
  highest = @steps.size + 2
  for number in 2..highest {
    invariant count_numbered_from(@steps.keys(), first_id, number) <= highest - number

    id = numbered(first_id, number)
    if not @steps.has(id) { return id }
  }

  numbered(first_id, highest)
}

fn numbered(first_id: Str, number: Int) -> Text {
  claim number_in(result, first_id) == number

  "{first_id} #{number}"
}

// Plans a step without its sign-off, or fails with the first reason that there is to refuse that.
// The step fires if the aircraft reached one of its thresholds while it was signed off.
internal fn Logbook.plan_withdrawal(self, id: Str) -> Plan fails WithdrawRefusal {
  claim match @refusal_to_withdraw(id) {
    some(reason) => fails WithdrawRefusal(given) and given == reason
    none => succeeds
  }

  claim if succeeds {
    result.step.is_withdrawal_of(@steps[id], @totals)
      and result.step.failure == @steps[id].failure
      and result.fires == @steps[id].is_due_ignoring_sign_off(@totals)
      and every other: Text { @is_next_step(other, id) == (result.removed_id == other) }
  }

  removed_id = @check_withdrawal(id)
  var step = @steps[id]
  step.withdraw_sign_off()
  Plan { ..@plan_to_store(step), removed_id }
}

// Returns the id of the step that would leave with this step's sign-off, if any, or fails with the
// first reason that there is to refuse the withdrawal.
fn Logbook.check_withdrawal(self, id: Str) -> Text? fails WithdrawRefusal {
  claim if succeeds {
    every other: Text { @is_next_step(other, id) == (result == other) }
  }

  step = @steps.get(id) else fail :unknown_step
  sign_off = step.sign_off else fail :not_signed_off
  if step.repeat is none or sign_off.is_final { return none }

  origin = Origin { first_step: step.first_id(id), done_at: sign_off.done_at }
  next_id = @repeat_after(id, origin) else fail :next_step_missing
  next = @steps[next_id]

  // Another sign-off would bring its id back, to fire or be extended a second time. These three
  // come first because they're for good, so nobody withdraws the next step's sign-off in vain.
  if next.has_fired() { fail :next_step_fired }
  if next.is_extended() { fail :next_step_extended }

  // Only its own sign-off has kept it from firing, so it would fire if that were withdrawn.
  if next.thresholds.is_crossed_by(@totals) { fail :next_step_came_due }
  if next.is_signed_off() { fail :next_step_signed_off }
  next_id
}

// Finds the repeat with this origin that comes next after `id`. Sign-offs at the same totals give
// several repeats one origin, so their numbers decide. The logbook's order would tell too, but not
// after a store has sorted the keys of its JSON.
fn Logbook.repeat_after(self, id: Str, origin: Origin) -> Text? {
  claim match result {
    some(next_id) => @is_repeat_after(next_id, id, origin)
    none => not @has_repeat_after(id, origin)
  }

  var next_id: Text? = none
  for other, step in @steps {
    if step.origin != origin or not is_numbered_before(id, other) { continue }
    if next_id is some(lowest) and is_numbered_before(lowest, other) { continue }
    next_id = other
  }

  next_id
}

// Compares two ids of one inspection, whose order is "A", "A #2" and on to "A #9" and "A #10".
fn is_numbered_before(id: Str, other: Str) -> Bool {
  id.size < other.size or (id.size == other.size and id < other)
}

// Withdraws a step's sign-off, and takes out any step that it deferred.
internal fn Logbook.withdraw_sign_off(edit self, id: Str, plan: Plan) {
  proved require @plan_withdrawal(id) returns plan
  claim @is_withdrawn_from(old self, id)
  claim plan.fires == (old @steps)[id].is_due_ignoring_sign_off(@totals)
  claim @steps[id].failure == (old @steps)[id].failure
  claim @steps.keys() == (old self).ids_without_next_step(id)

  // `swap_remove` would change the order of the other steps.
  if plan.removed_id is some(next_id) {
    @steps.retain((other, _) => other != next_id)
    prove @steps.keys() == (old @steps).keys().filter(other => other != next_id)
  }

  prove @steps.keys() == (old self).ids_without_next_step(id)
  @steps[id] = plan.step
  proof withdrawals_keep_repeats(old self, self, id)
}

// Takes the aircraft to these totals. Returns the ids of the steps that they fired, in the order
// that their actions are to run.
internal fn Logbook.move_to(edit self, totals: Totals) -> List<Text> {
  proved require totals.is_at_least(@totals)
  claim @totals == totals
  claim @is_advanced_from(old self)
  claim every id, step in old @steps { @steps[id].failure == step.failure }
  claim every id: Text {
    result.count(each => each == id) == if (old self).is_due_at(id, totals) { 1 } else { 0 }
  }

  claim result == (old self).firing_order(totals)
  claim every id in result { @may_run_action(id) }

  // No urgent step comes after an ordinary one.
  claim every at in 0..result.size {
    every later in at..result.size {
      if (old self).is_urgent(result[later]) { (old self).is_urgent(result[at]) }
    }
  }

  @totals = totals
  var urgent = List<Text>(), ordinary = List<Text>()
  for id, edit step in @steps {
    invariant every other: Text {
      urgent.count(each => each == other) + ordinary.count(each => each == other)
        == if not _rest.has(other) and (old self).is_due_at(other, @totals) { 1 } else { 0 }
    }

    if not step.fire_if_due(@totals) { continue }
    if step.is_urgent { urgent.push(id) } else { ordinary.push(id) }
  }

  prove urgent == (old self).due_steps(totals, is_urgent: true)
  prove ordinary == (old self).due_steps(totals, is_urgent: false)
  proof flights_keep_repeats(old self, self)
  urgent + ordinary
}

// Does the same for totals that are known to make no step due, and so needn't look at the steps.
internal fn Logbook.move_without_firing(edit self, totals: Totals) {
  proved require totals.is_at_least(@totals) and not @would_fire_any(totals)
  claim @totals == totals
  claim @is_advanced_from(old self)

  @totals = totals
}

internal fn Logbook.would_fire_any(self, totals: Totals) -> Bool {
  claim result == any id: Text { @is_due_at(id, totals) }

  @steps.any((_, step) => step.would_fire(totals))
}

internal fn Logbook.note_failure(edit self, id: Str, reason: Str) {
  proved require @steps.get(id) is some(step) and step.has_fired() and step.failure is none
  claim @steps[id].failure == reason
  claim @changed_only(id, old self)

  @steps[id].note_failure(reason)
}

// Returns the ids of the steps whose actions failed and that aren't signed off, which someone has
// to follow up by hand.
pub fn Logbook.failed_steps(self) -> List<Text> {
  claim every id: Text {
    result.has(id)
      == (@steps.get(id) is some(step) and step.failure is not none and step.sign_off is none)
  }

  @steps.filter_map((id, step) => if step.failure is none or step.is_signed_off() {
    none
  } else {
    id
  })
}
