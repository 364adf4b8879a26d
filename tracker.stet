// The tracker and its calls. Its logbook decides which steps fire, and it runs their actions.

part of deferred

// One aircraft's steps and their actions. It holds later functions, so it lives inside a scope such
// as `runs.keeping`. It's unique because a copy would run each action a second time.
pub unique type Tracker { pub readonly logbook: Logbook, follow_ups: Map<Text, FollowUp> }
  // Every waiting step has an action, and so does one that's yet to hand it on to a repeat. No
  // other step has one left to run.
  claim every id: Text { @follow_ups.has(id) == @logbook.must_keep_action(id) }
  claim every method except [withdraw_sign_off] { @logbook.keeps_history_of(old @logbook) }
  // Until a final sign-off, a repeating inspection has exactly one step that isn't signed off.
  claim every method {
    if (old @logbook).keeps_each_repeat() { @logbook.keeps_each_repeat() }
  }
  // The calendar can't be turned back, so only a day that comes from a clock may move it far.
  claim every pub method except [advance_to] {
    @logbook.totals.day.day_number() - (old @logbook.totals).day.day_number() <= 180
  }
  // An action gets one try, so no call spends that without first finding that it has time.
  claim every method {
    before run_action(_, _, _) { yield_then_check_time returned _ }
  }
  // That check waits, so a call that's accepted and fires nothing doesn't make it.
  claim every method {
    if succeeds and run_action.calls.size == 0 { yield_then_check_time never called }
  }
  // Work that's been done never grounds the tail or opens a work order.
  claim every method except [withdraw_sign_off] {
    before call_action(crossing, _) { not (old @logbook).has_sign_off(crossing.step) }
  }
  // A withdrawal may run its step's action, but not until the sign-off is gone.
  claim every method {
    before run_action(id, _, logbook) { not logbook.has_sign_off(id) }
  }
  // An ordinary action may take any time, so no urgent one is ever left waiting behind it.
  claim every method {
    before call_action(crossing, _) { not crossing.holds_up_urgent_step(old @logbook) }
  }

pub fn Tracker.new(tail: Str, totals: Totals) -> Tracker {
  claim result.logbook.tail == tail and result.logbook.totals == totals
  claim result.logbook.steps.is_empty() and result.logbook.keeps_each_repeat()

  Tracker { logbook: Logbook.new(tail, totals), follow_ups: Map() }
}

// Carries on from a logbook that was saved. Actions are code and can't be saved, so this asks for
// the action of each step that isn't signed off and is either waiting or repeating. It asks by the
// step's id, or for a repeat by the first step's. It runs none of them.
pub fn Tracker.restore<E>(
  take saved: Logbook,
  follow_up_for: fn(Str) -> FollowUp fails E,
) -> Tracker fails E {
  claim if succeeds { identical(result.logbook, old saved) }

  var follow_ups = Map<Text, FollowUp>()
  for id, step in saved.steps {
    if step.needs_action() { follow_ups[id] = follow_up_for(step.first_id(id)) }
  }

  Tracker { logbook: saved, follow_ups }
}

// Stores a step with its action. If the aircraft has already reached one of the thresholds, the
// action runs now, and the result says how it ended. `margin` is the most grace that the directive
// allows, so a step without one can't be extended. When one call fires several steps, the actions
// of those that are urgent run first. With `repeat`, signing the step off defers the next one.
pub fn Tracker.defer(
  edit self,
  id: Str,
  due: Thresholds,
  take follow_up: FollowUp,
  margin: Grace = Grace {},
  is_urgent: Bool = false,
  repeat: Intervals? = none,
) -> Firing? fails DeferRefusal | OutOfTime uses tasks {
  spec is_new = not (old @logbook.steps).has(id)
  spec is_overdue = not due.is_ahead_of(old @logbook.totals)
  spec is_bad_repeat = repeat is some(intervals) and not intervals.are_positive()

  claim fails == (not is_new or due == Thresholds {} or is_bad_repeat or (fails OutOfTime {}))
  claim (fails OutOfTime {})
    == (is_new and is_overdue and not is_bad_repeat and yield_then_check_time failed _)
  claim (fails :bad_repeat) == (is_new and due != Thresholds {} and is_bad_repeat)
  claim (fails :duplicate_id) == (old @logbook.steps).has(id)
  claim if fails { identical(@logbook, old @logbook) }
  claim if succeeds { @logbook.has_new_step(id, due, margin, is_urgent, repeat) }
  claim @logbook.changed_only(id, old @logbook)
  claim run_action.calls.size
    == if succeeds and not due.is_ahead_of(@logbook.totals) { 1 } else { 0 }
  claim before call_action(crossing, _) {
    crossing == Crossing {
      tail: old @logbook.tail,
      step: id,
      thresholds: due,
      totals: old @logbook.totals,
    }
  }

  claim if succeeds { (result is not none) == not due.is_ahead_of(@logbook.totals) }
  claim if succeeds {
    every run_action(_, _, _) returned firing {
      result == firing and firing.is_recorded_in(@logbook)
    }
  }

  plan = @logbook.plan_defer(id, due, margin, is_urgent, repeat)
  if plan.fires { yield_then_check_time() }

  @logbook.defer(id, plan)
  give_action(id, follow_up, plan.fires, edit @logbook, edit @follow_ups)
}

// Grants a waiting step its one extension, which may move several of its thresholds.
pub fn Tracker.extend(edit self, id: Str, grace: Grace) fails ExtendRefusal {
  claim succeeds == ((old @logbook.steps).get(id) is some(step) and step.may_extend_by(grace))
  claim if fails { identical(@logbook, old @logbook) }
  claim if succeeds {
    @logbook.steps[id].is_extension_of((old @logbook.steps)[id], grace)
  }

  claim @logbook.changed_only(id, old @logbook)

  // The reason that a planner is given is true.
  claim match (old @logbook.steps).get(id) {
    none => fails :unknown_step
    some(step) => not (fails :unknown_step)
      and (fails :signed_off) == (step.sign_off is not none)
      and (if fails :already_fired { step.fired_at is not none })
      and (if fails :already_extended { step.thresholds != step.original })
      and (if fails :beyond_margin {
        grace.hours > step.margin.hours
          or grace.cycles > step.margin.cycles
          or grace.days > step.margin.days
      })
      and (if fails :moves_nothing { step.original.is_moved(step.original, grace) })
      and (if fails :out_of_range { not step.original.has_room_for(grace) })
  }

  @logbook.extend(id, grace)
}

// Records that a step's work was done at these totals, which may be behind the tracker's. If the
// step is still waiting, it doesn't fire while the sign-off stands. If it repeats and the sign-off
// isn't final, this defers the next step, whose action runs now if it's already due.
pub fn Tracker.sign_off(edit self, id: Str, done_at: Totals, is_final: Bool = false) -> NextStep?
    fails SignOffRefusal | OutOfTime uses tasks {
  // The reason that a planner is given is the first that applies.
  claim match (old @logbook.steps).get(id) {
    none => fails :unknown_step
    some(step) => if step.sign_off is not none {
      fails :already_signed_off
    } else if not (old @logbook.totals).is_at_least(done_at) {
      fails :ahead_of_tracker
    } else if step.origin is some(origin) and not done_at.is_at_least(origin.done_at) {
      fails :behind_last_sign_off
    } else if not is_final and step.repeat is some(intervals) and not intervals.fit_after(done_at) {
      fails :out_of_range
    } else if not is_final
        and step.repeat is some(intervals)
        and intervals.run_out(done_at, old @logbook.totals)
        and yield_then_check_time failed _ {
      fails OutOfTime {}
    } else {
      succeeds
    }
  }

  claim if fails { identical(@logbook, old @logbook) }
  claim if succeeds {
    @logbook.is_signed_off_from(old @logbook, id, SignOff { done_at, is_final }, result?.id)
  }

  claim run_action.calls.size
    == if succeeds and result is some(next) and @logbook.steps[next.id].has_fired() { 1 } else { 0 }
  claim if succeeds and result is some(next) {
    (next.outcome is not none) == @logbook.steps[next.id].has_fired()
      and every run_action(_, _, _) returned firing {
        firing.step == next.id
          and next.outcome == firing.outcome
          and firing.is_recorded_in(@logbook)
      }
  }

  claim before call_action(crossing, _) {
    (old @logbook.steps).get(id) is some(step)
      and step.repeat is some(intervals)
      and (old @logbook).is_lowest_unused(crossing.step, step.first_id(id))
      and crossing.tail == old @logbook.tail
      and crossing.totals == old @logbook.totals
      and crossing.thresholds.are_after(done_at, intervals)
  }

  sign_off = SignOff { done_at, is_final }
  plan = @logbook.plan_sign_off(id, sign_off)
  fires = plan is some(next) and next.fires
  if fires { yield_then_check_time() }

  deferred_id = @logbook.sign_off(id, sign_off, plan)
  kept = @follow_ups.swap_remove(id)
  next_id = try deferred_id
  follow_up = kept else panic("a repeating step keeps its action until it's signed off")
  firing = give_action(next_id, follow_up, fires, edit @logbook, edit @follow_ups)
  NextStep { id: next_id, outcome: firing?.outcome }
}

// Takes back a sign-off that was made by mistake, and gives its step this action. Any next step
// that it deferred leaves the logbook. If the step hadn't fired and the aircraft has reached one of
// its thresholds, the action runs now, and the result says how it ended.
pub fn Tracker.withdraw_sign_off(edit self, id: Str, take follow_up: FollowUp) -> Firing?
    fails WithdrawRefusal | OutOfTime uses tasks {
  spec before = old @logbook
  spec is_overdue =
    before.steps.get(id) is some(step) and step.is_due_ignoring_sign_off(before.totals)

  // The reason that a planner is given is the first that applies.
  claim match before.refusal_to_withdraw(id) {
    some(reason) => fails WithdrawRefusal(given) and given == reason
    none => if is_overdue and yield_then_check_time failed _ {
      fails OutOfTime {}
    } else {
      succeeds
    }
  }

  // A planner is never told to withdraw another sign-off first if doing so would fire its step.
  claim if fails :next_step_signed_off {
    before.next_step(id) is some(next) and not next.is_due_ignoring_sign_off(before.totals)
  }

  claim if fails { identical(@logbook, before) }
  claim if succeeds { @logbook.is_withdrawn_from(before, id) }
  claim if succeeds { @logbook.steps.keys() == before.ids_without_next_step(id) }
  claim @logbook.totals == before.totals
  claim @logbook.lost_only_untouched_repeats_of(id, before)
  claim run_action.calls.size == if succeeds and is_overdue { 1 } else { 0 }
  claim before call_action(crossing, _) { crossing.is_of(id, before) }
  claim if succeeds { (result is not none) == is_overdue }
  claim if succeeds {
    every run_action(_, _, _) returned firing {
      result == firing and firing.is_recorded_in(@logbook)
    }
  }

  plan = @logbook.plan_withdrawal(id)
  if plan.fires { yield_then_check_time() }

  @logbook.withdraw_sign_off(id, plan)
  if plan.removed_id is some(next_id) { @follow_ups.swap_remove(next_id) }
  give_action(id, follow_up, plan.fires, edit @logbook, edit @follow_ups)
}

// Adds a flight, and runs the action of each step that it makes due, the urgent ones first. An
// action that fails doesn't hold up the others, and doesn't fail this call, since a caller who
// tried again would count the flight twice.
pub fn Tracker.add_flight(edit self, flight: Flight) -> List<Firing>
    fails OutOfRange | TooFarAhead | OutOfTime uses tasks {
  spec has_room = (old @logbook.totals).has_room_for(flight)
  spec is_too_far = (old @logbook.totals).is_long_before(flight)

  claim (fails OutOfRange {}) == not has_room
  claim (fails TooFarAhead { .. }) == (has_room and is_too_far)
  claim if fails TooFarAhead { flight_day, tracker_day } {
    flight_day == flight.day and tracker_day == old @logbook.totals.day
  }

  claim (fails OutOfTime {})
    == (has_room
      and not is_too_far
      and yield_then_check_time failed _
      and (old @logbook).would_fire_any((old @logbook.totals).plus(flight)))
  claim if fails { identical(@logbook, old @logbook) }
  claim if succeeds { @logbook.totals.is_sum(old @logbook.totals, flight) }
  claim fired_each_due_step_once(old @logbook, @logbook)
  claim if succeeds { reports_in_firing_order(result, old @logbook, @logbook) }
  claim before call_action(crossing, _) {
    crossing.totals.is_sum(old @logbook.totals, flight) and crossing.is_due_in(old @logbook)
  }

  @move_to(@logbook.totals.plus(flight))
}

// Moves the calendar on a day with no flight, so that a parked aircraft's steps fire too. The day
// comes from a clock, so it may be any distance ahead.
pub fn Tracker.advance_to(edit self, day: Date) -> List<Firing> fails OutOfTime uses tasks {
  spec before = old @logbook.totals
  spec after = Totals { ..before, day: if before.day >= day { before.day } else { day } }

  claim fails == (yield_then_check_time failed _ and (old @logbook).would_fire_any(after))
  claim if succeeds { @logbook.totals == after } else { identical(@logbook, old @logbook) }
  claim fired_each_due_step_once(old @logbook, @logbook)
  claim if succeeds { reports_in_firing_order(result, old @logbook, @logbook) }
  claim before call_action(crossing, _) {
    crossing.totals == after and crossing.is_due_in(old @logbook)
  }

  @move_to(@logbook.totals.as_of(day))
}

// Takes the aircraft to these totals, and runs the action of each step that they make due.
fn Tracker.move_to(edit self, totals: Totals) -> List<Firing> fails OutOfTime {
  proved require totals.is_at_least(@logbook.totals)
  claim fails == (yield_then_check_time failed _ and (old @logbook).would_fire_any(totals))
  claim if succeeds { @logbook.totals == totals } else { identical(@logbook, old @logbook) }
  claim fired_each_due_step_once(old @logbook, @logbook)
  claim if succeeds { reports_in_firing_order(result, old @logbook, @logbook) }
  claim before call_action(crossing, _) {
    crossing.totals == totals and crossing.is_due_in(old @logbook)
  }

  if not @logbook.would_fire_any(totals) {
    @logbook.move_without_firing(totals)
    return []
  }

  yield_then_check_time()
  fired = @logbook.move_to(totals)
  firings = run_stored_actions(fired, @follow_ups, edit @logbook)
  drop_spent_actions(fired, @logbook, edit @follow_ups)
  proof logbook.flights_keep_repeats(old @logbook, @logbook)
  firings
}
