// Runs a tracker's actions, and keeps those that are still needed. These functions take its fields,
// since its claims don't hold partway through a call.

part of deferred

// Runs the actions of these steps, which have just fired, in this order.
fn run_stored_actions(
  ids: [Text],
  follow_ups: Map<Text, FollowUp>,
  edit logbook: Logbook,
) -> List<Firing> {
  proved require every id in ids {
    ids.count(each => each == id) == 1 and logbook.may_run_action(id)
  }

  claim has_run_in_order(ids, result, old logbook, logbook)
  claim before call_action(crossing, _) {
    any at, id in ids {
      crossing.is_of(id, old logbook)
        and every earlier in ids[..at] { run_action(earlier) returned _ }
    }
  }

  var firings = List<Firing>()
  for at, id in ids {
    invariant has_run_in_order(ids[..at], firings, old logbook, logbook)

    prove not ids[..at].has(id)  // A step is listed once, so its action hasn't run yet.

    follow_up = follow_ups.get(id) else panic("each waiting step has an action")
    firings.push(run_action(id, follow_up, edit logbook))
  }

  firings
}

// Gives a step its action, which runs now if this call has fired the step. It's kept only if it's
// still to run, or to be handed on to a repeat.
fn give_action(
  id: Str,
  take follow_up: FollowUp,
  fires: Bool,
  edit logbook: Logbook,
  edit follow_ups: Map<Text, FollowUp>,
) -> Firing? {
  proved require logbook.steps.has(id) and if fires { logbook.may_run_action(id) }

  if logbook.step(id).needs_action() { follow_ups[id] = follow_up }
  if fires { run_action(id, follow_up, edit logbook) } else { none }
}

// Drops the actions of these steps, apart from those that are to be handed on to a repeat.
fn drop_spent_actions(ids: [Text], logbook: Logbook, edit follow_ups: Map<Text, FollowUp>) {
  proved require every id in ids { logbook.steps.has(id) }
  claim every id: Text {
    follow_ups.has(id)
      == ((old follow_ups).has(id) and (logbook.must_keep_action(id) or not ids.has(id)))
  }

  for id in ids {
    if not logbook.step(id).needs_action() { follow_ups.swap_remove(id) }
  }
}

fn run_action(id: Str, follow_up: FollowUp, edit logbook: Logbook) -> Firing {
  proved require logbook.may_run_action(id)
  claim call_action.calls.size == 1
  claim before call_action(crossing, _) { crossing.is_of(id, old logbook) }
  claim logbook.changed_only(id, old logbook)
    and logbook.steps[id].keeps_history_of((old logbook.steps)[id])
  claim logbook.tail == old logbook.tail and logbook.steps[id].sign_off is none
  claim result.step == id and result.is_recorded_in(logbook)
  claim every call_action(_, _) returned _ { result.outcome == :done }
  claim every call_action(_, _) failed problem { result.outcome == :failed(problem.reason) }

  thresholds = logbook.step(id).thresholds
  crossing = Crossing { tail: logbook.tail, step: id, thresholds, totals: logbook.totals }
  call_action(crossing, follow_up) catch e {
    logbook.note_failure(id, e.reason)
    return Firing { step: id, outcome: :failed(e.reason) }
  }

  Firing { step: id, outcome: :done }
}

// A claim can't name the calls of a later function, so the claims name this one in its place.
fn call_action(crossing: Crossing, follow_up: FollowUp) fails ActionFailed { follow_up(crossing) }
