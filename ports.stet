// The ports for work orders and groundings, and the ready-made actions that call them.

part of deferred

// The importer provides these two, if it uses the actions below. Their time limits keep a system
// that hangs from holding up the other actions that the same flight made due.
pub port WorkOrders {
  open(crossing: Crossing, task: Str) keeps within 30s -> opened | not_opened(reason: Text)
}

pub port Grounding {
  ground(crossing: Crossing, why: Str) keeps within 30s -> grounded | not_grounded(reason: Text)
}

// Returns an action that opens a work order for `task`.
pub fn open_work_order(task: Str) -> FollowUp uses WorkOrders, tasks {
  crossing => {
    claim WorkOrders.open.calls.size == if can_send returned true { 1 } else { 0 }
    claim before WorkOrders.open(told, asked) { told == crossing and asked == task }
    claim succeeds == WorkOrders.open returned :opened
    claim (fails ActionFailed { reason: "the work order was never sent" })
      == (WorkOrders.open never called
        or WorkOrders.open returned :not_opened("the work order was never sent"))

    send(work_order_reasons, () => ask_to_open(crossing, task))
  }
}

// Returns an action that grounds the tail. Unlike a work order, it's still sent for 5 seconds after
// its task has run out of time.
pub fn ground_tail(why: Str) -> FollowUp uses Grounding, tasks {
  crossing => {
    claim Grounding.ground.calls.size == if can_send returned true { 1 } else { 0 }
    claim before Grounding.ground(told, asked) { told == crossing and asked == why }
    claim succeeds == Grounding.ground returned :grounded
    claim (fails ActionFailed { reason: "the grounding was never sent" })
      == (Grounding.ground never called
        or Grounding.ground returned :not_grounded("the grounding was never sent"))

    // An earlier action may have used up the caller's deadline, and this one gets no second try.
    as_cleanup(() => send(grounding_reasons, () => ask_to_ground(crossing, why)))
  }
}

type Answer = accepted | refused(reason: Text) | unclear

// What an action fails with when the other system gave no reason.
data Reasons { never_sent: Text, unclear: Text }

const work_order_reasons = Reasons {
  never_sent: "the work order was never sent",
  unclear: "no clear answer, so the work order may or may not be open",
}

const grounding_reasons = Reasons {
  never_sent: "the grounding was never sent",
  unclear: "no clear answer, so the tail may or may not be grounded",
}

// Asks once, if there's time, and fails unless the other system says yes.
fn send(reasons: Reasons, ask: fn() -> Answer) fails ActionFailed {
  if not can_send() { fail ActionFailed { reason: reasons.never_sent } }

  match ask() {
    :accepted => {}
    :refused(reason) => fail ActionFailed { reason }
    :unclear => fail ActionFailed { reason: reasons.unclear }
  }
}

fn ask_to_open(crossing: Crossing, task: Str) -> Answer {
  match WorkOrders.open(crossing, task) {
    :opened => :accepted
    :not_opened(reason) => :refused(reason)
    :timed_out | :canceled | :malformed | :cut_short(_) => :unclear
  }
}

fn ask_to_ground(crossing: Crossing, why: Str) -> Answer {
  match Grounding.ground(crossing, why) {
    :grounded => :accepted
    :not_grounded(reason) => :refused(reason)
    :timed_out | :canceled | :malformed | :cut_short(_) => :unclear
  }
}
