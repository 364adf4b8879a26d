// The ports for work orders and groundings, and the ready-made actions that call them.

part of deferred

// The importer provides these two, if it uses the actions below. Their time limits keep a system
// that hangs from holding up the other actions that the same flight made due.
pub port WorkOrders {
  open(crossing: Crossing, task: Str) keeps within 30s -> opened | not_opened(reason: Text)
}

pub port Grounding {
  ground(crossing: Crossing, why: Str) keeps within 30s -> grounded | not_grounded(reason: Text)
}

// Returns an action that opens a work order for `task`.
pub fn open_work_order(task: Str) -> FollowUp uses WorkOrders, tasks {
  crossing => {
    claim WorkOrders.open.calls.size == if can_send returned true { 1 } else { 0 }
    claim before WorkOrders.open(told, asked) { told == crossing and asked == task }
    claim succeeds == WorkOrders.open returned :opened
    claim (fails ActionFailed { reason: "the work order was never sent" })
      == (WorkOrders.open never called
        or WorkOrders.open returned :not_opened("the work order was never sent"))

    if not can_send() {
      fail ActionFailed { reason: "the work order was never sent" }
    }

    match WorkOrders.open(crossing, task) {
      :opened => {}
      :not_opened(reason) => fail ActionFailed { reason }
      :timed_out | :canceled | :malformed | :cut_short(_) => fail ActionFailed {
        reason: "no clear answer, so the work order may or may not be open",
      }
    }
  }
}

// Returns an action that grounds the tail.
pub fn ground_tail(why: Str) -> FollowUp uses Grounding, tasks {
  crossing => {
    claim Grounding.ground.calls.size == if can_send returned true { 1 } else { 0 }
    claim before Grounding.ground(told, asked) { told == crossing and asked == why }
    claim succeeds == Grounding.ground returned :grounded
    claim (fails ActionFailed { reason: "the grounding was never sent" })
      == (Grounding.ground never called
        or Grounding.ground returned :not_grounded("the grounding was never sent"))

    // An earlier action may have used up the caller's deadline, and this one gets no second try.
    answer = as_cleanup(() => {
      if not can_send() { fail ActionFailed { reason: "the grounding was never sent" } }
      Grounding.ground(crossing, why)
    })

    match answer {
      :grounded => {}
      :not_grounded(reason) => fail ActionFailed { reason }
      :timed_out | :canceled | :malformed | :cut_short(_) => fail ActionFailed {
        reason: "no clear answer, so the tail may or may not be grounded",
      }
    }
  }
}
