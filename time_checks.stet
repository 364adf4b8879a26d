// The two checks for time: one before a call fires a step, and one before an action sends a
// request.

part of deferred

// Whether this task has been canceled or is past its deadline, so that its requests aren't sent.
// A claim can't name the calls of `tasks.is_canceled` either.
fn is_out_of_time() -> Bool {
  // A signal only arrives at a wait, and `yield_now` seldom makes one. The first sleep lets the
  // runtime see the signal, and the second lets the task that's waiting for it cancel this one.
  for _ in 0..2 {
    // A request that waits 1,000 times after it's been canceled is ended with a panic.
    if tasks.is_canceled() { return true }
    _ = tasks.sleep(0s)
  }

  tasks.is_canceled()
}

// Whether a request would leave now, which inside `as_cleanup` it would for 5 more seconds. An
// action has to ask first, since a port answers `:canceled` whether or not its request had left.
// This is apart from `is_out_of_time` so that claims can tell an action's check from its call's.
fn can_send() -> Bool { not tasks.is_canceled() }
