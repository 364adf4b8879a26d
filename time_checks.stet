// The two checks for time. A call makes the first before it fires a step, and a ready-made action
// makes the second before it sends its request. Claims name these, since they can't name the calls
// of `tasks.is_canceled`.

part of deferred

// Lets other tasks run, and fails if this one has been canceled or is past its deadline.
fn yield_then_check_time() fails OutOfTime {
  // A signal only arrives at a wait, and `yield_now` seldom makes one. The first sleep lets the
  // runtime see the signal, and the second lets the task that's waiting for it cancel this one.
  for _ in 0..2 {
    // A request that waits 1,000 times after it's been canceled is ended with a panic.
    if tasks.is_canceled() { fail OutOfTime {} }
    _ = tasks.sleep(0s)
  }

  if tasks.is_canceled() { fail OutOfTime {} }
}

// Whether a request would leave now, which inside `as_cleanup` it would for 5 more seconds. This
// doesn't wait. An action has to ask first, since a port answers `:canceled` whether or not its
// request had left.
fn can_send() -> Bool { not tasks.is_canceled() }
