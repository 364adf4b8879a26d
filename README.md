# deferred

This Stet package is for maintenance systems that track the deferred steps of an aircraft's airworthiness directives. You store each step with the hours, cycles or date at which it's due, and with an action, such as opening a work order or grounding the tail. The package runs that action once, when the aircraft first reaches any of those thresholds.

A planner can extend a step once, within the directive's margin, and signs it off when its work is done. An inspection that repeats is then deferred again. A sign-off that was a mistake can be withdrawn.

The main rules are [proved](#whats-proved), such as that no step is missed, fires twice or is extended twice. Timing, signals and crashes are [only tested](#whats-only-tested).

## Getting started
Create a program and add the package, where PATH is this folder. The last line lets the package find out whether your task has been told to stop. It has to go just below the package's entry in your package.stet.

```sh
stet new hangar tool empty
cd hangar
stet add PATH fleet/deferred
echo '  may use tasks' >> package.stet
```

Put this in src/main.stet. It defers an inspection, extends it, flies until it's due and signs it off.

```stet
import fleet/deferred { Crossing, Flight, Grace, Intervals, Thresholds, Totals, Tracker, WorkOrders }
import runs
import time { Date }

// A real system would call its own service here.
type Hangar {}

Hangar is WorkOrders {
  fn open(self, crossing: Crossing, task: Str) -> WorkOrders.open {
    Console.print("{crossing.tail} at {crossing.totals.hours} hours: {task}")
    :opened
  }
}

fn track() {
  day = Date { year: 2027, month: 1, day: 7 }
  start = Totals { hours: 12_000, cycles: 8000, day }
  var tracker = Tracker.new("N101", start)

  // It's due in 10 hours or 8 cycles, and then every 600 hours. It may be put off by 5 hours.
  due = Thresholds.after(start, hours: 10, cycles: 8)
  inspect = deferred.open_work_order("Inspect the spar")
  _ = tracker.defer("spar", due, inspect, Grace { hours: 5 }, repeat: Intervals { hours: 600 })
  tracker.extend("spar", Grace { hours: 4 })

  for _ in 0..5 {
    for firing in tracker.add_flight(Flight { hours: 3.5, cycles: 1, day }) {
      if firing.outcome is :failed(reason) { Console.print("Follow up {firing.step}: {reason}") }
    }
  }

  if tracker.sign_off("spar", tracker.logbook.totals) is some(next) {
    Console.print("Signed off. The next step is {next.id}.")
  }
}

fn main() {
  with WorkOrders = Hangar {} { runs.keeping(track) }
}
```

`stet run` then prints:

```text
N101 at 12014.0 hours: Inspect the spar
Signed off. The next step is spar #2.
```

For a longer program, with a grounding and a restart, run `stet run demo/main.stet` in this folder.

## Everyday use
A `Tracker` is for one aircraft. It holds code, so it lives inside a call of `runs.keeping`. A call that's refused changes nothing and runs no action.

| Call | What it does |
|-|-|
| `Tracker.new(tail, totals)` | Starts from the aircraft's lifetime hours and cycles, and the day. |
| `defer(id, thresholds, action, margin, is_urgent, repeat)` | Stores a step. The last three arguments are optional. |
| `add_flight(flight)` | Adds hours and cycles, moves the calendar, and runs the actions that are now due. |
| `advance_to(day)` | Does the same with no flight. |
| `extend(id, grace)` | Moves a waiting step's thresholds later, once. |
| `sign_off(id, done_at, is_final)` | Records that a step's work was done, and defers the next step if it repeats. |
| `withdraw_sign_off(id, action)` | Takes a sign-off back, with any step that it deferred. |
| `logbook` | Holds the `totals` and the `steps`, to read or to save as JSON. A step has fields such as `thresholds`, `is_urgent` and `sign_off`. |
| `Tracker.restore(logbook, follow_up_for)` | Carries on from a saved logbook. |

### Deferring a step
A step's thresholds are lifetime totals, and `Thresholds.after` works them out from a directive's intervals. The step is *waiting* until it's signed off or it *fires*, which runs its action. One that's already due fires as it's deferred.

`defer` fails with the first of these that applies:
1. `:duplicate_id`, if the logbook has a step with that id, even one that has fired or is signed off.
2. `:no_threshold`
3. `:bad_repeat`, if its `repeat` has no interval, or has one of 0.
4. `OutOfTime`, if the step would fire and your task [has been stopped](#deadlines).

### Actions
`open_work_order(task)` and `ground_tail(why)` call the ports `WorkOrders` and `Grounding`, which your program provides. Any closure that takes a `Crossing` will do too, and it may use your own ports.

**An action that fails isn't run again.** `defer`, `add_flight`, `advance_to`, `sign_off` and `withdraw_sign_off` return how each action ended, and `logbook.failed_steps()` lists those that someone has to follow up by hand, until they're signed off.

### Urgent steps
**Mark each grounding urgent,** as in `tracker.defer(id, due, deferred.ground_tail(why), is_urgent: true)`, or it may wait behind a work order that hangs.

When one call fires several steps, the urgent ones' actions run first and then the ordinary ones', each group in the order that they were deferred. The call returns the firings in that order. The mark changes nothing else, and can't be changed.

### Flights and days
Give each flight once, since one that's given twice counts twice. A flight that's logged late still counts, however old it is.

The package reads no clock, so call `advance_to` each day, before an extension, and before the first flight of an aircraft that's back from storage. That call has no limit, and the calendar never goes back, so take the day from a clock.

`add_flight` fails with the first of these that applies:
1. `OutOfRange`, if a total wouldn't fit in 64 bits.
2. `TooFarAhead`, if the flight is dated more than 180 days after the tracker's day. It gives both dates.
3. `OutOfTime`, if a step would fire. `advance_to` can fail with this too.

**A mistyped flight can't be taken back.** Wrong hours or cycles aren't caught, and nor is a smaller slip in the date, so check what people type.

### Extending a step
A step can be extended once, by at most the `margin` that it was deferred with. That one extension may move several thresholds.

`extend` fails with the first of these that applies:
1. `:unknown_step`
2. `:signed_off`
3. `:already_fired`
4. `:already_extended`
5. `:beyond_margin`, if the hours, cycles or days are, even for a kind of threshold that the step doesn't have.
6. `:moves_nothing`, if it would move none of the step's thresholds.
7. `:out_of_range`, if an extended threshold would be.

### Signing off
`done_at` is the aircraft's totals when the work was done. They may be behind the tracker's, which don't move, so log the flights first. A sign-off changes only by being withdrawn, which isn't always possible, so check what people type.

A waiting step doesn't fire while it's signed off, and one that has fired keeps its firing and any failure's reason. Either way its id stays used, and it can't be extended.

`sign_off` fails with the first of these that applies:
1. `:unknown_step`
2. `:already_signed_off`
3. `:ahead_of_tracker`, if its hours, cycles or day are.
4. `:behind_last_sign_off`, if any of them is behind the sign-off that deferred this step.
5. `:out_of_range`, if a threshold of the next step would be.
6. `OutOfTime`, if the next step would fire.

### Repeating an inspection
Give `defer` a `repeat`, with any of hours, cycles, and either days or months. Signing such a step off defers the next one, and firing alone doesn't. The next step:
- is due at each interval after `done_at`, whether the work was early, extended or late.
- has the same action, margin, urgent mark and intervals, and its own one extension.
- is called "A #2", then "A #3", where "A" is the first step's id. A number whose id is already used is skipped. Its `origin` in the logbook has the first step's id and `done_at`.
- comes last in the logbook, and fires in that call if it's already due.

`sign_off` returns a `NextStep`, with that step's `id` and, if it fired, its action's `outcome`. It returns none if the step doesn't repeat, or if you end the repeats with `is_final: true`.

### Withdrawing a sign-off
Give `withdraw_sign_off` the step's id and its action, which is the step's from then on. The sign-off, final or not, leaves no record. The step keeps its place and all else, so it's waiting or listed as failed as it was before, and can be signed off again. If the sign-off deferred a next step, that leaves the logbook, and its id is free again.

If the step hadn't fired and the aircraft has since reached one of its thresholds, **it fires in that call,** even if you're about to sign it off again. The call returns that `Firing`, or else none.

`withdraw_sign_off` fails with the first of these that applies:
1. `:unknown_step`
2. `:not_signed_off`
3. `:next_step_missing`, if the step that the sign-off deferred was edited out of the logbook.
4. `:next_step_fired`, since that step could then fire twice.
5. `:next_step_extended`, since it could then be extended twice.
6. `:next_step_came_due`, if that step is signed off and the aircraft has reached one of its thresholds. Withdrawing its sign-off would only fire it.
7. `:next_step_signed_off`. Withdraw that sign-off first. Done straight away, that fires nothing.
8. `OutOfTime`, if the step would fire.

After 4, 5 or 6, the sign-off stands for good. If it left the inspection due at the wrong time, end it by signing off as final any step that it has left, and defer it under a new id.

### Saving and restoring
Save the logbook after each call, as [Stopping](#stopping) shows. Read it with `json.decode_saved<Logbook>`, since `json.decode` would silently drop a threshold whose name is misspelled. Keep one tracker for an aircraft at a time.

**Keep the JSON's keys in their order.** A store that reorders them, as Postgres's jsonb does, changes the order of firing among the urgent steps and among the ordinary ones.

Actions can't be saved, so `restore` asks for the action of each step that isn't signed off and is either waiting or repeating. It asks by the step's id, or for a repeat by the first step's. So **if a withdrawal gives "A #2" a new action, keep that under "A",** or a restart undoes it.

Older logbooks still open. One that was saved without urgent marks has only ordinary steps, its groundings included. One from before sign-offs and repeats has none, and the sign-offs in one from before withdrawals can be withdrawn.

### Testing your program
A test that says `with deferred` gets a fake of each port. It can read `WorkOrders.opened` and `Grounding.grounded`, and set either's `refusal` to make it refuse.

## Deadlines, signals and crashes
### Deadlines
If your task is already canceled or past its deadline, a call that would fire a step fails with `OutOfTime` and changes nothing. Make that call again later, with the same flight, step, day, sign-off or withdrawal.

If the time runs out during a call, its steps still count as fired. Those whose requests never left fail with "the work order was never sent" or "the grounding was never sent", so there's nothing to look for in the other system. A request that may have left fails with "no clear answer, so …".

### Signals
A stop signal that came while your program was computing gives `OutOfTime` too. A task only hears of a signal when it waits, so a call that would fire a step first lets other tasks run. Calls that fire nothing never wait, and are accepted after a stop, however many there are.

**The limit is a signal that comes in the last few milliseconds before the call,** which may count as coming during it. Stet takes about a millisecond to pick a signal up, and longer on a busy machine. With three busy programs for each core, it sometimes took over 5 ms, and was never seen to take 20. If another task or core of yours passes the stop on, add the time that that takes.

### Stopping
Once your task has been told to stop, a plain save fails. So may one in `as_cleanup`, since a task's cleanups share 5 seconds, and a grounding that hangs uses them all. So give every save its own time, with `tasks.uncanceled`:

```stet
import io
import json
import sockets
import tasks

fn save(logbook: Logbook, file: Path) {
  tasks.uncanceled(10s, () => io.save(file, json.encode(logbook)))
}

fn until_stopped<E>(work: fn() fails E) fails E {
  _ = sockets.until_signal([:term, :int], 20s, work)
}
```

Run your work inside `until_stopped`, from `main`, and call `save(tracker.logbook, file)` after each call. Keep `save` in your own program, since in a package `uncanceled` gets only the same 5 seconds.

**A program needs 15 seconds to stop:** 5 for the groundings, and then the 10 that this gives the save. Allow more than that, as the 20 here does, both in `until_signal` and in whatever stops the program, or it may be killed before it has saved. Add the time of any further saves, and of any action or provider of yours that carries on after a stop.

### Panics
The package doesn't limit or isolate an action of your own, so the actions after one that hangs wait without limit. **A panic costs the whole call,** whether it's in your own action or in your provider of `WorkOrders` or `Grounding`. The actions after it never run, and the tracker is lost, with the call's changes and the record of the actions that did run. Restore the last logbook that you saved and make the call again, which runs those actions a second time.

### Crashes and duplicates
A tracker that's restored from an older logbook, as after a crash between an action and the save, runs that action again. So have your providers ignore duplicates. A crossing is a duplicate only if its `tail`, `step` and `thresholds` are all the same as an earlier one's. Its `totals` may differ. The tail and step aren't enough, since after such a crash "A #2" may be deferred again with other thresholds, and has to be acted on.

That has two limits:
- A step that's extended after such a crash has other thresholds too, so it's sent again.
- If a mistyped flight fires a step and a crash loses that save, the real crossing has the same thresholds, so a provider ignores it as a duplicate.

## What's proved
### Totals and thresholds
- A new tracker has the tail and totals that it was given, and no steps. Its tail never changes.
- A flight adds exactly its hours and cycles. No call lowers either total, or turns the calendar back.
- Only `advance_to` moves the calendar by more than 180 days. A flight that's dated further ahead is refused, and no other flight gets `TooFarAhead`. That refusal has the right two dates.
- `Thresholds.after` sets one threshold for each interval that it's given, exactly that long after the first action. It's refused only if one would be out of range.

### Firing
- A step that isn't signed off fires in the call that first reaches any of its thresholds, and not before.
- Every waiting step has an action, and exactly one action runs when it fires. That it's the action you gave for that step is only tested.
- A step that has fired stays fired. No later flight, day, sign-off or withdrawal runs an action for it.
- A call runs the urgent steps' actions to their end before it starts an ordinary one. Each group goes in the logbook's order, and the firings are returned in the order that they ran.
- A step stays urgent or ordinary, as it was deferred.
- An action is told the aircraft's tail and new totals, and its step's id and thresholds, with any extension.
- A call returns how each action ended. A failure's reason stays on its step, unchanged. `failed_steps` lists exactly the steps that failed and aren't signed off.

### Extensions
- A step is extended at most once, by exactly the grace that was granted. No threshold is ever earlier than the original, or later than the original plus the margin.
- An extension is accepted exactly when the step is waiting and hasn't had one, and the grace is within the margin, moves a threshold and leaves them all in range.

### Sign-offs and repeats
- While a step is signed off, it doesn't fire and no action runs for it. Its sign-off changes only by being withdrawn.
- Signing off changes nothing else about the step, no other existing step, and none of the totals.
- A sign-off defers a next step if its step repeats and it isn't final, and otherwise doesn't.
- The next step is due exactly its intervals after the work, and fires at once if the aircraft is already there. It has the same margin, urgent mark and intervals, no extension, and an id that wasn't in use, with the lowest free number from 2 up.
- A repeating inspection always has exactly one step that isn't signed off, or none while a final sign-off stands. That holds across restarts, if the logbook wasn't edited.

### Withdrawals
- A withdrawal removes the sign-off, and its next step if it has one. Nothing else in the logbook changes, not even the steps' order, except that the step fires if it's due and hasn't fired before.
- The step that's removed is of the same inspection, counts from that sign-off's totals, and hadn't fired, been extended or been signed off.
- When a withdrawal is refused with `:next_step_signed_off`, the aircraft hasn't reached any threshold of that next step, so withdrawing its sign-off straight away fires nothing.
- Finding the next step is only tested. The proofs don't rule out missing it, and so refusing a good withdrawal, or mixing up the next steps of sign-offs that were made at the same totals.

### Refusals
- A call that's refused leaves the logbook as it was.
- A new step, a flight, a sign-off or a withdrawal is refused with the first reason in its list above that applies, and is otherwise accepted.
- The reason that `extend` gives is true. Extending a step that's signed off always gives `:signed_off`.
- No action runs until its call has checked that your task has time. If it has none, a call that would fire a step fails with `OutOfTime`, unless another refusal applies. No other call does.
- A call that's accepted and fires nothing doesn't make that check. That the check notices a stop is only tested.

### Work orders and groundings
- `open_work_order` and `ground_tail` each ask their port once, with the crossing and your text. If they find that they have no time, they don't ask.
- They succeed exactly when the port says yes in time.
- They say "never sent" exactly when they didn't ask, unless your provider refuses with those same words.

### Saving
- Every logbook reads back unchanged from its JSON, and a restored tracker has exactly the logbook that it was given.

### Where the proofs stop
They're about one tracker, and about calls that return and aren't canceled partway. If an action panics or never ends, the ones after it don't run. The proofs don't see what your own actions and providers do, or whether you saved the latest logbook. The rules about actions are proved for the actions that this package and its demo use. Dates are worked out by Stet's `time`, which the proofs rely on.

## What's only tested
- That the right action runs: the one that was given to `defer`, `restore` or a withdrawal, or handed on from the step before, and never one from a call that was refused. The one line that starts an action is only tested too.
- Which reason `extend` gives when several of the last five in its list apply, and the words that a planner is shown for a refusal.
- Which ids `restore` asks for, and that it accepts every logbook.
- How a repeat's id is spelled from the first step's id and its number.
- That a withdrawal finds the very step that its sign-off deferred, so that only an edited logbook gives `:next_step_missing`.
- That the logbook keeps its steps, and lists the failed ones, in the order that they were deferred.
- The ports' 30 seconds, that the checks for time notice a cancel or a deadline, so that a request with no time to leave isn't called doubtful, and that a grounding is still sent for 5 seconds after the deadline passes during a call. All are on simulated time. Lost and late calls are simulated too.
- That each call that would fire a step is refused after a signal that its task hadn't yet heard of. That's simulated, and test/late_signal.sh sends a real one during a computation that ends in a flight.
- That a call ends within 5 seconds of a stop, and can then be saved as Stopping shows. test/stopping.sh builds that very code, and sends it a real signal.
- That a provider which ignores duplicates as above acts once on each step for each of its sets of thresholds, whichever saves are lost.
- That an importer can't copy a tracker, use it from two tasks or change its logbook. The compiler refuses each, and test/misuse.sh checks that it still does. Nothing stops one from restoring a second tracker from the same logbook, and both would then run its actions.
- The names and layout of the JSON, that older logbooks open, and the fakes.
- That the program in Getting started prints what's shown. test/readme.sh runs it.
- That a program can be released with only the one grant. slow/importer.sh releases the demo and a program that makes every call. The gate leaves that out, and runs test/releasable.sh, which looks for the kind of guard that an importer's release would reject.
- Size: test/lifetime.stet flies 100,000 flights past 2,000 steps in about a second. Each flight looks at every step. test/daily_check.stet signs off a daily check for ten years in under a second. Each sign-off looks at every earlier repeat's id. test/many_withdrawals.stet withdraws as many sign-offs in under a second. Each withdrawal that takes a step out looks at every step.

The tracker is also compared with a model, on generated calls and restarts, on each way to extend a step and then reach it, on each mix of marks among four steps, on a repeat that's signed off many times, and on each short history of a repeat before a withdrawal. That covers which actions run, their order, what they're told, why a withdrawal is refused, and every step's record.

## What's checked at run time
Reading a logbook rejects one with a step that's beyond its margin, that's due and still waiting, or that fired early: short of its thresholds, or at totals that the aircraft hasn't reached. It also rejects a sign-off that's ahead of the totals or behind its step's `origin`, intervals that `defer` would refuse, and a repeat whose original thresholds aren't its intervals after its `origin`. It can't notice an edit that leaves a possible logbook, such as a step, an extension or an urgent mark that was taken out. Nor does it compare one step with another, so it doesn't notice a repeat that was taken out or doubled.
