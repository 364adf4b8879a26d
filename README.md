# deferred

A Stet package that stores the follow-up actions of an aircraft's deferred directive steps. It runs each action once, when the aircraft first reaches the step's hours, cycles or date, and lets a planner extend a step once, within the directive's margin. A planner signs a step off when its work is done, and an inspection that repeats is then deferred again. A sign-off that was a mistake can be withdrawn.

Add it to a program with `stet add PATH fleet/deferred`, where PATH is this folder. Then put `may use tasks` below its entry in your package.stet, indented by two spaces. It needs that to find out whether your task has been told to stop.

```stet
import fleet/deferred { Flight, Grace, Intervals, Thresholds, Totals, Tracker, WorkOrders }
import runs
import time { Date }

test "the repeat inspection opens a work order, and comes due again" with deferred {
  runs.keeping(() => {
    day = Date { year: 2027, month: 1, day: 7 }
    first_action = Totals { hours: 12_000, cycles: 8000, day }
    var tracker = Tracker.new("N101", first_action)

    due = Thresholds.after(first_action, hours: 600, cycles: 400, calendar: :months(12))
    inspect = deferred.open_work_order("Repeat the spar inspection")
    repeat = Intervals { hours: 600, cycles: 400, calendar: :months(12) }
    expect tracker.defer("AD-27-01 (h)", due, inspect, Grace { hours: 60 }, repeat: repeat) is none

    tracker.extend("AD-27-01 (h)", Grace { hours: 25 })
    expect tracker.extend("AD-27-01 (h)", Grace { hours: 5 }) fails :already_extended

    expect tracker.add_flight(Flight { hours: 624.9, cycles: 300, day }).is_empty()
    expect tracker.add_flight(Flight { hours: 0.1, cycles: 1, day })[0].outcome == :done
    expect WorkOrders.opened.size == 1

    // The hours are mistyped, so the planner withdraws the sign-off and makes the right one.
    _ = tracker.sign_off("AD-27-01 (h)", Totals { hours: 12_265, cycles: 8301, day })
    expect tracker.withdraw_sign_off("AD-27-01 (h)", inspect) is none

    done_at = Totals { hours: 12_625, cycles: 8301, day }
    expect tracker.sign_off("AD-27-01 (h)", done_at)?.id == "AD-27-01 (h) #2"
    expect tracker.logbook.steps["AD-27-01 (h) #2"].thresholds.hours == 13_225
  })
}
```

That's a test, for a .tests file. demo/main.stet is a whole program, with its own providers and a restart. Run it with `stet run demo/main.stet`.

## The calls
A `Tracker` is for one aircraft. It holds code, so it lives inside a call of `runs.keeping`.

| Call | What it does |
|-|-|
| `Tracker.new(tail, totals)` | Starts from the aircraft's lifetime hours and cycles, and the day. |
| `defer(id, thresholds, action, margin, is_urgent, repeat)` | Stores a step. If it's already due, its action runs now. It needs a threshold and an id that isn't in the logbook. |
| `add_flight(flight)` | Adds hours and cycles, moves the calendar, and runs the actions that are now due. Give each flight once. One that's logged late still counts, however old it is. |
| `advance_to(day)` | Does the same with no flight. The package reads no clock, so call this each day, and before an extension. It has no limit, and the calendar never goes back, so take the day from a clock. |
| `extend(id, grace)` | Moves a waiting step's thresholds later, once. |
| `sign_off(id, done_at, is_final)` | Records that a step's work was done, and defers the next step if it repeats. |
| `withdraw_sign_off(id, action)` | Takes a sign-off back, with any step that it deferred. If its step is now due, the action runs now. |
| `logbook` | The totals and the steps, to read or to save as JSON. |
| `Tracker.restore(logbook, follow_up_for)` | Carries on from a saved logbook, and asks for the action of each step that isn't signed off and is either waiting or repeating. It asks by the step's id, or for a repeat by the first step's, so you needn't know the numbered ones. |

**Actions.** `open_work_order(task)` and `ground_tail(why)` call the ports `WorkOrders` and `Grounding`, which your program provides. Any closure that takes a `Crossing` will do too, and it may use your own ports.

**Mark each grounding urgent,** as in `tracker.defer(id, due, deferred.ground_tail(why), is_urgent: true)`, or it may wait behind a work order that hangs. When one call fires several steps, the urgent ones' actions run first and then the ordinary ones', each group in the order that they were deferred. The call returns the firings in the order that they ran. The mark changes nothing else. It's the step's `is_urgent` in the logbook, and can't be changed. A logbook that was saved without marks has only ordinary steps, its groundings included.

**An action that fails isn't run again.** `defer`, `add_flight`, `advance_to`, `sign_off` and `withdraw_sign_off` return how each action ended, and `logbook.failed_steps()` lists those that someone has to follow up by hand, until they're signed off.

**Signing off.** `done_at` is the aircraft's totals when the work was done. They may be behind the tracker's, which don't move, so log the flights first. A waiting step doesn't fire while it's signed off, and one that has fired keeps its firing and any failure's reason. Either way its id stays used, and it can't be extended. The sign-off is the step's `sign_off` in the logbook. It changes only by being withdrawn, which isn't always possible, so check what people type.

**Repeats.** Give `defer` a `repeat`, with any of hours, cycles, and either days or months. One with no interval, or with any of 0, fails with `:bad_repeat`. Signing such a step off defers the next one, and firing alone doesn't. The next step:
- is due at each interval after `done_at`, whether the work was early, extended or late.
- has the same action, margin, urgent mark and intervals, and its own one extension.
- is called "A #2", then "A #3", where "A" is the first step's id. A number whose id is already used is skipped. Its `origin` in the logbook has the first step's id and `done_at`.
- comes last in the logbook, and fires in that call if it's already due.

`sign_off` returns a `NextStep`, with that step's `id` and, if it fired, its action's `outcome`. It returns none if the step doesn't repeat, or if you end the repeats with `is_final: true`.

A sign-off that's refused changes nothing and runs no action. It fails with the first of these that applies:
1. `:unknown_step`
2. `:already_signed_off`
3. `:ahead_of_tracker`, if its hours, cycles or day are.
4. `:behind_last_sign_off`, if any of them is behind the sign-off that deferred this step.
5. `:out_of_range`, if a threshold of the next step would be.
6. `OutOfTime`, if the next step would fire.

**Withdrawing a sign-off.** Give `withdraw_sign_off` the step's id and its action, which is the step's from then on. The sign-off, final or not, leaves no record. The step keeps its place and all else, so it's waiting or listed as failed as it was before, and can be signed off again. If the sign-off deferred a next step, that leaves the logbook, and its id is free again.

If the step hadn't fired and the aircraft has since reached one of its thresholds, **it fires in that call,** even if you're about to sign it off again. The call returns that `Firing`, or else none.

A withdrawal that's refused changes nothing and runs no action. It fails with the first of these that applies:
1. `:unknown_step`
2. `:not_signed_off`
3. `:next_step_missing`, if the step that the sign-off deferred was edited out of the logbook.
4. `:next_step_fired`, since that step could then fire twice.
5. `:next_step_extended`, since it could then be extended twice.
6. `:next_step_came_due`, if that step is signed off and the aircraft has reached one of its thresholds. Withdrawing its sign-off would only fire it.
7. `:next_step_signed_off`. Withdraw that sign-off first. Done straight away, that fires nothing.
8. `OutOfTime`, if the step would fire.

After 4, 5 or 6, the sign-off stands for good. If it left the inspection due at the wrong time, end it by signing off as final any step that it has left, and defer it under a new id.

**Mistyped dates.** A flight that's dated more than 180 days after the tracker's day fails with `TooFarAhead`, which gives both dates. It changes nothing and runs no action. A smaller slip isn't caught and can't be undone, so check the dates that people type. For an aircraft that's back from storage, call `advance_to` before its first flight. If several refusals apply, `OutOfRange` comes first, then `TooFarAhead`, then `OutOfTime`.

**Deadlines.** If your task is already canceled or past its deadline, a call that would fire a step fails with `OutOfTime` and changes nothing. Make that call again later, with the same flight, step, day, sign-off or withdrawal. If the time runs out during a call, its steps still count as fired. Those whose requests never left fail with "the work order was never sent" or "the grounding was never sent", so there's nothing to look for in the other system. A request that may have left fails with "no clear answer, so …".

**Signals.** A stop signal that came while your program was computing gives `OutOfTime` too. A task only hears of a signal when it waits, so a call that would fire a step first lets other tasks run. Calls that fire nothing never wait, and are accepted after a stop, however many there are. **The limit is a signal that comes in the last few milliseconds before the call,** which may count as coming during it. Stet takes about a millisecond to pick a signal up, and longer on a busy machine. With three busy programs for each core, it sometimes took over 5 ms, and was never seen to take 20. If another task or core of yours passes the stop on, add the time that that takes.

**Saving.** Save the logbook after each call, as Stopping shows below, and read it with `json.decode_saved<Logbook>`, since `json.decode` would silently drop a threshold whose name is misspelled. Keep one tracker for an aircraft at a time. A logbook from before sign-offs and repeats opens with none, and the sign-offs in one from before withdrawals can be withdrawn.

**Stopping.** Once your task has been told to stop, a plain save fails. So may one in `as_cleanup`, since a task's cleanups share 5 seconds, and a grounding that hangs uses them all. So give every save its own time, with `tasks.uncanceled`:

```stet
import io
import json
import sockets
import tasks

fn save(logbook: Logbook, file: Path) {
  tasks.uncanceled(10s, () => io.save(file, json.encode(logbook)))
}

fn until_stopped<E>(work: fn() fails E) fails E {
  _ = sockets.until_signal([:term, :int], 20s, work)
}
```

Run your work inside `until_stopped`, from `main`, and call `save(tracker.logbook, file)` after each call. Keep `save` in your own program, since in a package `uncanceled` gets only the same 5 seconds.

**A program needs 15 seconds to stop:** 5 for the groundings, and then the 10 that this gives the save. Allow more than that, as the 20 here does, both in `until_signal` and in whatever stops the program, or it may be killed before it has saved. Add the time of any further saves, and of any action or provider of yours that carries on after a stop.

**Duplicates.** A tracker that's restored from an older logbook, as after a crash between an action and the save, runs that action again. So have your providers ignore duplicates. A crossing is a duplicate only if its `tail`, `step` and `thresholds` are all the same as an earlier one's. Its `totals` may differ. The tail and step aren't enough, since after such a crash "A #2" may be deferred again with other thresholds, and has to be acted on. The limit is that a step that's extended after such a crash has other thresholds too, so it's sent again.

**Fakes.** A test that says `with deferred` gets a fake of each port. It can read `WorkOrders.opened` and `Grounding.grounded`, and set either's `refusal` to make it refuse.

## What's proved
**Totals and thresholds**
- A new tracker has the tail and totals that it was given, and no steps. Its tail never changes.
- A flight adds exactly its hours and cycles. No call lowers either total, or turns the calendar back.
- Only `advance_to` moves the calendar by more than 180 days. A flight that's dated further ahead is refused, and no other flight gets `TooFarAhead`. That refusal has the right two dates.
- `Thresholds.after` sets one threshold for each interval that it's given, exactly that long after the first action. It's refused only if one would be out of range.

**Firing**
- A step that isn't signed off fires in the call that first reaches any of its thresholds, and not before.
- Every waiting step has an action, and exactly one action runs when it fires. That it's the action you gave for that step is only tested.
- A step that has fired stays fired. No later flight, day, sign-off or withdrawal runs an action for it.
- A call runs the urgent steps' actions to their end before it starts an ordinary one. Each group goes in the logbook's order, and the firings are returned in the order that they ran.
- A step stays urgent or ordinary, as it was deferred.
- An action is told the aircraft's tail and new totals, and its step's id and thresholds, with any extension.
- A call returns how each action ended. A failure's reason stays on its step, unchanged. `failed_steps` lists exactly the steps that failed and aren't signed off.

**Extensions**
- A step is extended at most once, by exactly the grace that was granted. No threshold is ever earlier than the original, or later than the original plus the margin.
- An extension is accepted exactly when the step is waiting and hasn't had one, and the grace is within the margin, moves a threshold and leaves them all in range.

**Sign-offs and repeats**
- While a step is signed off, it doesn't fire and no action runs for it. Its sign-off changes only by being withdrawn.
- Signing off changes nothing else about the step, no other existing step, and none of the totals.
- A sign-off defers a next step if its step repeats and it isn't final, and otherwise doesn't.
- The next step is due exactly its intervals after the work, and fires at once if the aircraft is already there. It has the same margin, urgent mark and intervals, no extension, and an id that wasn't in use, with the lowest free number from 2 up.
- A repeating inspection always has exactly one step that isn't signed off, or none while a final sign-off stands. That holds across restarts, if the logbook wasn't edited.

**Withdrawals**
- A withdrawal removes the sign-off, and its next step if it has one. Nothing else in the logbook changes, not even the steps' order, except that the step fires if it's due and hasn't fired before.
- The step that's removed is of the same inspection, counts from that sign-off's totals, and hadn't fired, been extended or been signed off.
- When a withdrawal is refused with `:next_step_signed_off`, the aircraft hasn't reached any threshold of that next step, so withdrawing its sign-off straight away fires nothing.
- Finding the next step is only tested. The proofs don't rule out missing it, and so refusing a good withdrawal, or mixing up the next steps of sign-offs that were made at the same totals.

**Refusals**
- A call that's refused leaves the logbook as it was.
- A sign-off or a withdrawal is refused with the first reason in its list above that applies, and is otherwise accepted.
- The reason that `defer` or `extend` gives is true. Extending a step that's signed off always gives `:signed_off`.
- No action runs until its call has checked that your task has time. If it has none, a call that would fire a step fails with `OutOfTime`, unless another refusal applies. No other call does.
- A call that's accepted and fires nothing doesn't make that check. That the check notices a stop is only tested.

**Work orders and groundings**
- `open_work_order` and `ground_tail` each ask their port once, with the crossing and your text. If they find that they have no time, they don't ask.
- They succeed exactly when the port says yes in time.
- They say "never sent" exactly when they didn't ask, unless your provider refuses with those same words.

**Saving**
- Every logbook reads back unchanged from its JSON, and a restored tracker has exactly the logbook that it was given.

**Where the proofs stop.** They're about one tracker, and about calls that return and aren't canceled partway. If an action panics or never ends, the ones after it don't run. The proofs don't see what your own actions and providers do, or whether you saved the latest logbook. The rules about actions are proved for the actions that this package and its demo use. Dates are worked out by Stet's `time`, which the proofs rely on.

## What's only tested
- That the right action runs: the one that was given to `defer`, `restore` or a withdrawal, or handed on from the step before, and never one from a call that was refused. The one line that starts an action is only tested too.
- Which ids `restore` asks for, and that it accepts every logbook.
- How a repeat's id is spelled from the first step's id and its number.
- That a withdrawal finds the very step that its sign-off deferred, so that only an edited logbook gives `:next_step_missing`.
- That the logbook keeps its steps, and lists the failed ones, in the order that they were deferred.
- The ports' 30 seconds, that the checks for time notice a cancel or a deadline, so that a request with no time to leave isn't called doubtful, and that a grounding is still sent for 5 seconds after the deadline passes during a call. All are on simulated time. Lost and late calls are simulated too.
- That each call that would fire a step is refused after a signal that its task hadn't yet heard of. That's simulated, and test/late_signal.sh sends a real one during a computation that ends in a flight.
- That a call ends within 5 seconds of a stop, and can then be saved as Stopping shows. test/stopping.sh builds that very code, and sends it a real signal.
- That a provider which ignores duplicates as above acts once on each step for each of its sets of thresholds, whichever saves are lost.
- That an importer can't copy a tracker, use it from two tasks or change its logbook. The compiler refuses each, and test/misuse.sh checks that it still does. Nothing stops one from restoring a second tracker from the same logbook, and both would then run its actions.
- The names and layout of the JSON, that older logbooks open, and the fakes.
- That a program can be released with only the one grant. slow/importer.sh releases the demo and a program that makes every call. The gate leaves that out, and runs test/releasable.sh, which looks for the kind of guard that an importer's release would reject.
- Size: test/lifetime.stet flies 100,000 flights past 2,000 steps in about a second. Each flight looks at every step. test/daily_check.stet signs off a daily check for ten years in under a second. Each sign-off looks at every earlier repeat's id. test/many_withdrawals.stet withdraws as many sign-offs in under a second. Each withdrawal that takes a step out looks at every step.

The tracker is also compared with a model, on generated calls and restarts, on each way to extend a step and then reach it, on each mix of marks among four steps, on a repeat that's signed off many times, and on each short history of a repeat before a withdrawal. That covers which actions run, their order, what they're told, why a withdrawal is refused, and every step's record.

## What's checked at run time
Reading a logbook rejects one with a step that's beyond its margin, that's due and still waiting, or that fired early: short of its thresholds, or at totals that the aircraft hasn't reached. It also rejects a sign-off that's ahead of the totals or behind its step's `origin`, intervals that `defer` would refuse, and a repeat whose original thresholds aren't its intervals after its `origin`. It can't notice an edit that leaves a possible logbook, such as a step, an extension or an urgent mark that was taken out. Nor does it compare one step with another, so it doesn't notice a repeat that was taken out or doubled.
