# Reviews

## 2027-01-07, at 0f76018
**No bug found.**

### What was tried
All through a built program that imports the package.
- 200,000 random calls in 2,000 histories, compared with a separate model after each call. They had odd ids ("", "A #2 #2", quotes, NUL), sign-offs at equal totals, month ends, calls past their deadline, and restarts from JSON with reordered steps. Nothing differed.
- 200 logbooks saved by the version before withdrawals. Each opened, and each sign-off was withdrawn or refused as README.md says.
- Saved JSON that was cut short, doubled, misspelled or impossible, or had a key twice. Each was rejected.
- The largest cycles and intervals, and the years 0 and 9999. Hung providers and a deadline during a call, on the real clock. README.md's example, and the demo.
- Size: 200,000 steps due on one flight take 2 s, and so do 20 weekly inspections over 30 years.

### For the owner to decide
Each of these was seen, and could hurt a user, but follows README.md or NOTES.md. Worst first. Unless it says otherwise, "A" is a grounding that's due at 1600.0 hours and repeats every 600.

1. **After a crash, a provider that follows README.md can drop a real grounding.** At 1510.0 hours, A is signed off at 151.0 by mistake, so "A #2" fires at once. The program crashes before it saves. After the restart, A is signed off at 1510.0, and "A #2" fires at 2110.0. Both crossings have the same `tail` and `step`, and README.md tells providers to ignore the second. Their `thresholds` differ. Should those be part of the key?
2. **"Withdraw that sign-off first" can ground the tail, and gain nothing.** A is signed off at 1150.0 by mistake, and "A #2" at 1700.0. At 1800.0, withdrawing A's is refused with `:next_step_signed_off`. Withdrawing that of "A #2", as README.md says to, fires it for the mistaken threshold of 1750.0. A's is then refused for good, with `:next_step_fired`. This is NOTES.md's two open questions meeting, and nothing warns of it.
3. **Some mistaken sign-offs can't be withdrawn, though the ticket gives no exception** (NOTES.md's first open question). A dropped digit, as in 151.0 for 1510.0, grounds the tail at once, and the sign-off stands. So does writing last year on a yearly inspection. If A is signed off in error at 1510.0 and "A #2" is then extended, it stands too, and the aircraft flies past 1600.0 with nothing sent.
4. **Mending a typo can ground an aircraft whose work was done** (the second open question). The work is done at 1510.0 and typed as 1150.0. Withdrawing that at 1610.0 fires A.
5. **Taking steps out of a saved logbook goes unnoticed.** With the signed-off "A" and "A #2" archived, signing off "A #3" defers a second "A #2". A provider would ignore its firing as a repeat, and the sign-off can't be withdrawn. With the waiting "A #3" taken out, the logbook opens, and the inspection is never due again.
6. **A wrong flight or day can't be taken back.** A flight of 730.0 hours for 7.3, a flight given twice, a flight dated 2027-07-01 for 2027-01-07, and `advance_to` 2072 for 2027 each fired a grounding early, and used its step up.
7. **A grounding may never be sent, and isn't tried again.** If its provider refuses, or earlier groundings use up the 5 seconds after a deadline, only the call's result and `failed_steps()` say so. Later flights are accepted as usual.
8. **An extension can be granted after the threshold was really crossed.** At 1595.0, A is extended by 60. A flight of 10.0 hours from the day before is then logged, and nothing fires.

## 2027-01-07, second review, at 8aa6034
**One bug found.**

### Bug: a program that uses `open_work_order` or `ground_tail` can't be released
**Input.** Follow README.md, as slow/importer.sh does, and then release the program:
```sh
stet new importer tool empty && cd importer
stet add PATH fleet/deferred
echo '  may use tasks' >> package.stet
sed 's|^import deferred|import fleet/deferred|' PATH/demo/main.stet > src/main.stet
stet accept
stet release
```

**The right answer** is a program in out/. SPEC.md asks for a package that other programs import, to open a work order or ground the tail. This is the package's own demo, added as README.md says, and `stet release` is how a Stet program ships.

**What it did.** It built nothing:
```
deps/fleet.deferred/deferred.stet:170:6: error: unproved: This index may be out of range, and `must only panic explicitly` covers it. This is in package `fleet/deferred`. Its author needs to fix it. Also at 265:10, 487:8, 576:16.
deps/fleet.deferred/deferred.stet:579:5: error: unproved: This call may not satisfy a `require` clause, and `must only panic explicitly` covers it. This is in package `fleet/deferred`. Its author needs to fix it.
FAILED: 5 errors. Nothing was built.
```
- One `defer` with `open_work_order` is enough, and `ground_tail` fails in the same way. A program that calls `withdraw_sign_off` also gets line 345. `--thorough`, `--fresh` and `--no-tests` don't help. The package at d79e08a fails too, so it isn't new.
- Programs whose only actions are their own closures were released, even one that calls `WorkOrders.open` itself.
- Nothing shows it earlier. The importer's `stet test`, `stet build`, `stet prove` and `stet prove deps` pass. So does `stet release` inside this package, of the package or of the demo.

### What else was tried
All from a separate project that added the package. None of it showed a bug.
- README.md's example, and the fakes: refusals, 100 tasks at once, and simulated faults.
- Providers that call a real HTTP server, which refused, dropped the connection or answered late. Providers that panic. SIGTERM before and during a call.
- 300 aircraft at once, with and without a deadline partway. Each "done" was received exactly once, and nothing was received that was "never sent" or refused as `OutOfTime`.
- A logbook as other stores rewrite it: indented, escaped, with a byte-order mark, with nulls, with hours as `600`, `600.500` or `6.005e2`, and with sorted keys. Each opened with the same steps. Cycles written as `1.0` are rejected.
- One inspection signed off 11,000 times takes 2 s in all, and 30,000 times takes 19 s. The last sign-off takes 1 ms.

### For the owner to decide
Each of these was seen, and could hurt a user, but no document rules it out. Worst first. The first review's eight still stand.

1. **A slow grounding can use up the time that the caller needs to save.** A flight fires two groundings. The first is done, and SIGTERM comes while the second hangs. The call returns 5 seconds later, and even `as_cleanup(() => io.save(…))` then fails, since a task's cleanups share those seconds. The flight and both firings aren't saved. A plain `io.save` fails after any such stop. Saving inside `tasks.uncanceled` worked. Should README.md's "Save the logbook after each call" say so?
2. **A restart can undo the action that a withdrawal gave to a repeat.** "A" is a repeating work order. The sign-off of "A #2" is withdrawn with a grounding, which is "the step's from then on". `restore` asks only for "A", as the ticket says. So an importer that keeps actions by step id gives the old one, and "A #2" opens a work order and grounds nothing. README.md doesn't say to keep the new action under the first step's id.
3. **A signal just before a call can still use steps up.** SIGTERM comes while the program is computing, half a second before `add_flight`. Stet only delivers it at the next wait, so the call isn't refused with `OutOfTime`. Its grounding was done, but both work orders were "never sent", and won't be tried again. A deadline that passed in the same way was refused properly.
4. **A provider that panics costs the whole call.** Inside `tasks.isolated`, a grounding was sent and then a work order's provider panicked. The next work order wasn't sent, and the tracker was lost, with the flight and the record of that grounding. NOTES.md names this for an importer's own action, but not for the provider of a ready-made one.
5. **A store that sorts JSON keys changes the order of firing.** Steps "20" and "3" were deferred in that order. With keys sorted shortest first, as Postgres's jsonb does, "3" fired first. That decides which requests are never sent when time runs out. README.md doesn't say that the store has to keep the order.
