# Reviews

## 2027-01-07, at 0f76018
**No bug found.**

### What was tried
All through a built program that imports the package.
- 200,000 random calls in 2,000 histories, compared with a separate model after each call. They had odd ids ("", "A #2 #2", quotes, NUL), sign-offs at equal totals, month ends, calls past their deadline, and restarts from JSON with reordered steps. Nothing differed.
- 200 logbooks saved by the version before withdrawals. Each opened, and each sign-off was withdrawn or refused as README.md says.
- Saved JSON that was cut short, doubled, misspelled or impossible, or had a key twice. Each was rejected.
- The largest cycles and intervals, and the years 0 and 9999. Hung providers and a deadline during a call, on the real clock. README.md's example, and the demo.
- Size: 200,000 steps due on one flight take 2 s, and so do 20 weekly inspections over 30 years.

### For the owner to decide
Each of these was seen, and could hurt a user, but follows README.md or NOTES.md. Worst first. Unless it says otherwise, "A" is a grounding that's due at 1600.0 hours and repeats every 600.

1. **After a crash, a provider that follows README.md can drop a real grounding.** At 1510.0 hours, A is signed off at 151.0 by mistake, so "A #2" fires at once. The program crashes before it saves. After the restart, A is signed off at 1510.0, and "A #2" fires at 2110.0. Both crossings have the same `tail` and `step`, and README.md tells providers to ignore the second. Their `thresholds` differ. Should those be part of the key?
2. **"Withdraw that sign-off first" can ground the tail, and gain nothing.** A is signed off at 1150.0 by mistake, and "A #2" at 1700.0. At 1800.0, withdrawing A's is refused with `:next_step_signed_off`. Withdrawing that of "A #2", as README.md says to, fires it for the mistaken threshold of 1750.0. A's is then refused for good, with `:next_step_fired`. This is NOTES.md's two open questions meeting, and nothing warns of it.
3. **Some mistaken sign-offs can't be withdrawn, though the ticket gives no exception** (NOTES.md's first open question). A dropped digit, as in 151.0 for 1510.0, grounds the tail at once, and the sign-off stands. So does writing last year on a yearly inspection. If A is signed off in error at 1510.0 and "A #2" is then extended, it stands too, and the aircraft flies past 1600.0 with nothing sent.
4. **Mending a typo can ground an aircraft whose work was done** (the second open question). The work is done at 1510.0 and typed as 1150.0. Withdrawing that at 1610.0 fires A.
5. **Taking steps out of a saved logbook goes unnoticed.** With the signed-off "A" and "A #2" archived, signing off "A #3" defers a second "A #2". A provider would ignore its firing as a repeat, and the sign-off can't be withdrawn. With the waiting "A #3" taken out, the logbook opens, and the inspection is never due again.
6. **A wrong flight or day can't be taken back.** A flight of 730.0 hours for 7.3, a flight given twice, a flight dated 2027-07-01 for 2027-01-07, and `advance_to` 2072 for 2027 each fired a grounding early, and used its step up.
7. **A grounding may never be sent, and isn't tried again.** If its provider refuses, or earlier groundings use up the 5 seconds after a deadline, only the call's result and `failed_steps()` say so. Later flights are accepted as usual.
8. **An extension can be granted after the threshold was really crossed.** At 1595.0, A is extended by 60. A flight of 10.0 hours from the day before is then logged, and nothing fires.
