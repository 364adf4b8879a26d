# Notes

## Open questions
None.

## Rules that must always hold
1. Adding a flight never lowers the aircraft's hours or cycles, and the calendar never goes back.
2. No step is missed: its action fires as soon as any one of its thresholds is reached, and not before. The one exception is a step that was signed off first. If that's withdrawn after a threshold was reached, the step fires then.
3. No step's action fires twice, and a step that has fired is never due again.
4. A step is extended at most once.
5. An extended threshold is never more than the original plus the directive's margin.
6. A call that's refused changes nothing.
7. An action's failure is never lost: it's returned, and stays on its step.
8. A call that begins after its task was told to stop, by a cancel or a signal, or past its deadline, uses up no step. README.md gives the limit, which is a signal in the last few milliseconds.
9. In one call, no ordinary step's action starts before every urgent one that's due has run, and each due step still fires exactly once.
10. A step's mark, urgent or ordinary, never changes.
11. No flight moves the calendar by more than 180 days.
12. "Never sent" is never said of a request that the other system received.
13. A sign-off changes only by being withdrawn, and while it stands its step's action never runs. It stands for good once its next step has fired, been extended or come due.
14. Until a final sign-off, a repeating inspection always has exactly one step that isn't signed off, also across restarts.
15. A repeat's original thresholds are exactly its intervals after the work that was last signed off.
16. No sign-off is ahead of the tracker's totals, or behind the sign-off that deferred its step.
17. A withdrawal changes none of the tracker's totals, and no step of another inspection.
18. A program that imports the package can be released with `may use tasks` alone, whichever calls and actions it uses.
19. A provider that ignores duplicates as README.md says never ignores a crossing with other thresholds.
20. After a stop, a logbook that's saved as README.md shows has all that the last call did.
21. When a withdrawal is refused as "next step signed off", withdrawing that next step's sign-off straight away fires nothing.

## Other rules
- Reaching a threshold is crossing it: a step that's due at 600 hours fires at 600.0, and one that's due on a date fires on that date.
- An action that failed, or was never sent, isn't run again. Its step counts as fired, and someone follows it up by hand.
- A step that has fired or is signed off can't be extended. If it's both, the reason is "signed off".
- A sign-off fires nothing but the next step, so a task that's out of time can still make one whose next step isn't due.
- A step that doesn't repeat can be signed off as final too. The mark is kept, and changes nothing.
- A sign-off may be at the very totals of the one before it. Its next step is then due at the same original thresholds.
- A sign-off that's so badly mistyped that its next step fires at once can't be withdrawn.
- A withdrawal fires nothing but its own step, so a task that's out of time can still make one whose step isn't due.
- Paperwork that's several intervals late defers one next step, which fires once. The intervals that were missed get no steps of their own.
- An interval that's too long ever to fit isn't refused when its step is deferred. Only a final sign-off of that step is then accepted.
- An id that was given to `defer` is a first step's id, whatever it looks like, so the step after such an "A #2" is "A #2 #2".
- An extension stands, even if a flight that's logged later had crossed the original threshold. That flight counts against the extended thresholds.
- The package doesn't limit or isolate an importer's own action. The actions after one that hangs or panics wait without limit, or never run.
- A flight that's given twice counts twice.
- Grace for a kind of threshold that a step doesn't have is ignored, as long as it's within the margin. An extension that would move nothing is refused, and doesn't use up the step's one extension.
- Months that end in a shorter month end on its last day, so twelve months after 29 February is 28 February.
- The work-order and grounding ports have 30 seconds to answer. After that the action has failed, and its reason says that the request may still have gone through.
- If the caller's own deadline passes during a call, or its task is canceled then, the work orders that are left are never sent, even urgent ones. The groundings that are left share 5 more seconds, and any whose turn comes after those is never sent either.
- Hours or cycles that don't fit in 64 bits, and dates after the year 9999, are refused.
