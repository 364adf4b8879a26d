# Notes

## Rules that must always hold
1. The aircraft's hours and cycles never go down, and the calendar never goes back. No flight moves it by more than 180 days.
2. A step's action fires as soon as any one of its thresholds is reached, never before, and never again. It doesn't fire while the step is signed off. If that's withdrawn after a threshold was reached, a step that hasn't fired fires then.
3. A step is extended at most once, and never past its original thresholds plus the directive's margin.
4. A step stays urgent or ordinary, as it was deferred. In one call, no ordinary step's action starts before every urgent one that's due has run.
5. A call that's refused changes nothing.
6. An action's failure is never lost: it's returned, and stays on its step.
7. "Never sent" is never said of a request that the other system received.
8. No sign-off is ahead of the tracker's totals, or behind the sign-off that deferred its step.
9. Until a final sign-off, a repeating inspection has exactly one step that isn't signed off, also across restarts. A repeat's original thresholds are exactly its intervals after the work that was last signed off.
10. A sign-off changes only by being withdrawn, which changes none of the totals and no step of another inspection. It stands for good once its next step has fired, been extended or come due.
11. When a withdrawal is refused as "next step signed off", withdrawing that next step's sign-off straight away fires nothing.
12. A call that begins after its task was told to stop, by a cancel or a signal, or past its deadline, uses up no step. README.md gives the limit, which is a signal in the last few milliseconds.
13. After a stop, a logbook that's saved as README.md shows has all that the last call did.
14. A provider that ignores duplicates as README.md says never ignores a crossing with other thresholds.
15. A program that imports the package can be released with `may use tasks` alone, whichever calls and actions it uses.

## Other rules
- Months that end in a shorter month end on its last day, so twelve months after 29 February is 28 February. A monthly repeat that's signed off on 28 February is next due on 28 March.
- An extension stands, even if a flight that's logged later had crossed the original threshold. That flight counts against the extended thresholds.
- Grace for a kind of threshold that a step doesn't have is ignored, as long as it's within the margin.
- A step that doesn't repeat can be signed off as final too. The mark is kept, and changes nothing.
- A sign-off may be at the very totals of the one before it. Its next step is then due at the same original thresholds.
- Paperwork that's several intervals late defers one next step, which fires once. The intervals that were missed get no steps of their own.
- An interval that's too long ever to fit isn't refused when its step is deferred. Only a final sign-off of that step is then accepted.
- An id that was given to `defer` is a first step's id, whatever it looks like, so the step after such an "A #2" is "A #2 #2".
- The work-order and grounding ports have 30 seconds to answer. After that the action has failed, and its reason says that the request may still have gone through.
- If the caller's own deadline passes during a call, or its task is canceled then, the work orders that are left are never sent, even urgent ones. The groundings that are left share 5 more seconds, and any whose turn comes after those is never sent either.
- Hours or cycles that don't fit in 64 bits, and dates after the year 9999, are refused.
