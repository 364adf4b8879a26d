# Notes

## Open questions about the spec
- **Is a threshold crossed when it's reached, or only when it's passed?** Here, when it's reached: a step that's due at 600 hours fires at 600.0, and one that's due on a date fires on that date. That's the earlier reading, and so the safer one.
- **What if a follow-up fails,** as when the work-order system is down? The spec says "only once", so the step counts as fired and its action isn't run again. The failure is returned, and stays on the step for a planner to act on.
- **May a step be extended after its threshold was crossed?** No. Its action has fired, and the spec says that it's never due again.
- **Should a grounding go ahead of work orders that come due with it?** Here, actions run in the order that they were deferred, so a grounding can wait 30 seconds for each work order that hangs before it.
- **Should an action that was never sent be kept for the next call?** That happens when the caller's deadline passes during a call. Here it counts as failed, and someone follows it up by hand. Keeping it would need a new saved state, "due and not yet run".
- **Should the package guard against an importer's own action that hangs or panics?** Here it doesn't, so a grounding that's next in line waits without limit, or never runs. The alternative is to run each action isolated, with a time limit.
- **Should a mistaken flight be refused, or be possible to correct?** Here neither. A flight dated 2072 in place of 2027 fires every step that has an earlier date, and each such step that's deferred afterward. A flight that's given twice counts twice. The alternative is a limit on how far one call moves the calendar, and an id for each flight.
- **Should an extension stand if a flight that's logged later had already crossed the original threshold?** Here it does, since it's judged by the flights and days that the tracker has been given. The alternative is to record the day of the extension, and fire the step.

## Rules that must always hold
1. Adding a flight never lowers the aircraft's hours or cycles, and the calendar never goes back.
2. No step is missed: its action fires as soon as any one of its thresholds is reached, and not before.
3. No step's action fires twice, and a step that has fired is never due again.
4. A step is extended at most once.
5. An extended threshold is never more than the original plus the directive's margin.
6. A call that's refused changes nothing.
7. An action's failure is never lost: it's returned, and stays on its step.
8. A call that begins after its task was canceled, or past its deadline, uses up no step.

## Other rules
- A flight that's logged after an extension counts against the extended thresholds, whenever it was flown.
- Grace for a kind of threshold that a step doesn't have is ignored, as long as it's within the margin. An extension that would move nothing is refused, and doesn't use up the step's one extension.
- Months that end in a shorter month end on its last day, so twelve months after 29 February is 28 February.
- The work-order and grounding ports have 30 seconds to answer. After that the action has failed, and its reason says that the request may still have gone through.
- If the caller's own deadline passes during a call, or its task is canceled then, the work orders that are left fail unsent. The groundings that are left share 5 more seconds, and any whose turn comes after those fails unsent too.
- Hours or cycles that don't fit in 64 bits, and dates after the year 9999, are refused.
