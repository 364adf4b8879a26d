// Stores the follow-up actions of an aircraft's deferred directive steps, and runs each one once,
// when the aircraft first reaches the step's hours, cycles or date. Start from Tracker.
//
// This file has the public data types. The code that runs actions is in the parts below, and none
// of its guards may need a claim, as test/releasable.sh explains.

pub module

must only panic explicitly

import tasks
import time { Date }
import ./logbook
import ./step
import ./thresholds
import ./totals

part tracker, running, ports, time_checks, tracker_specs

// In every part, an action only starts where the claims count it.
claim never uses call_action except [run_action]

pub type Logbook = logbook.Logbook
pub type DeferRefusal = logbook.DeferRefusal
pub type Step = step.Step
pub type ExtendRefusal = step.ExtendRefusal
pub type Origin = step.Origin
pub type SignOff = step.SignOff
pub type SignOffRefusal = step.SignOffRefusal
pub type WithdrawRefusal = step.WithdrawRefusal

pub type Thresholds = thresholds.Thresholds
pub type Grace = thresholds.Grace
pub type CalendarTime = thresholds.CalendarTime
pub type Intervals = thresholds.Intervals

pub type Hours = totals.Hours
pub type Cycles = totals.Cycles
pub type Totals = totals.Totals
pub type Flight = totals.Flight
pub type OutOfRange = totals.OutOfRange
pub type TooFarAhead = totals.TooFarAhead

// An action runs at most once for each step. It may use ports and wait, and says that it didn't
// work by failing.
pub type FollowUp = later fn(Crossing) fails ActionFailed

// What an action is told. A crossing is a duplicate only if its `tail`, `step` and `thresholds` are
// all the same, so another system's idempotency key needs all three: after a crash that lost a
// save, an id may come back with other thresholds. A step that's extended after such a crash is
// therefore sent again.
pub data Crossing { tail: Text, step: Text, thresholds: Thresholds, totals: Totals }

pub data ActionFailed { reason: Text }

ActionFailed is Shown {
  fn text(self) -> Text { "the follow-up failed: {@reason}" }
}

// A call would have fired a step, but its task had been canceled or was past its deadline, so the
// action couldn't have been sent. Nothing has changed, and the call has to be made again.
pub data OutOfTime {}

OutOfTime is Shown {
  fn text(self) -> Text {
    "there was no time left to run a follow-up, so nothing was changed"
  }
}

// A step that a call fired, and how its action ended.
pub data Firing { step: Text, outcome: Outcome }
pub type Outcome = done | failed(reason: Text)

// The step that a sign-off deferred. It has an outcome if it was already due, and so has fired.
pub data NextStep { id: Text, outcome: Outcome? }
