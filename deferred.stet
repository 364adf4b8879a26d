// Stores the follow-up actions of an aircraft's deferred directive steps, and runs each one once,
// when the aircraft first reaches the step's hours, cycles or date.

pub module

import ./thresholds
import ./totals

pub type Hours = totals.Hours
pub type Cycles = totals.Cycles
pub type Totals = totals.Totals
pub type Flight = totals.Flight
pub type OutOfRange = totals.OutOfRange
pub type Thresholds = thresholds.Thresholds
pub type CalendarTime = thresholds.CalendarTime
