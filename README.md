# deferred

A Stet package that stores the follow-up actions of an aircraft's deferred directive steps, and runs each one once, when the aircraft first reaches the step's hours, cycles or date.
