// Compares the tracker with a model that's written from the spec and calls nothing of the package.

import deferred {
  ActionFailed, Crossing, Firing, Flight, Grace, Hours, Logbook, Thresholds, Totals, Tracker,
}
import json
import runs
import time { Date }

// Few ids and small amounts, so that calls often meet the same step and land on a threshold.
type Id = a | b | c | broken
type Small = Int where 0 <= it <= 3
type Limit = Int where 0 <= it <= 12

// About 180 days after a Limit, so that some flights are refused and some aren't.
type FarDay = Int where 178 <= it <= 200

// Each array has tenths of an hour, cycles and days since 1970, in that order.
type Call =
  | defer(Id, due: [Limit?; 3], margin: [Small; 3], is_urgent: Bool)
  | extend(Id, [Small; 3])
  | fly(tenths: Small, cycles: Small, day: Limit)
  | fly_far(tenths: Small, cycles: Small, day: FarDay)
  | advance(day: Limit)
  | advance_far(day: FarDay)
  | restart

data ModelStep {
  id: Id,
  original: [Int?; 3],
  due: [Int?; 3],
  margin: [Small; 3],
  is_urgent: Bool,
  is_extended: Bool = false,
  fired_at: [Int; 3]? = none,
}

// `told` has what each action was told, in the order that they ran.
data Model { tail: Text, used: [Int; 3], steps: List<ModelStep> = [], told: List<Crossing> = [] }

// Returns whether the call is accepted.
fn Model.apply(edit self, call: Call) -> Bool {
  match call {
    :defer(id, due, margin, is_urgent) => {
      if @steps.any(step => step.id == id) or due.all(limit => limit is none) { return false }
      original: [Int?; 3] = [due[0], due[1], due[2]]
      @steps.push(ModelStep { id, original, due: original, margin, is_urgent })
    }
    :extend(id, grace) => {
      edit step = @steps.first_where(step => step.id == id) else return false
      if step.is_extended or step.fired_at is not none { return false }
      if [0, 1, 2].any(kind => grace[kind] > step.margin[kind]) { return false }
      for kind in 0..3 {
        if step.due[kind] is some(limit) and grace[kind] > 0 {
          step.due[kind] = limit + grace[kind]
          step.is_extended = true
        }
      }

      if not step.is_extended { return false }
    }
    :fly(tenths, cycles, day) => @used = [@used[0] + tenths, @used[1] + cycles, max(@used[2], day)]
    :fly_far(tenths, cycles, day) => {
      if day > @used[2] + 180 { return false }
      @used = [@used[0] + tenths, @used[1] + cycles, max(@used[2], day)]
    }
    :advance(day) => @used[2] = max(@used[2], day)
    :advance_far(day) => @used[2] = max(@used[2], day)
    :restart => {}
  }

  @fire(is_urgent: true)
  @fire(is_urgent: false)
  true
}

// Fires the due steps that have this mark, in the order that they were deferred.
fn Model.fire(edit self, is_urgent: Bool) {
  for edit step in @steps {
    if step.is_urgent == is_urgent
        and step.fired_at is none
        and [0, 1, 2].any(kind => step.due[kind] is some(limit) and @used[kind] >= limit) {
      step.fired_at = @used
      thresholds = thresholds_of(step.due)
      @told.push(Crossing { tail: @tail, step: step.id.name, thresholds, totals: totals_of(@used) })
    }
  }
}

port Actions {
  ran(id: Str, crossing: Crossing)
}

// Each action records the id that it was stored under, so one that's run for another step shows.
fn action(id: Str) -> deferred.FollowUp {
  crossing => {
    Actions.ran(id, crossing)
    if crossing.step == "broken" { fail ActionFailed { reason: "broken" } }
  }
}

fn day_of(number: Int) -> Date { Date.from_day_number(number) }

fn grace_of(amounts: [Small; 3]) -> Grace {
  Grace { hours: Hours.units(amounts[0]), cycles: amounts[1], days: amounts[2] }
}

fn totals_of(used: [Int; 3]) -> Totals {
  Totals { hours: Hours.units(used[0]), cycles: used[1], day: day_of(used[2]) }
}

fn thresholds_of(due: [Int?; 3]) -> Thresholds {
  var thresholds = Thresholds { day: due[2].map(day => day_of(day)) }
  if due[0] is some(tenths) { thresholds.hours = Hours.units(tenths) }
  if due[1] is some(cycles) { thresholds.cycles = cycles }
  thresholds
}

// Returns what the call fired, or none if it was refused.
fn apply(edit tracker: Tracker, call: Call) -> List<Firing>? {
  match call {
    :defer(id, due, margin, is_urgent) => {
      thresholds = thresholds_of([due[0], due[1], due[2]])
      grace = grace_of(margin)
      firing = tracker.defer(id.name, thresholds, action(id.name), grace, is_urgent) catch _ {
        return none
      }

      if firing is some(fired) { [fired] } else { [] }
    }
    :extend(id, grace) => {
      tracker.extend(id.name, grace_of(grace)) catch _ { return none }
      []
    }
    :fly(tenths, cycles, day) =>
      tracker.add_flight(Flight { hours: Hours.units(tenths), cycles, day: day_of(day) })
    :fly_far(tenths, cycles, day) => {
      flight = Flight { hours: Hours.units(tenths), cycles, day: day_of(day) }
      tracker.add_flight(flight) catch _ { return none }
    }
    :advance(day) => tracker.advance_to(day_of(day))
    :advance_far(day) => tracker.advance_to(day_of(day))
    :restart => {
      tracker = Tracker.restore(json.decode_saved<Logbook>(json.encode(tracker.logbook)), action)
      []
    }
  }
}

fn expect_same_state(logbook: Logbook, model: Model) {
  expect logbook.tail == model.tail and logbook.totals == totals_of(model.used)
  expect logbook.steps.keys() == model.steps.map(step => copy step.id.name)
  for expected in model.steps {
    step = logbook.steps[expected.id.name]
    expect step.original == thresholds_of(expected.original)
    expect step.thresholds == thresholds_of(expected.due)
    expect step.margin == grace_of(expected.margin) and step.is_extended() == expected.is_extended
    expect step.is_urgent == expected.is_urgent
    expect step.fired_at == expected.fired_at.map(used => totals_of(used))
    expect step.failure == if step.has_fired() and expected.id == :broken { "broken" } else { none }
  }
}

// Makes each call on both, and returns the model as it ends up.
fn compare(tail: Str, start: [Small; 3], calls: [Call]) -> Model {
  runs.keeping(() => {
    var model = Model { tail, used: [start[0], start[1], start[2]] }
    var tracker = Tracker.new(tail, totals_of(model.used)), reported = List<Text>()
    for call in calls {
      firings = apply(edit tracker, call)
      expect (firings is not none) == model.apply(call)
      for firing in firings else [] {
        expect firing.outcome == if firing.step == "broken" { :failed("broken") } else { :done }
        reported.push(firing.step)
      }

      ran = model.told.map(crossing => crossing.step)
      expect Actions.ran.calls.map(each => each.args.id) == ran and reported == ran
      expect Actions.ran.calls.map(each => each.args.crossing) == model.told
      expect tracker.logbook.failed_steps() == ran.filter(id => id == "broken")
      expect_same_state(tracker.logbook, model)
    }

    model
  })
}

test "the tracker agrees with the model, across restarts" (
  tail: Text,
  start: [Small; 3],
  calls: List<Call>,
) {
  _ = compare(tail, start, calls)
}

// Generated calls seldom extend a step and then reach it, so this does that for every kind of step.
test "the tracker agrees with the model on each way to extend a step and then reach it" {
  due: [Limit?; 3] = [each(none, 3), each(none, 4), each(none, 5)]
  grace: [Small; 3] = each([1, 0, 0], [0, 1, 0], [0, 0, 1], [1, 2, 3])
  is_urgent = each(false, true)
  var calls: List<Call> = [:defer(:a, due, margin: [1, 2, 3], is_urgent), :extend(:a, grace)]
  if each(false, true) { calls.push(:restart) }

  // One total rises at a time, a unit each call, and any of them may go first.
  first = each(0..3)
  for kind in first..first + 3 {
    for day in 1..=8 {
      calls.push(match kind % 3 {
        0 => :fly(tenths: 1, cycles: 0, day: 0)
        1 => :fly(tenths: 0, cycles: 1, day: 0)
        else => :advance(day)
      })
    }
  }

  expect compare("G-ABCD", [1, 2, 3], calls).told.size == if due == [none; 3] { 0 } else { 1 }
}

// They seldom make several steps due at once either, so this does that for every mix of marks.
test "the tracker agrees with the model on the order of steps that come due together" {
  var calls = List<Call>()
  for id in [Id.c, Id.broken, Id.a, Id.b] {
    limit: Limit = each(1, 2)
    calls.push(:defer(id, [none, limit, limit], margin: [0; 3], is_urgent: each(false, true)))
  }

  for day in 1..=2 {
    calls.push(each(Call.fly(tenths: 0, cycles: 1, day: 0), Call.advance(day)))
  }

  expect compare("G-ABCD", [0; 3], calls + [:advance(2)]).told.size == 4
}
