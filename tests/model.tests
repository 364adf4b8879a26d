// Compares the tracker with a model that's written from the spec and calls nothing of the package.

import deferred { ActionFailed, Firing, Flight, Grace, Hours, Logbook, Thresholds, Totals, Tracker }
import json
import runs
import time { Date }

// Few ids and small amounts, so that calls often meet the same step and land on a threshold.
type Id = a | b | broken
type Small = Int where 0 <= it <= 3
type Limit = Int where 0 <= it <= 12

// Each array has tenths of an hour, cycles and days since 1970, in that order.
type Call =
  | defer(Id, due: [Limit?; 3], margin: [Small; 3])
  | extend(Id, [Small; 3])
  | fly(tenths: Small, cycles: Small, day: Limit)
  | advance(day: Limit)
  | restart

data ModelStep {
  id: Id,
  due: [Int?; 3],
  margin: [Small; 3],
  is_extended: Bool = false,
  has_fired: Bool = false,
}

data Model { used: [Int; 3] = [0; 3], steps: List<ModelStep> = [], ran: List<Text> = [] }

// Returns whether the call is accepted.
fn Model.apply(edit self, call: Call) -> Bool {
  match call {
    :defer(id, due, margin) => {
      if @steps.any(step => step.id == id) or due.all(limit => limit is none) { return false }
      @steps.push(ModelStep { id, due: [due[0], due[1], due[2]], margin })
    }
    :extend(id, grace) => {
      edit step = @steps.first_where(step => step.id == id) else return false
      if step.is_extended or step.has_fired { return false }
      if [0, 1, 2].any(kind => grace[kind] > step.margin[kind]) { return false }
      for kind in 0..3 {
        if step.due[kind] is some(limit) and grace[kind] > 0 {
          step.due[kind] = limit + grace[kind]
          step.is_extended = true
        }
      }

      if not step.is_extended { return false }
    }
    :fly(tenths, cycles, day) => @used = [@used[0] + tenths, @used[1] + cycles, max(@used[2], day)]
    :advance(day) => @used[2] = max(@used[2], day)
    :restart => {}
  }

  for edit step in @steps {
    if not step.has_fired
        and [0, 1, 2].any(kind => step.due[kind] is some(limit) and @used[kind] >= limit) {
      step.has_fired = true
      @ran.push(step.id.name)
    }
  }

  true
}

port Actions {
  ran(id: Str)
}

// Each action records the id that it was stored under, so one that's run for another step shows.
fn action(id: Str) -> deferred.FollowUp {
  crossing => {
    Actions.ran(id)
    if crossing.step == "broken" { fail ActionFailed { reason: "broken" } }
  }
}

fn day_of(number: Int) -> Date { Date.from_day_number(number) }

fn grace_of(amounts: [Small; 3]) -> Grace {
  Grace { hours: Hours.units(amounts[0]), cycles: amounts[1], days: amounts[2] }
}

fn totals_of(used: [Int; 3]) -> Totals {
  Totals { hours: Hours.units(used[0]), cycles: used[1], day: day_of(used[2]) }
}

// Returns what the call fired, or none if it was refused.
fn apply(edit tracker: Tracker, call: Call) -> List<Firing>? {
  match call {
    :defer(id, due, margin) => {
      var thresholds = Thresholds { day: due[2].map(day => day_of(day)) }
      if due[0] is some(tenths) { thresholds.hours = Hours.units(tenths) }
      if due[1] is some(cycles) { thresholds.cycles = cycles }
      firing = tracker.defer(id.name, thresholds, action(id.name), grace_of(margin)) catch _ {
        return none
      }

      if firing is some(fired) { [fired] } else { [] }
    }
    :extend(id, grace) => {
      tracker.extend(id.name, grace_of(grace)) catch _ { return none }
      []
    }
    :fly(tenths, cycles, day) =>
      tracker.add_flight(Flight { hours: Hours.units(tenths), cycles, day: day_of(day) })
    :advance(day) => tracker.advance_to(day_of(day))
    :restart => {
      tracker = Tracker.restore(json.decode<Logbook>(json.encode(tracker.logbook)), action)
      []
    }
  }
}

test "the tracker agrees with the model, across restarts" (calls: List<Call>) {
  runs.keeping(() => {
    var model = Model {}, tracker = Tracker.new("N101", totals_of([0; 3])), reported = List<Text>()
    for call in calls {
      firings = apply(edit tracker, call)
      expect (firings is not none) == model.apply(call)
      for firing in firings else [] {
        expect firing.outcome == if firing.step == "broken" { :failed("broken") } else { :done }
        reported.push(firing.step)
      }

      expect Actions.ran.calls.map(ran => ran.args.id) == model.ran and reported == model.ran
      expect tracker.logbook.totals == totals_of(model.used)
      expect tracker.logbook.failed_steps() == model.ran.filter(id => id == "broken")
    }
  })
}
