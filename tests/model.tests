// Compares the tracker with a model that's written from the spec and calls nothing of the package.

import deferred {
  ActionFailed, Crossing, Firing, Flight, Grace, Hours, Intervals, Logbook, Thresholds, Totals,
  Tracker, WithdrawRefusal,
}
import runs
import time { Date }
import ./tracker_helpers { restart }

// Few ids and small amounts, so that calls often meet the same step and land on a threshold.
table Id | text: Str {
  a      | "a"
  b      | "b"
  c      | "c"
  broken | "broken"
  a_2    | "a #2"
  a_3    | "a #3"
}

type Small = Int where 0 <= it <= 3
type Gap = Int where 1 <= it <= 3
type Limit = Int where 0 <= it <= 12

// How far a sign-off is behind the tracker.
type Lag = Int where -1 <= it <= 3

// About 180 days after a Limit, so that some flights are refused and some aren't.
type FarDay = Int where 178 <= it <= 200

// Each array has tenths of an hour, cycles and days since 1970, in that order.
type Call =
  | defer(Id, due: [Limit?; 3], margin: [Small; 3], is_urgent: Bool, repeat: [Small?; 3]?)
  | extend(Id, [Small; 3])
  | sign_off(Id, lag: [Lag; 3], is_final: Bool)
  | sign_off_newest(lag: [Small; 3])
  | withdraw(Id, action: Id)
  | withdraw_recent(back: Small, action: Id)
  | fly(tenths: Small, cycles: Small, day: Limit)
  | fly_far(tenths: Small, cycles: Small, day: FarDay)
  | advance(day: Limit)
  | advance_far(day: FarDay)
  | restart

data ModelStep {
  id: Text,
  first_id: Text,
  action: Text,
  original: [Int?; 3],
  due: [Int?; 3],
  margin: [Small; 3],
  is_urgent: Bool,
  repeat: [Small?; 3]?,
  is_extended: Bool = false,
  fired_at: [Int; 3]? = none,
  has_failed: Bool = false,
  deferred_by: Text? = none,
  last_done_at: [Int; 3]? = none,
  done_at: [Int; 3]? = none,
  is_final: Bool = false,
}

// `ran` has the actions in the order that they ran, and `told` has what each was told. `refusals`
// has why each withdrawal that was refused was.
data Model {
  tail: Text,
  used: [Int; 3],
  steps: List<ModelStep> = [],
  ran: List<Text> = [],
  told: List<Crossing> = [],
  refusals: List<WithdrawRefusal> = [],
}

// Returns whether the call is accepted.
fn Model.apply(edit self, call: Call) -> Bool {
  match call {
    :defer(id, due, margin, is_urgent, repeat) => {
      if @has(id.text) or due.all(limit => limit is none) { return false }
      if repeat is some(gaps) and (gaps.all(gap => gap is none) or gaps.has(0)) { return false }
      original: [Int?; 3] = [due[0], due[1], due[2]]
      @steps.push(ModelStep {
        id: id.text,
        first_id: id.text,
        action: id.text,
        original,
        due: original,
        margin,
        is_urgent,
        repeat,
      })
    }
    :extend(id, grace) => {
      edit step = @steps.first_where(step => step.id == id.text) else return false
      if step.is_extended or step.fired_at is not none or step.done_at is not none { return false }
      if [0, 1, 2].any(kind => grace[kind] > step.margin[kind]) { return false }
      for kind in 0..3 {
        if step.due[kind] is some(limit) and grace[kind] > 0 {
          step.due[kind] = limit + grace[kind]
          step.is_extended = true
        }
      }

      if not step.is_extended { return false }
    }
    :sign_off(id, lag, is_final) => if not @sign_off(id.text, [lag[0], lag[1], lag[2]], is_final) {
      return false
    }
    :sign_off_newest(lag) => {
      id = copy (@steps.last() else return false).id
      if not @sign_off(id, [lag[0], lag[1], lag[2]], is_final: false) { return false }
    }
    :withdraw(id, action) => if not @withdraw(id.text, action.text) { return false }
    :withdraw_recent(back, action) => {
      id = copy (@steps.get(@steps.size - 1 - back) else return false).id
      if not @withdraw(id, action.text) { return false }
    }
    :fly(tenths, cycles, day) => @used = [@used[0] + tenths, @used[1] + cycles, max(@used[2], day)]
    :fly_far(tenths, cycles, day) => {
      if day > @used[2] + 180 { return false }
      @used = [@used[0] + tenths, @used[1] + cycles, max(@used[2], day)]
    }
    :advance(day) => @used[2] = max(@used[2], day)
    :advance_far(day) => @used[2] = max(@used[2], day)
    :restart => {
      for edit step in @steps { step.action = step.first_id }
    }
  }

  @fire(is_urgent: true)
  @fire(is_urgent: false)
  true
}

fn Model.has_failed(self, id: Str) -> Bool { @steps.any(step => step.id == id and step.has_failed) }

fn Model.ids_to_ask_for(self) -> List<Text> {
  @steps
    .filter(step => step.done_at is none and (step.fired_at is none or step.repeat is not none))
    .map(step => step.first_id)
}

fn Model.has(self, id: Str) -> Bool { @steps.any(step => step.id == id) }

// Returns whether the sign-off is accepted.
fn Model.sign_off(edit self, id: Str, lag: [Int; 3], is_final: Bool) -> Bool {
  done_at = [max(@used[0] - lag[0], 0), max(@used[1] - lag[1], 0), @used[2] - lag[2]]
  at = @steps.find_where(step => step.id == id) else return false
  step = copy @steps[at]
  if step.done_at is not none or lag.has(-1) { return false }
  for other in @steps {
    if other.first_id == step.first_id
        and other.done_at is some(earlier)
        and [0, 1, 2].any(kind => done_at[kind] < earlier[kind]) {
      return false
    }
  }

  @steps[at].done_at = done_at
  @steps[at].is_final = is_final
  if step.repeat is some(gaps) and not is_final {
    ids = List.filled_by(@steps.size + 1, index => "{step.first_id} #{index + 2}")
    var due: [Int?; 3] = [none; 3]
    for kind in 0..3 { due[kind] = gaps[kind].map(gap => done_at[kind] + gap) }
    @steps.push(ModelStep {
      ..step,
      id: ids.filter(each => not @has(each))[0],
      original: due,
      due,
      is_extended: false,
      fired_at: none,
      has_failed: false,
      deferred_by: id,
      last_done_at: done_at,
    })
  }

  true
}

// Returns whether the withdrawal is accepted.
fn Model.withdraw(edit self, id: Str, action: Str) -> Bool {
  if @refusal_to_withdraw(id) is some(reason) {
    @refusals.push(reason)
    return false
  }

  edit step = @steps.first_where(step => step.id == id) else panic("it would have been refused")
  step.done_at = none
  step.action = action
  @steps.retain(other => other.deferred_by != id)
  true
}

fn Model.refusal_to_withdraw(self, id: Str) -> WithdrawRefusal? {
  step = @steps.first_where(each => each.id == id) else return :unknown_step
  if step.done_at is none { return :not_signed_off }
  next = try @steps.first_where(each => each.deferred_by == id)
  if next.fired_at is not none { return :next_step_fired }
  if next.is_extended { return :next_step_extended }
  if next.done_at is none { return none }
  if next.is_reached_at(@used) { :next_step_came_due } else { :next_step_signed_off }
}

fn ModelStep.is_reached_at(self, used: [Int; 3]) -> Bool {
  [0, 1, 2].any(kind => @due[kind] is some(limit) and used[kind] >= limit)
}

// Fires the due steps that have this mark, in the order that they were deferred.
fn Model.fire(edit self, is_urgent: Bool) {
  for edit step in @steps {
    if step.is_urgent == is_urgent
        and step.fired_at is none
        and step.done_at is none
        and step.is_reached_at(@used) {
      step.fired_at = @used
      step.has_failed = step.action == "broken"
      @ran.push(step.action)
      thresholds = thresholds_of(step.due)
      @told.push(Crossing { tail: @tail, step: step.id, thresholds, totals: totals_of(@used) })
    }
  }
}

port Actions {
  ran(id: Str, crossing: Crossing)
  refused_withdrawal(reason: WithdrawRefusal)
}

// Each action records the id that it was made for, so one that's run for another step shows.
fn action(id: Str) -> deferred.FollowUp {
  crossing => {
    Actions.ran(id, crossing)
    if id == "broken" { fail ActionFailed { reason: "broken" } }
  }
}

fn day_of(number: Int) -> Date { Date.from_day_number(number) }

fn grace_of(amounts: [Small; 3]) -> Grace {
  Grace { hours: Hours.units(amounts[0]), cycles: amounts[1], days: amounts[2] }
}

fn totals_of(used: [Int; 3]) -> Totals {
  Totals { hours: Hours.units(used[0]), cycles: used[1], day: day_of(used[2]) }
}

fn thresholds_of(due: [Int?; 3]) -> Thresholds {
  var thresholds = Thresholds { day: due[2].map(day => day_of(day)) }
  if due[0] is some(tenths) { thresholds.hours = Hours.units(tenths) }
  if due[1] is some(cycles) { thresholds.cycles = cycles }
  thresholds
}

fn intervals_of(gaps: [Small?; 3]) -> Intervals {
  var intervals = Intervals {}
  if gaps[0] is some(tenths) { intervals.hours = Hours.units(tenths) }
  if gaps[1] is some(cycles) { intervals.cycles = cycles }
  if gaps[2] is some(days) { intervals.calendar = :days(days) }
  intervals
}

// Returns what the sign-off fired, or none if it was refused.
fn sign_off(edit tracker: Tracker, id: Str, lag: [Int; 3], is_final: Bool) -> List<Firing>? {
  Totals { hours, cycles, day } = tracker.logbook.totals
  done_at = [max(hours.units - lag[0], 0), max(cycles - lag[1], 0), day.day_number() - lag[2]]
  steps_before = tracker.logbook.steps.size
  next = tracker.sign_off(id, totals_of(done_at), is_final) catch _ { return none }
  expect next?.id == tracker.logbook.steps.keys().get(steps_before)
  if next is some(step) and step.outcome is some(outcome) {
    [Firing { step: step.id, outcome }]
  } else {
    []
  }
}

// Returns what the withdrawal fired, or none if it was refused.
fn withdraw(edit tracker: Tracker, id: Str, action_id: Id) -> List<Firing>? {
  firing = tracker.withdraw_sign_off(id, action(action_id.text)) catch WithdrawRefusal(reason) {
    Actions.refused_withdrawal(reason)
    return none
  }

  if firing is some(fired) { [fired] } else { [] }
}

// Returns what the call fired, or none if it was refused. `asked` gets the ids that a restart asks
// for.
fn apply(edit tracker: Tracker, call: Call, edit asked: List<Text>) -> List<Firing>? {
  match call {
    :defer(id, due, margin, is_urgent, gaps) => {
      thresholds = thresholds_of([due[0], due[1], due[2]])
      grace = grace_of(margin)
      repeat = gaps.map(intervals_of)
      firing = tracker.defer(
        id.text,
        thresholds,
        action(id.text),
        grace,
        is_urgent,
        repeat,
      ) catch _ {
        return none
      }

      if firing is some(fired) { [fired] } else { [] }
    }
    :extend(id, grace) => {
      tracker.extend(id.text, grace_of(grace)) catch _ { return none }
      []
    }
    :sign_off(id, lag, is_final) =>
      sign_off(edit tracker, id.text, [lag[0], lag[1], lag[2]], is_final)
    :sign_off_newest(lag) => {
      ids = tracker.logbook.steps.keys()
      sign_off(edit tracker, try ids.last(), [lag[0], lag[1], lag[2]], is_final: false)
    }
    :withdraw(id, action_id) => withdraw(edit tracker, id.text, action_id)
    :withdraw_recent(back, action_id) => {
      ids = tracker.logbook.steps.keys()
      withdraw(edit tracker, try ids.get(ids.size - 1 - back), action_id)
    }
    :fly(tenths, cycles, day) =>
      tracker.add_flight(Flight { hours: Hours.units(tenths), cycles, day: day_of(day) })
    :fly_far(tenths, cycles, day) => {
      flight = Flight { hours: Hours.units(tenths), cycles, day: day_of(day) }
      tracker.add_flight(flight) catch _ { return none }
    }
    :advance(day) => tracker.advance_to(day_of(day))
    :advance_far(day) => tracker.advance_to(day_of(day))
    :restart => {
      asked = restart(edit tracker, action)
      []
    }
  }
}

fn expect_same_state(logbook: Logbook, model: Model) {
  expect logbook.tail == model.tail and logbook.totals == totals_of(model.used)
  expect logbook.steps.keys() == model.steps.map(step => step.id)
  for expected in model.steps {
    step = logbook.steps[expected.id]
    expect step.original == thresholds_of(expected.original)
    expect step.thresholds == thresholds_of(expected.due)
    expect step.margin == grace_of(expected.margin) and step.is_extended() == expected.is_extended
    expect step.is_urgent == expected.is_urgent
    expect step.fired_at == expected.fired_at.map(used => totals_of(used))
    expect step.failure == if expected.has_failed { "broken" } else { none }
    expect step.repeat == expected.repeat.map(intervals_of)
    expect step.origin == expected.last_done_at.map(used => deferred.Origin {
      first_step: expected.first_id,
      done_at: totals_of(used),
    })

    expect step.sign_off == expected.done_at.map(used => deferred.SignOff {
      done_at: totals_of(used),
      is_final: expected.is_final,
    })
  }

  expect logbook.failed_steps()
    == model.steps.filter(step => step.has_failed and step.done_at is none).map(step => step.id)
}

// Makes each call on both, and returns the model as it ends up.
fn compare(tail: Str, start: [Small; 3], calls: [Call]) -> Model {
  runs.keeping(() => {
    var model = Model { tail, used: [start[0], start[1], start[2]] }
    var tracker = Tracker.new(tail, totals_of(model.used)), reported = List<Text>()
    for call in calls {
      var asked = List<Text>()
      firings = apply(edit tracker, call, edit asked)
      expect (firings is not none) == model.apply(call)
      if call is :restart { expect asked == model.ids_to_ask_for() }
      for firing in firings else [] {
        is_broken = model.has_failed(firing.step)
        expect firing.outcome == if is_broken { :failed("broken") } else { :done }
        reported.push(firing.step)
      }

      expect Actions.ran.calls.map(each => each.args.id) == model.ran
      expect reported == model.told.map(crossing => crossing.step)
      expect Actions.ran.calls.map(each => each.args.crossing) == model.told
      expect Actions.refused_withdrawal.calls.map(each => each.args.reason) == model.refusals
      expect_same_state(tracker.logbook, model)

      // While no save is lost, even an id that was freed fires only once.
      expect Set.of(reported).size == reported.size
    }

    model
  })
}

test "the tracker agrees with the model, across restarts" (
  tail: Text,
  start: [Small; 3],
  calls: List<Call>,
) {
  _ = compare(tail, start, calls)
}

// Generated calls seldom extend a step and then reach it, so this does that for every kind of step.
test "the tracker agrees with the model on each way to extend a step and then reach it" {
  due: [Limit?; 3] = [each(none, 3), each(none, 4), each(none, 5)]
  grace: [Small; 3] = each([1, 0, 0], [0, 1, 0], [0, 0, 1], [1, 2, 3])
  is_urgent = each(false, true)
  var calls: List<Call> = [
    :defer(:a, due, margin: [1, 2, 3], is_urgent, repeat: none),
    :extend(:a, grace),
  ]
  if each(false, true) { calls.push(:restart) }

  // One total rises at a time, a unit each call, and any of them may go first.
  first = each(0..3)
  for kind in first..first + 3 {
    for day in 1..=8 {
      calls.push(match kind % 3 {
        0 => :fly(tenths: 1, cycles: 0, day: 0)
        1 => :fly(tenths: 0, cycles: 1, day: 0)
        else => :advance(day)
      })
    }
  }

  expect compare("G-ABCD", [1, 2, 3], calls).told.size == if due == [none; 3] { 0 } else { 1 }
}

// They seldom make several steps due at once either, so this does that for every mix of marks.
test "the tracker agrees with the model on the order of steps that come due together" {
  var calls = List<Call>()
  for id in [Id.c, Id.broken, Id.a, Id.b] {
    limit: Limit = each(1, 2)
    calls.push(
      :defer(id, [none, limit, limit], margin: [0; 3], is_urgent: each(false, true), repeat: none)
    )
  }

  for day in 1..=2 {
    calls.push(each(Call.fly(tenths: 0, cycles: 1, day: 0), Call.advance(day)))
  }

  expect compare("G-ABCD", [0; 3], calls + [:advance(2)]).told.size == 4
}

// Nor do they often get far into an inspection's repeats, so this starts with one that's under way,
// and signs off the newest step after each call.
test "the tracker agrees with the model on a repeat that's signed off many times" (
  gaps: [Gap?; 3],
  is_urgent: Bool,
  rounds: List<(Call, [Small; 3])>,
) {
  repeat: [Small?; 3] = [gaps[0], gaps[1] else 2, gaps[2]]
  var calls: List<Call> = [
    :defer(each(:a, :broken), [none, 2, none], margin: [1; 3], is_urgent, repeat),
  ]
  for (call, lag) in rounds {
    calls += [:fly(tenths: 1, cycles: 2, day: 3), call, :sign_off_newest(lag)]
  }

  _ = compare("G-ABCD", [0; 3], calls)
}

// A withdrawal turns on what became of the next step, so this tries each short history of a repeat.
test "the tracker agrees with the model on each way to sign off a repeat and withdraw that" {
  var calls: List<Call> = [
    :defer(:a, [none, 2, none], margin: [1; 3], is_urgent: false, repeat: [none, 3, none]),
    :sign_off_newest([0; 3]),
  ]

  for _ in 0..3 {
    calls.push(
      each(
        Call.fly(tenths: 0, cycles: 2, day: 0),
        Call.fly(tenths: 0, cycles: 3, day: 0),
        Call.extend(:a_2, [1; 3]),
        Call.sign_off_newest([0; 3]),
        Call.sign_off(:a_2, [1; 3], is_final: true),
        Call.defer(:a_3, [none, 4, none], margin: [0; 3], is_urgent: true, repeat: none),
        Call.withdraw(:a, action: :broken),
        Call.withdraw(:a_2, action: :b),
        Call.restart,
      )
    )
  }

  calls += [:withdraw(:a_2, action: :c), :withdraw(:a, action: :b), :sign_off(:a, [0; 3], false)]
  _ = compare("G-ABCD", [0; 3], calls + [:fly(tenths: 0, cycles: 3, day: 0)])
}
