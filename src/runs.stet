// What a run of a model is, and what it takes for one to break a limit. Like meaning.stet, which
// says what a single step does, this is only for claims.
import ./meaning { Instant, is_too_long, signal_of }
import ./model { Action, Deadline, Goal, Model }

// A delay, and then a step of the machines, unless there are no actions.
pub spec data Step { delay: Int, actions: List<Action> }

// Delays are in `scale`ths of a tick, so they can be any fractions.
pub spec data Run { scale: Int, steps: List<Step> }

// No run breaks the limit, or for soundness, takes a faulty step.
pub spec fn is_kept(model: Model, goal: Goal) -> Bool {
  opaque
  every run: Run { not breaks(model, goal, run) }
}

pub spec fn breaks(model: Model, goal: Goal, run: Run) -> Bool {
  end = reached(model, run.scale, run.steps)
  run.scale > 0 and match goal {
    :soundness => end is none and is_possible(model, run.scale, run.steps)
    :limit(:forbid(condition)) => end is some(now) and now.holds(condition)
    :limit(:deadline(deadline)) => end is not none
      and any waited in waits(model, deadline, run.scale, run.steps) {
        is_too_long(waited, run.scale, deadline)
      }
  }
}

// The model allows every delay and step, and none is faulty, unless it's the last.
pub spec fn is_possible(model: Model, scale: Int, steps: [Step]) -> Bool {
  last = steps.last() else return true
  reached(model, scale, steps[..steps.size - 1]) is some(before) and allows(model, before, last)
}

// Where the steps lead. This is none if any of them is impossible or faulty.
pub spec fn reached(model: Model, scale: Int, steps: [Step]) -> Instant? {
  last = steps.last() else return start(model, scale)
  before = try reached(model, scale, steps[..steps.size - 1])
  if not allows(model, before, last) { return none }
  now = later(before, last.delay)
  if last.actions.is_empty() { now } else { now.after(model, last.actions) }
}

pub spec fn start(model: Model, scale: Int) -> Instant {
  Instant {
    states: model.machines.map(_ => Size(0)),
    values: model.variables.map(variable => variable.initial),
    clocks: model.clocks.map(_ => 0),
    scale,
  }
}

// A `while` only has upper bounds, so one that holds after a delay has held throughout.
pub spec fn allows(model: Model, before: Instant, step: Step) -> Bool {
  now = later(before, step.delay)
  step.delay >= 0
    and now.may_stay(model)
    and (step.actions.is_empty() or now.can_take(model, step.actions))
}

pub spec fn later(now: Instant, delay: Int) -> Instant {
  Instant { ..now, clocks: now.clocks.map(clock => clock + delay) }
}

// How long each trigger that's still unanswered has waited, from the oldest to the newest.
pub spec fn waits(model: Model, deadline: Deadline, scale: Int, steps: [Step]) -> [Int] {
  claim every waited in result { 0 <= waited <= result[0] }

  now = reached(model, scale, steps) else return []
  last = steps.last() else return if now.triggers(deadline, none, none) { [0] } else { [] }
  earlier = steps[..steps.size - 1]
  before = reached(model, scale, earlier) else return []
  older = waits(model, deadline, scale, earlier).map(waited => waited + last.delay)
  if last.actions.is_empty() { return older }
  sent = signal_of(model, last.actions)
  (if now.answers(deadline, sent) { [] } else { older })
    + if now.triggers(deadline, later(before, last.delay), sent) { [0] } else { [] }
}

pub proof fn begins_possibly(model: Model, scale: Int, steps: [Step], count: Int) {
  require 0 <= count <= steps.size
  claim if is_possible(model, scale, steps) { is_possible(model, scale, steps[..count]) }
  decreases steps.size

  if count < steps.size {
    begins_possibly(model, scale, steps[..steps.size - 1], count)
  }
}
