// What a run of a model is, and what it takes for one to break a limit. Like meaning.stet, which
// says what a single step does, this is only for claims.
import ./meaning { Instant, is_too_long, signal_of }
import ./model { Action, Deadline, Goal, Model }

// A delay, and then a step of the machines, unless there are no actions.
pub spec data Step { delay: Int, actions: List<Action> }

// Delays are in `scale`ths of a tick, so they can be any fractions.
pub spec data Run { scale: Int, steps: List<Step> }

// No run breaks the limit, or for soundness, takes a faulty step.
pub spec fn is_kept(model: Model, goal: Goal) -> Bool {
  opaque
  every run: Run { not breaks(model, goal, run) }
}

pub spec fn breaks(model: Model, goal: Goal, run: Run) -> Bool {
  end = reached(model, run.scale, run.steps)
  run.scale > 0 and match goal {
    :soundness => end is none and is_possible(model, run.scale, run.steps)
    :limit(:forbid(condition)) => end is some(now) and now.holds(condition)
    :limit(:deadline(deadline)) => end is not none
      and any waited in waits(model, deadline, run.scale, run.steps) {
        is_too_long(waited, run.scale, deadline)
      }
  }
}

// In no run does a `while` run out with only other machines to let time go on.
pub spec fn has_timeouts(model: Model) -> Bool {
  opaque
  every run: Run {
    if run.scale > 0 and reached(model, run.scale, run.steps) is some(now) {
      not now.lacks_timeout(model)
    }
  }
}

// The model allows every delay and step, and none is faulty, unless it's the last.
pub spec fn is_possible(model: Model, scale: Int, steps: [Step]) -> Bool {
  last = steps.last() else return true
  reached(model, scale, steps[..steps.size - 1]) is some(before) and allows(model, before, last)
}

// Where the steps lead. This is none if any of them is impossible or faulty.
pub spec fn reached(model: Model, scale: Int, steps: [Step]) -> Instant? {
  last = steps.last() else return start(model, scale)
  before = try reached(model, scale, steps[..steps.size - 1])
  if not allows(model, before, last) { return none }
  now = later(before, last.delay)
  if last.actions.is_empty() { now } else { now.after(model, last.actions) }
}

pub spec fn start(model: Model, scale: Int) -> Instant {
  Instant {
    states: model.machines.map(_ => Size(0)),
    values: model.variables.map(variable => variable.initial),
    clocks: model.clocks.map(_ => 0),
    scale,
  }
}

// A `while` that holds after a delay has held throughout, as `stays_throughout` shows.
pub spec fn allows(model: Model, before: Instant, step: Step) -> Bool {
  now = later(before, step.delay)
  step.delay >= 0
    and now.may_stay(model)
    and (step.actions.is_empty() or now.can_take(model, step.actions))
}

pub spec fn later(now: Instant, delay: Int) -> Instant {
  Instant { ..now, clocks: now.clocks.map(clock => clock + delay) }
}

// How long each trigger that's still unanswered has waited, from the oldest to the newest.
pub spec fn waits(model: Model, deadline: Deadline, scale: Int, steps: [Step]) -> [Int] {
  claim every waited in result { 0 <= waited <= result[0] }

  now = reached(model, scale, steps) else return []
  last = steps.last() else return if now.triggers(deadline, none, none) { [0] } else { [] }
  earlier = steps[..steps.size - 1]
  before = reached(model, scale, earlier) else return []
  older = waits(model, deadline, scale, earlier).map(waited => waited + last.delay)
  if last.actions.is_empty() { return older }
  sent = signal_of(model, last.actions)
  (if now.answers(deadline, sent) { [] } else { older })
    + if now.triggers(deadline, later(before, last.delay), sent) { [0] } else { [] }
}

pub spec fn has_same_waits(first: Deadline, second: Deadline) -> Bool {
  first.trigger == second.trigger and first.response == second.response
}

// The first leaves less time for the same waits than the second does.
pub spec fn is_tighter(first: Deadline, second: Deadline) -> Bool {
  has_same_waits(first, second)
    and (first.time < second.time
      or (first.time == second.time and first.is_strict and not second.is_strict))
}

// A run that breaks a deadline breaks every tighter one.
pub proof fn breaks_tighter(model: Model, deadline: Deadline, run: Run) {
  require breaks(model, :limit(:deadline(deadline)), run)
  claim every other: Deadline {
    if other == deadline or is_tighter(other, deadline) {
      not is_kept(model, :limit(:deadline(other)))
    }
  }
}

pub proof fn keeps_looser(model: Model, kept: Deadline, other: Deadline) {
  require is_kept(model, :limit(:deadline(kept))), has_same_waits(kept, other)
  claim is_tighter(other, kept) or is_kept(model, :limit(:deadline(other)))
}

pub proof fn begins_possibly(model: Model, scale: Int, steps: [Step], count: Int) {
  require 0 <= count <= steps.size
  claim if is_possible(model, scale, steps) { is_possible(model, scale, steps[..count]) }
  decreases steps.size

  if count < steps.size {
    begins_possibly(model, scale, steps[..steps.size - 1], count)
  }
}

// The harm that a deadline is there to prevent, put without `waits`. If step `at` sends the
// trigger, and nothing after it is a response, then the time since that step is still in bounds,
// however many other triggers came before or since.
pub proof fn no_response_is_late(model: Model, deadline: Deadline, run: Run, at: Int) {
  require is_kept(model, :limit(:deadline(deadline))), run.scale > 0
  require is_unanswered(model, deadline, run.scale, run.steps, at)

  spec since = run.steps[at + 1..].sum(step => step.delay)
  claim since <= deadline.time * run.scale
  claim if deadline.is_strict { since < deadline.time * run.scale }

  is_still_waiting(model, deadline, run.scale, run.steps, at)
  prove not breaks(model, :limit(:deadline(deadline)), run)
}

spec fn is_unanswered(
  model: Model,
  deadline: Deadline,
  scale: Int,
  steps: [Step],
  at: Int,
) -> Bool {
  0 <= at < steps.size
    and deadline.trigger is :signal(trigger)
    and signal_of(model, steps[at].actions) == trigger
    and every count in at + 1..=steps.size {
      reached(model, scale, steps[..count]) is some(now)
        and not now.answers(
          deadline,
          if count > at + 1 { signal_of(model, steps[count - 1].actions) } else { none },
        )
    }
}

proof fn is_still_waiting(model: Model, deadline: Deadline, scale: Int, steps: [Step], at: Int) {
  require is_unanswered(model, deadline, scale, steps, at)
  claim reached(model, scale, steps) is not none
  claim waits(model, deadline, scale, steps).has(steps[at + 1..].sum(step => step.delay))
  decreases steps.size

  if at + 1 < steps.size {
    is_still_waiting(model, deadline, scale, steps[..steps.size - 1], at)
  }
}

// No `while` turns false partway through a delay.
pub proof fn stays_throughout(model: Model, before: Instant, step: Step, elapsed: Int) {
  require meaning.is_well_formed(model), allows(model, before, step), 0 <= elapsed <= step.delay
  claim later(before, elapsed).may_stay(model)
}
