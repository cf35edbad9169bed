// Decides a model's limits.
import ./budget { Budget, OutOfBudget }
import ./model { Goal, Model, Rule }
import ./network { Network }
import ./progress
import ./replay { Run, Standstill, TimedStep, Trace }
import ./runs
import ./schedule { Leg }
import ./search { Stage }
import ./timeouts

pub type Verdict =
  | proved(is_idle: Bool)  // An idle limit is a deadline that never starts to run.
  | broken(Trace)
  | out_of_budget
  | unfounded  // No run breaks the limit, but the model wasn't shown to be sound.

pub fn check_soundness(model: Model, budget_size: Size) -> Verdict {
  claim if result is :proved(_) {
    runs.is_kept(model, :soundness) and Budget.spend never failed
  }

  claim if result is :proved(_) { runs.has_timeouts(model) }
  claim if result is :broken(trace) { trace.is_true(model, :soundness) }

  // A model is sound only if all that the search reached was looked at for stopped time, in vain.
  claim if result is :proved(_) { last progress.find_stop returned none }
  claim before progress.find_stop(places, stopwatch, _) {
    last search.explore returned :exhausted(all)
      and identical(places, all)
      and stopwatch == model.clocks.size + 1
  }

  check(model, :soundness, budget_size)
}

// `soundness` is the verdict on the model itself. A counterexample stands whatever that is.
pub fn check_limit(model: Model, rule: Rule, soundness: Verdict, budget_size: Size) -> Verdict {
  claim if result is :proved(_) { soundness is :proved(_) }
  claim if result is :proved(_) | :unfounded {
    runs.is_kept(model, :limit(rule)) and Budget.spend never failed
  }

  claim if result is :broken(trace) { trace.is_true(model, :limit(rule)) }

  verdict = check(model, :limit(rule), budget_size)
  if verdict is :proved(_) and soundness is not :proved(_) { :unfounded } else { verdict }
}

fn check(model: Model, goal: Goal, budget_size: Size) -> Verdict {
  claim if result is :proved(_) { Budget.spend never failed }
  claim if result is :proved(_) { search.explore returned :exhausted(_) }

  network = Network(model, goal)
  {
    match goal {
      :soundness => decide_soundness(network, budget_size)
      :limit(_) => decide_limit(network, budget_size)
    }
  } catch OutOfBudget {} {
    :out_of_budget
  }
}

// Looks for a faulty step, then for stopped time, and then for a missing timeout.
fn decide_soundness(network: Network, budget_size: Size) -> Verdict {
  claim if succeeds { Budget.spend never failed }

  var budget = Budget(budget_size)
  places = match search.explore(network, edit budget) {
    :found(path) => return :broken(trace_of(network, path))
    :exhausted(all) => all
  }

  if progress.find_stop(places, network.stopwatch(), edit budget) is some(path) {
    return :broken(trace_of(network, path, :time_stops))
  }

  // Looking for timeouts keeps no zones, and lists only cases that the search did. So on a budget
  // of its own, it can't leave a model undecided.
  var timeout_budget = Budget(budget_size)
  if timeouts.find_missing(network, places, edit timeout_budget) is some(path) {
    return :broken(trace_of(network, path, :missing_timeout))
  }

  :proved(false)
}

fn decide_limit(network: Network, budget_size: Size) -> Verdict {
  claim if succeeds { Budget.spend never failed }

  var budget = Budget(budget_size)
  match search.explore(network, edit budget) {
    :found(path) => :broken(trace_of(network, path))
    :exhausted(places) => {
      is_idle = network.goal is :limit(:deadline(_)) and not places.any(place => place.has_wait())
      :proved(is_idle)
    }
  }
}

// Widening only adds points that behave like real ones, so every path that's found has delays.
pub fn trace_of(network: Network, path: [Stage], standstill: Standstill? = none) -> Trace {
  claim result.is_true(network.model, network.goal)

  legs = path.map(stage => {
    Leg { constraints: stage.stay + stage.move.guard, resets: stage.move.resets }
  })

  timing = schedule.solve(legs, network.width) else panic("no delays fit a path that was found")
  steps = List.filled_by(path.size, at => {
    TimedStep { delay: timing.delays[at], actions: path[at].move.actions }
  })

  run = Run { places: timing.places, steps }
  replay.confirm(network.model, network.goal, run, standstill) catch flaw {
    panic("a counterexample didn't survive its replay: {flaw}")
  }
}
