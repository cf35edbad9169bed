// Decides a model's limits.
import ./budget { Budget, OutOfBudget }
import ./model { Goal, Model, Rule }
import ./network { Network }
import ./progress
import ./replay { Run, TimedStep, Trace }
import ./runs
import ./schedule { Leg }
import ./search { Place, Stage }
import ./timeouts

pub type Verdict =
  | proved(is_idle: Bool)  // An idle limit is a deadline that never starts to run.
  | broken(Trace)
  | out_of_budget
  | unfounded  // No run breaks the limit, but the model wasn't shown to be sound.

pub fn check_soundness(model: Model, budget_size: Size) -> Verdict {
  claim if result is :proved(_) {
    runs.is_kept(model, :soundness) and Budget.spend never failed
  }

  claim if result is :proved(_) { runs.has_timeouts(model) }
  claim if result is :broken(trace) { trace.is_true(model, :soundness) }

  // A model is sound only if all that the search reached was looked at for stopped time, in vain.
  claim if result is :proved(_) { last progress.find_stop returned none }
  claim before progress.find_stop(places, stopwatch, _) {
    last search.explore returned :exhausted(all)
      and identical(places, all)
      and stopwatch == model.clocks.size + 1
  }

  check(model, :soundness, budget_size)
}

// `soundness` is the verdict on the model itself. A counterexample stands whatever that is.
pub fn check_limit(model: Model, rule: Rule, soundness: Verdict, budget_size: Size) -> Verdict {
  claim if result is :proved(_) { soundness is :proved(_) }
  claim if result is :proved(_) | :unfounded {
    runs.is_kept(model, :limit(rule)) and Budget.spend never failed
  }

  claim if result is :broken(trace) { trace.is_true(model, :limit(rule)) }

  verdict = check(model, :limit(rule), budget_size)
  if verdict is :proved(_) and soundness is not :proved(_) { :unfounded } else { verdict }
}

fn check(model: Model, goal: Goal, budget_size: Size) -> Verdict {
  claim if result is :proved(_) { Budget.spend never failed }
  claim if result is :proved(_) { search.explore returned :exhausted(_) }

  network = Network(model, goal)
  var budget = Budget(budget_size)
  decide(network, edit budget) catch OutOfBudget {} { :out_of_budget }
}

fn decide(network: Network, edit budget: Budget) -> Verdict {
  claim if succeeds { Budget.spend never failed }

  // Looking for timeouts keeps no zones, and lists only cases that the search does. So on a copy of
  // the budget, it can't leave a model undecided.
  var spare = copy budget
  places = match search.explore(network, edit budget) {
    :found(path) => return :broken(trace_of(network, path))
    :exhausted(all) => all
  }

  match network.goal {
    :soundness => {
      path = progress.find_stop(places, network.stopwatch(), edit budget)
        else return check_timeouts(network, places, edit spare)
      :broken(trace_of(network, path))
    }
    :limit(:forbid(_)) => :proved(false)
    :limit(:deadline(_)) => :proved(not places.any(place => place.has_wait()))
  }
}

fn check_timeouts(network: Network, places: [Place], edit budget: Budget) -> Verdict {
  proved require search.is_exhausted(network, places)

  path = timeouts.find_missing(network, places, edit budget) else return :proved(false)
  trace = replay.confirm_missing_timeout(network.model, trace_of(network, path))
    else panic("a missing timeout didn't survive its replay")
  :broken(trace)
}

// Widening only adds points that behave like real ones, so every path that's found has delays.
pub fn trace_of(network: Network, path: [Stage]) -> Trace {
  claim result.is_true(network.model, network.goal)

  legs = path.map(stage => {
    Leg { constraints: stage.stay + stage.move.guard, resets: stage.move.resets }
  })

  timing = schedule.solve(legs, network.width) else panic("no delays fit a path that was found")
  steps = List.filled_by(path.size, at => {
    TimedStep { delay: timing.delays[at], actions: path[at].move.actions }
  })

  replay.confirm(network.model, network.goal, Run { places: timing.places, steps }) catch flaw {
    panic("a counterexample didn't survive its replay: {flaw}")
  }
}
