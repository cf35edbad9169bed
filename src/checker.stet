// Decides a model's limits.
import ./budget { Budget, OutOfBudget }
import ./model { Goal, Model, Rule }
import ./network { Network }
import ./progress
import ./replay { Run, TimedStep, Trace }
import ./schedule { Leg }
import ./search { Stage }

pub type Verdict =
  | proved
  | broken(Trace)
  | out_of_budget
  | unfounded  // No run breaks the limit, but the model wasn't shown to be sound.

pub fn check_soundness(model: Model, budget_size: Size) -> Verdict {
  check(model, :soundness, budget_size)
}

// `soundness` is the verdict on the model itself. A counterexample stands whatever that is.
pub fn check_limit(model: Model, rule: Rule, soundness: Verdict, budget_size: Size) -> Verdict {
  claim if result is :proved { soundness is :proved }

  verdict = check(model, :limit(rule), budget_size)
  if verdict is :proved and soundness is not :proved { :unfounded } else { verdict }
}

fn check(model: Model, goal: Goal, budget_size: Size) -> Verdict {
  claim if result is :proved { Budget.spend never failed }
  claim if result is :proved { search.explore returned :exhausted(_) }

  network = Network(model, goal)
  var budget = Budget(budget_size)
  path = find_counterexample(network, edit budget) catch OutOfBudget {} { return :out_of_budget }
  if path is some(stages) { :broken(trace_of(network, stages)) } else { :proved }
}

fn find_counterexample(network: Network, edit budget: Budget) -> List<Stage>? {
  match search.explore(network, edit budget) {
    :found(path) => path
    :exhausted(places) if network.goal is :soundness =>
      progress.find_stop(places, network.stopwatch(), edit budget)
    :exhausted(_) => none
  }
}

// Widening only adds points that behave like real ones, so every path that's found has delays.
fn trace_of(network: Network, path: [Stage]) -> Trace {
  legs = path.map(stage => {
    Leg { constraints: stage.stay + stage.move.guard, resets: stage.move.resets }
  })

  timing = schedule.solve(legs, network.width) else panic("no delays fit a path that was found")
  steps = List.filled_by(path.size, at => {
    TimedStep { delay: timing.delays[at], actions: path[at].move.actions }
  })

  replay.confirm(network.model, network.goal, Run { places: timing.places, steps }) catch flaw {
    panic("a counterexample didn't survive its replay: {flaw}")
  }
}
