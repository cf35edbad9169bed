// Decides a model's limits.
import ./budget { Budget, OutOfBudget }
import ./model { Model, Rule }
import ./network { Network }
import ./replay { Run, TimedStep, Trace }
import ./schedule { Leg }
import ./search { Stage }

pub type Verdict = proved | broken(Trace) | out_of_budget

pub fn check(model: Model, rule: Rule, budget_size: Size) -> Verdict {
  network = Network(model, rule)
  var budget = Budget(budget_size)
  match search.explore(network, edit budget) catch OutOfBudget {} { return :out_of_budget } {
    :found(path) => :broken(trace_of(network, rule, path))
    :exhausted(_) => :proved
  }
}

// Widening only adds points that behave like real ones, so every path that's found has delays.
fn trace_of(network: Network, rule: Rule, path: [Stage]) -> Trace {
  legs = path.map(stage => {
    Leg { constraints: stage.stay + stage.move.guard, resets: stage.move.resets }
  })

  timing = schedule.solve(legs, network.width) else panic("no delays fit a path that was found")
  steps = List.filled_by(path.size, at => {
    TimedStep { delay: timing.delays[at], actions: path[at].move.actions }
  })

  replay.confirm(network.model, rule, Run { places: timing.places, steps }) catch flaw {
    panic("a counterexample didn't survive its replay: {flaw}")
  }
}
