// Gathers a run's repeated steps, so that a trace can print them once.
import ./replay { TimedStep }

// A step that's taken `count` times in a row, each time after the same delay.
pub data Fold { step: TimedStep, count: Size }

const fewest_repeats = 3

// A step that isn't repeated often enough gets a fold of its own, with a count of 1. A change of
// delay ends a fold, since its row can only show one, and a trace's delays have to be exact.
pub fn of(steps: [TimedStep]) -> List<Fold> {
  var folds = List<Fold>(), at = 0
  while at < steps.size {
    repeats = leading_repeats(steps[at..])
    count = if repeats >= fewest_repeats { repeats } else { 1 }
    folds.push(Fold { step: steps[at], count })
    at += count
  }

  folds
}

// How many times in a row the first step is taken.
fn leading_repeats(steps: [TimedStep]) -> Size {
  steps.find_where(step => step != steps[0]) else steps.size
}
