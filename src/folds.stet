// Gathers a run's repeated steps, so that a trace can print them once.
import ./replay { TimedStep }

// A step that's taken `count` times in a row, each time after the same delay.
pub data Fold { step: TimedStep, count: Size }

const fewest_repeats = 3

// The steps that the folds stand for.
spec fn unfolded(folds: [Fold]) -> [TimedStep] {
  last = folds.last() else return []
  unfolded(folds[..folds.size - 1]) + range_list(0, last.count).map(_ => last.step)
}

// Neighbors have the same step only if it's taken just twice in a row.
spec fn is_fully_folded(folds: [Fold]) -> Bool {
  every at in 1..folds.size {
    if folds[at].step == folds[at - 1].step {
      folds[at].count == 1
        and folds[at - 1].count == 1
        and (at == 1 or folds[at - 2].step != folds[at].step)
    }
  }
}

// A step that isn't repeated often enough gets a fold of its own, with a count of 1. A change of
// delay ends a fold, since its row can only show one, and a trace's delays have to be exact.
pub fn of(steps: [TimedStep]) -> List<Fold> {
  // No step is lost, added or moved, and each keeps its own delay.
  claim unfolded(result) == steps
  claim every fold in result { fold.count == 1 or fold.count >= 3 }
  claim is_fully_folded(result)

  var folds = List<Fold>(), at = 0
  while at < steps.size {
    // The last fold left a repeat behind only if the two are a pair.
    invariant if folds.last() is some(last) and steps.get(at) == last.step {
      last.count == 1
        and steps.get(at + 1) != last.step
        and (folds.size == 1 or folds[folds.size - 2].step != last.step)
    }

    repeats = leading_repeats(steps[at..])
    count = if repeats >= fewest_repeats { repeats } else { 1 }
    folds.push(Fold { step: steps[at], count })
    at += count
  }

  folds
}

// How many times in a row the first step is taken.
fn leading_repeats(steps: [TimedStep]) -> Size {
  steps.find_where(step => step != steps[0]) else steps.size
}
