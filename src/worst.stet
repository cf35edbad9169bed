// Measures the longest that any run waits for a deadline's response.
//
// A search against the longest limit that there can be forgets nothing about the stopwatch. So if
// no run breaks that limit, the worst time is the loosest bound on the stopwatch in any zone.
import ./bounds { Bound }
import ./budget { Budget, OutOfBudget }
import ./cases
import ./checker { Verdict }
import ./deadlines
import ./endless
import ./model { Deadline, Goal, Model }
import ./network { Move, Network }
import ./replay { Trace }
import ./search { Node, Place, Stage }
import ./times { max_ticks, ticks_per_millisecond }
import ./zones { zero_clock }

pub type Worst = measured(Measurement) | beyond_any_limit | no_wait | undecided

// The worst time is that of the tightest limit that holds, which is strict if no run reaches it.
pub data Measurement { limit: Deadline, tightest: Deadline, trace: Trace }

// `soundness` and `verdict` are the verdicts on the model and on the deadline.
pub fn measure(
  model: Model,
  deadline: Deadline,
  soundness: Verdict,
  verdict: Verdict,
  budget_size: Size,
) -> Worst {
  if soundness is not :proved(_) or verdict is :out_of_budget | :unfounded { return :undecided }
  var budget = Budget(budget_size)
  find(model, deadline, verdict is :broken(_), edit budget) catch OutOfBudget {} { :undecided }
}

fn find(model: Model, deadline: Deadline, is_broken: Bool, edit budget: Budget) -> Worst {
  if is_broken and endless.has_endless_wait(model, deadline, edit budget) {
    return :beyond_any_limit
  }

  goal = Goal.limit(:deadline(Deadline { ..deadline, time: max_ticks, is_strict: false }))
  network = Network(model, goal)
  :exhausted(places) = search.explore(network, edit budget) else return :beyond_any_limit
  (node, bound) = longest_wait(places, network.stopwatch()) else return :no_wait
  tightest = Deadline { ..deadline, time: bound.ticks(), is_strict: bound.is_strict() }
  trace = trace_to(model, places, node, trace_mark(tightest, deadline, is_broken))
  :measured(Measurement { limit: deadline, tightest, trace })
}

// The first node in which the stopwatch runs for longest, and the bound on it there.
fn longest_wait(places: [Place], stopwatch: Size) -> (Node, Bound)? {
  var longest: (Node, Bound)? = none
  for number, place in places {
    if not place.situation.is_waiting { continue }
    for slot, kept in place.zones.slots {
      zone = kept else continue
      bound = zone.at(stopwatch, zero_clock)
      if longest is some((_, known)) and not known.is_tighter_than(bound) { continue }
      longest = (Node { place: number, slot }, bound)
    }
  }

  longest
}

// The trace of a worst run goes on until it breaks this limit.
fn trace_mark(tightest: Deadline, deadline: Deadline, is_broken: Bool) -> Deadline {
  if not tightest.is_strict { return Deadline { ..tightest, is_strict: true } }
  nearly = max(tightest.time - ticks_per_millisecond, 0)
  if is_broken and deadline.time >= nearly {
    deadline
  } else {
    Deadline { ..tightest, time: nearly }
  }
}

// A run that goes to the node, and waits there until it breaks the limit.
fn trace_to(model: Model, places: [Place], node: Node, limit: Deadline) -> Trace {
  goal = Goal.limit(:deadline(limit))
  [guard] = cases.of_test(deadlines.in_time(limit, model.clocks.size), false)
    else panic("being late is a single case")
  ending = Stage { stay: places[node.place].stay, move: Move { actions: [], guard } }
  checker.trace_of(Network(model, goal), search.path_to(places, node) + [ending])
}
